import codec

test "a key's digest is the one that its saved poems have" {
  key = from_secret("bulbul4gulshan7saba") else panic("it's a good key")
  expect codec.hex(key.digest) == "cd2ce21cff60195203e25d30a06780997760021eb6d376736b86f1521ec29d8d"
}
