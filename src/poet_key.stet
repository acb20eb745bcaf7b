// A poet's key, which is all that ties them to their poems from one connection to the next.
import sha256

// What's saved of a key. It can't be sent in the key's place.
pub type Digest = [u8; 32]

// Only `from_secret` can make one, and it doesn't keep the secret.
pub type PoetKey { pub readonly digest: Digest }

pub fn from_secret(secret: [u8]) -> PoetKey? {
  claim (result is not none)
    == (16 <= secret.size <= 64
      and every byte in secret { byte is 'a'..='z' | 'A'..='Z' | '0'..='9' })

  if not (16 <= secret.size <= 64) { return none }
  if not secret.all(byte => byte.is_letter() or byte.is_digit()) { return none }

  // A change to this would part every poet from their saved poems.
  PoetKey { digest: sha256.sha256(concat(["ghazal desk key\n", secret])) }
}
