test "a pasted poem is whole or refused, whichever row is bad and however long the poem is" {
  couplet: List<Text> = ["ko= gul=", "se= pul="]
  lines = List.filled_by(2 * each(1, 3, 50, 51), i => "k".repeat(i / 2) + couplet[i % 2])
  row = each("", "ko- gul=", "ko= gul=,", "ko", "=", "\u{a0}", "a=".repeat(65), "a".repeat(401))
  var texts = lines.map(line => some(line))
  texts.insert(each(0, 1, 2, lines.size), row)
  if row.is_empty() and lines.size <= 100 {
    expect pasted(small_table(), texts).lines() == lines
  } else {
    expect pasted(small_table(), texts) fails
  }
}
