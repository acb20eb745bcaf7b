fn patterns_of(notation: Str) -> List<Text> {
  parse("meter {notation}")[0].patterns.map(pattern => pattern.map(length => length.mark).join(""))
}

test "choices are spelled out, with the usual pattern first" {
  expect patterns_of("= - / = =") == ["=-=="]
  expect patterns_of("(=|- -) = (|-)") == ["==", "==-", "--=", "--=-"]
}

test "comments and blank lines are skipped" {
  found = parse("# meters\r\n\r\n  one \t = =  # the first\r\ntwo -\r\n")
  expect found.map(meter => "{meter.name}:{meter.notation}") == ["one:= =", "two:-"]
}

test "a bad row is reported with its line number" {
  rows: List<(Str, Problem)> = [
    ("Second = =", :bad_name),
    ("- = =", :bad_name),
    ("first -", :repeated_name),
    ("second = x", :bad_character),
    ("second = )", :bad_character),
    ("second = | -", :bad_character),
    ("second (=|-", :unclosed_choice),
    ("second ((=|-)|=)", :unclosed_choice),
    ("second", :no_syllables),
    ("second (|-)", :no_syllables),
  ]
  for (row, expected) in rows {
    expect parse("first =\n{row}\n") fails BadTable { line_number: 2, problem }
      and problem == expected
  }

  expect parse("# nothing\n") fails BadTable { problem: :no_meters, .. }
}

test "a table may reach its limits, but not pass them" {
  expect patterns_of("=".repeat(64)).size == 1
  expect patterns_of("=".repeat(65)) fails BadTable { problem: :too_long, .. }

  largest = "(=|-)".repeat(12)
  expect patterns_of(largest).size == 4096
  expect parse("a {largest}\nb =") fails BadTable { line_number: 2, problem: :too_many_patterns }
  expect patterns_of("(=|-)".repeat(60)) fails BadTable { problem: :too_many_patterns, .. }
}
