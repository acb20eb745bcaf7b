fn patterns_of(notation: Str) -> List<Text> {
  parse("meter {notation}")[0].patterns.map(pattern => pattern.map(length => length.mark).join(""))
}

test "choices are spelled out, with the usual pattern first" {
  expect patterns_of("= - / = =") == ["=-=="]
  expect patterns_of("(=|- -) = (|-)") == ["==", "==-", "--=", "--=-"]
}

test "only the short syllable of a choice between it and nothing is uncounted, wherever that is" {
  options: List<Str> = ["", "-", "=", "--", "-="]
  choice = List.filled_by(each(1..=3), _ => options[each(0..options.size)])
  space = each("", " / ")
  (before, after) = each(("", "-"), ("-", ""), ("=", "-"))
  patterns = parse("meter {before}({space}{choice.join("{space}|")}{space}){after}")[0].patterns

  is_uncounted = choice.join("|") is "|-" | "-|"
  expect patterns.size == choice.size
  for i, option in choice {
    marks = patterns[i].map(length => if length is :uncounted { "u" } else { length.mark })
    expect marks.join("")
      == before + (if is_uncounted and option == "-" { "u" } else { option }) + after
  }
}

test "comments and blank lines are skipped" {
  found = parse("# meters\r\n\r\n  one \t = =  # the first\r\ntwo -\r\n")
  expect found.map(meter => "{meter.name}:{meter.notation}") == ["one:= =", "two:-"]
}

test "a bad row is reported with its line number" {
  rows: List<(Str, Problem)> = [
    ("Second = =", :bad_name),
    ("- = =", :bad_name),
    ("first -", :repeated_name),
    ("second = x", :bad_character),
    ("second = )", :bad_character),
    ("second = | -", :bad_character),
    ("second (=|-", :unclosed_choice),
    ("second ((=|-)|=)", :unclosed_choice),
    ("second", :no_syllables),
    ("second (|-)", :no_syllables),
  ]
  for (row, expected) in rows {
    expect parse("first =\n{row}\n") fails BadTable { line_number: 2, problem }
      and problem == expected
  }

  expect parse("# nothing\n") fails BadTable { problem: :no_meters, .. }
}

test "a table may reach its limits, but not pass them" {
  expect patterns_of("=".repeat(64)).size == 1
  expect patterns_of("=".repeat(65)) fails BadTable { problem: :too_long, .. }

  largest = "(=|-)".repeat(12)
  expect patterns_of(largest).size == 4096
  expect parse("a {largest}\nb =") fails BadTable { line_number: 2, problem: :too_many_patterns }
  expect patterns_of("(=|-)".repeat(60)) fails BadTable { problem: :too_many_patterns, .. }
}
