import ./meter_table
import ./verse

fn line_of(marks: Str) -> List<Syllable> {
  verse.parse(marks.char_list().map(mark => "laa{mark}").join(" ")).syllables
}

// Returns a dot for each column that agrees, or x for the wrong length, + for extra and _ for
// missing.
fn departures(marks: Str, notation: Str) -> Text {
  pattern = meter_table.parse("meter {notation}")[0].patterns[0]
  align(line_of(marks), pattern)
    .map(column => match (column.syllable, column.length) {
      (none, _) => "_"
      (_, none) => "+"
      else => if column.departs() { "x" } else { "." }
    })
    .join("")
}

test "one slip is shown in one place, and doesn't upset the rest of the line" {
  expect departures("=-~==-==", "=-===-==") == "........"
  expect departures("=-=-=-==", "=-===-==") == "...x...."
  expect departures("====-==", "=-===-==") == "._......"
  expect departures("-=-===-==", "=-===-==") == "+........"
}

test "a line that stops early or runs on departs at its end" {
  expect departures("-==", "-===") == "..._"
  expect departures("-=====", "-===") == "....++"
}

test "a tie goes to the pattern with the fewest uncounted syllables, in whichever meter" {
  meters = meter_table.parse("one = (-|) = (-|) =\nother = - = = - =")
  candidates = candidates_in(meters)
  expect closest(line_of("=-=-="), candidates) == candidates[0]
  expect closest(line_of("=-=~="), candidates[..4]) == candidates[1]
  expect closest(line_of("=-=~="), candidates) == candidates[4]
}

test "any other tie goes to the pattern that's nearest in size, and then to the first" {
  meters = meter_table.parse("far - - - -\nlonger = = = =\nsame = (= -|- =)")
  candidates = candidates_in(meters)
  expect closest(line_of("==="), candidates) == candidates[2]
  expect closest(line_of("=-=="), candidates) == candidates[1]
  expect closest(line_of("=-="), candidates) == candidates[3]
}
