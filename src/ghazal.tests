import ./samples { editors_meters, ghalib }

// Returns a draft of Ghalib's first `count` lines, with these places withdrawn.
fn draft_of(count: Size, withdrawn: [Int] = []) -> Draft {
  var poem = Draft(editors_meters())
  for line in ghalib[..count] { poem.add(verse.parse(line)) }
  for place in withdrawn { _ = poem.withdraw(place) }
  poem
}

test "a poem of whole couplets is accepted" {
  count = each(2, 4, 6)
  poem = finish(draft_of(count))
  expect poem.lines() == ghalib[..count]
  expect poem.meters.map(meter => meter.name) == ["khafif"]
  expect poem.scheme == Scheme { rhyme: "aa", refrain: ["kyaa", "hai"] }
}

test "a poem with half a couplet, or no opening, is told which line is missing" {
  count = each(0, 1, 3, 5)
  expect finish(draft_of(count)) fails MissingLine { place } and place == count

  gap = each(0..6)
  expect finish(draft_of(6, [gap])) fails MissingLine { place } and place == gap
  expect finish(draft_of(6, [0, 1])) fails MissingLine { place: 0 }
  expect finish(draft_of(6, [3, 4])) fails MissingLine { place: 3 }
}

test "a couplet that's withdrawn whole is left out" {
  expect finish(draft_of(6, [2, 3])).lines() == ghalib[..2] + ghalib[4..]
  expect finish(draft_of(5, [4])).lines() == ghalib[..4]
}
