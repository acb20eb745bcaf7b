import ./samples { draft_of, table_of }

// Every word is a line of one long syllable.
fn draft_of_words(words: Str) -> Draft {
  draft_of(words.words().map(word => "{word}="), table_of("long ="))
}

fn Draft.spelled(self) -> Text {
  @places.map(held => if held is some(line) { line.words[0].spelling } else { "_" }).join(" ")
}

test "a couplet moves either way, and a missing last line is only a gap once its place changes" {
  (from, to, expected) = each(
    (1, 2, "gul pul sar dhul dar kul par"),
    (2, 1, "gul pul sar dhul dar kul par"),
    (3, 3, "gul pul dar kul sar dhul par"),
    (1, 3, "gul pul sar dhul par _ dar kul"),
    (3, 1, "gul pul par _ dar kul sar dhul"),
  )
  var draft = draft_of_words("gul pul dar kul sar dhul par")
  draft.move_couplet(from, to)
  expect draft.spelled() == expected
  expect draft.scheme == Scheme { rhyme: "ul", refrain: [] }
}

test "both couplets have to be on the page" {
  var draft = draft_of_words("gul pul dar")
  missing = each(Int.min_value(), -1, 2, Int.max_value())
  (from, to) = each((missing, 1), (1, missing), (missing, missing))
  expect draft.move_couplet(from, to) fails :no_couplet
}

test "a couplet can't come first if it doesn't rhyme, or sets a rhyme that the old opening breaks" {
  (from, to) = each((0, 1), (1, 0))
  var unrhymed = draft_of_words("gul pul dar kul")
  expect unrhymed.move_couplet(from, to) fails :bad_opening(1, :unrhymed_opening([]))
  expect unrhymed.spelled() == "gul pul dar kul"

  var longer = draft_of_words("kyaa thaa havaa davaa")
  expect longer.move_couplet(from, to) fails :bad_opening(1, :strands(_, 1))
  expect longer.spelled() == "kyaa thaa havaa davaa"
}

test "a new opening sets the scheme afresh, and one with a gap sets none" {
  var draft = draft_of_words("havaa davaa kyaa ravaa dil")
  draft.move_couplet(1, 0)
  expect draft.scheme == Scheme { rhyme: "aa", refrain: [] }
  draft.move_couplet(2, 0)
  expect draft.scheme is none
  draft.move_couplet(2, 0)
  expect draft.scheme == Scheme { rhyme: "avaa", refrain: [] }
  expect draft.spelled() == "havaa davaa dil _ kyaa ravaa"
}
