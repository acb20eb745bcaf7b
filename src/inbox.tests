import ./samples { draft_of, ghalib, table_of }

fn poem_of(line_count: Size) -> Ghazal { ghazal.finish(draft_of(ghalib[..line_count])) }

test "a poem keeps its receipt if it's filed again, and another poem or poet gets a new one" {
  var inbox = Inbox {}
  expect inbox.file("Asad", none, poem_of(2), Moment.epoch()) == 1
  expect inbox.file("Asad", none, poem_of(4), Moment.epoch()) == 2
  expect inbox.file("Mir", none, poem_of(2), Moment.epoch()) == 3
  expect inbox.file("Asad", none, poem_of(2), Moment.epoch() + 1h) == 1
  expect inbox.poems.size() == 3
}

test "a poem that's sent again under another table keeps the meters that it was saved with" {
  var inbox = Inbox {}
  draft = draft_of(ghalib[..2], table_of("renamed (=|-)-==-=-==="))
  expect inbox.file("Asad", none, poem_of(2), Moment.epoch()) == 1
  expect inbox.file("Asad", none, ghazal.finish(draft), Moment.epoch()) == 1
  expect inbox.poems.get(1)?.meters == ["khafif"]
}

test "a full inbox takes no new poem, but still knows the ones that it has" {
  var inbox = Inbox {}
  poem = poem_of(2)
  for n in 1..=10_000 { _ = inbox.file("poet {n}", none, poem, Moment.epoch()) }
  expect inbox.file("Asad", none, poem, Moment.epoch()) is none
  expect inbox.file("poet 7", none, poem, Moment.epoch()) == 7
}

// Returns whether the rules allow this edit to an inbox that holds one poem.
fn is_allowed(make_edit: fn(edit Inbox)) -> Bool {
  var before = Inbox {}
  _ = before.file("Asad", none, poem_of(2), Moment.epoch())
  is_allowed_in(before, make_edit)
}

fn is_allowed_in(before: Inbox, make_edit: fn(edit Inbox)) -> Bool {
  var after = copy before, tx = saved_state.fake_tx("", Moment.epoch())
  make_edit(edit after)
  saved_state.run_rules(before, after, edit tx)
  tx.broken_rule is none
}

test "the store refuses to edit a poem, or to take back a receipt" {
  another = poem_of(4)
  expect is_allowed(inbox => { _ = inbox.file("Mir", none, another, Moment.epoch()) })
  expect not is_allowed(inbox => {
    _ = inbox.poems.update(1, poem => { poem.poet = "Mir" })
  })

  expect not is_allowed(inbox => { inbox.last_receipt = 0 })
}

test "the store refuses to delete a poem, unless an editor removed that one" (editor: Editor) {
  another = poem_of(4)
  expect is_allowed(inbox => { _ = inbox.remove(editor, 1) })
  expect not is_allowed(inbox => inbox.poems.remove(1))
  expect not is_allowed(inbox => inbox.poems.clear())
  expect not is_allowed(inbox => {
    expect inbox.file("Mir", none, another, Moment.epoch()) == 2
    expect inbox.remove(editor, 2)
    inbox.poems.remove(1)
  })
}

const returned = Answer { verdict: :returned, note: "Line 2 is weak." }

test "the store lets a poem be answered, but not with an edit beside it" (editor: Editor) {
  expect is_allowed(inbox => {
    expect inbox.answer(editor, 1, Answer { verdict: :selected, note: none }) is none
  })

  expect not is_allowed(inbox => {
    _ = inbox.poems.update(1, poem => {
      poem.answer = returned
      poem.lines.reverse()
    })
  })
}

test "an answer can't be changed or taken back" {
  var inbox = Inbox {}
  _ = inbox.file("Asad", none, poem_of(2), Moment.epoch())
  poem = Submission { ..(inbox.poems.get(1) else panic("it was filed")), answer: returned }
  other: Answer? =
    each(none, Answer { ..returned, verdict: :selected }, Answer { ..returned, note: "No." })
  expect not poem.may_become(Submission { ..poem, answer: other })
}

fn key_of(letter: Str) -> PoetKey? { poet_key.from_secret(letter.repeat(16)) }

// Poem 1 belongs to key "a", and has been returned.
fn with_returned_poem() -> Inbox {
  var inbox = Inbox {}
  _ = inbox.file("Asad", key_of("a"), poem_of(2), Moment.epoch())
  _ = inbox.poems.update(1, poem => { poem.answer = returned })
  inbox
}

fn Inbox.revise_first(edit self, key: PoetKey?, poet: Poet = "Asad") -> Int? {
  @file(poet, key, poem_of(2), Moment.epoch(), revises: 1)
}

test "only a returned poem's own key revises it, and only once" {
  var inbox = with_returned_poem()
  expect inbox.revise_first(none) == 2
  expect inbox.revise_first(key_of("b")) == 3
  expect inbox.revise_first(key_of("a")) == 4
  expect inbox.revise_first(key_of("a"), "Mir") == 5
  poems = inbox.poems.all().values()
  expect poems.map(poem => poem.revises) == [none, none, none, 1, none]
  expect poems.map(poem => poem.revised_as) == [4, none, none, none, none]
}

test "a revision that finds the inbox full leaves its original returned" {
  var inbox = with_returned_poem()
  poem = poem_of(2)
  for n in 2..=10_000 { _ = inbox.file("poet {n}", none, poem, Moment.epoch()) }
  expect inbox.revise_first(key_of("a")) is none
  expect inbox.poems.get(1)?.status() == "returned"
}

test "the store refuses half of a revision, or a second one" {
  var before = with_returned_poem()
  original = before.poems.get(1) else panic("it was filed")
  revision = Submission { ..original, answer: none, revises: 1 }
  (marks_original, adds_revision, is_second) =
    (each(false, true), each(false, true), each(false, true))
  if is_second { _ = before.revise_first(key_of("a"), "Mir") }

  is_saved = is_allowed_in(before, inbox => {
    inbox.last_receipt = 3
    if marks_original { inbox.poems.put(1, Submission { ..original, revised_as: 3 }) }
    if adds_revision { inbox.poems.insert(3, revision) }
  })

  expect is_saved == (marks_original == adds_revision and not (is_second and adds_revision))
}
