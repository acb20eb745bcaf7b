import ./draft { Draft }
import ./meter_table
import ./samples { editors_meters, ghalib }
import ./verse

fn poem_of(line_count: Size) -> Ghazal {
  var poem = Draft(editors_meters())
  for line in ghalib[..line_count] { poem.add(verse.parse(line)) }
  ghazal.finish(poem)
}

test "a poem keeps its receipt if it's filed again, and another poem or poet gets a new one" {
  var inbox = Inbox {}
  expect inbox.file("Asad", none, poem_of(2), Moment.epoch()) == 1
  expect inbox.file("Asad", none, poem_of(4), Moment.epoch()) == 2
  expect inbox.file("Mir", none, poem_of(2), Moment.epoch()) == 3
  expect inbox.file("Asad", none, poem_of(2), Moment.epoch() + 1h) == 1
  expect inbox.poems.size() == 3
}

test "a poem that's sent again under another table keeps the meters that it was saved with" {
  var inbox = Inbox {}, draft = Draft(Frozen.of(meter_table.parse("renamed (=|-)-==-=-===")))
  for line in ghalib[..2] { draft.add(verse.parse(line)) }

  expect inbox.file("Asad", none, poem_of(2), Moment.epoch()) == 1
  expect inbox.file("Asad", none, ghazal.finish(draft), Moment.epoch()) == 1
  expect inbox.poems.get(1)?.meters == ["khafif"]
}

test "a full inbox takes no new poem, but still knows the ones that it has" {
  var inbox = Inbox {}
  poem = poem_of(2)
  for n in 1..=10_000 { _ = inbox.file("poet {n}", none, poem, Moment.epoch()) }
  expect inbox.file("Asad", none, poem, Moment.epoch()) is none
  expect inbox.file("poet 7", none, poem, Moment.epoch()) == 7
}

// Returns whether the rules allow this edit to an inbox that holds one poem.
fn is_allowed(make_edit: fn(edit Inbox)) -> Bool {
  var before = Inbox {}
  _ = before.file("Asad", none, poem_of(2), Moment.epoch())

  var after = copy before, tx = saved_state.fake_tx("", Moment.epoch())
  make_edit(edit after)
  saved_state.run_rules(before, after, edit tx)
  tx.broken_rule is none
}

test "the store refuses to edit a poem, or to take back a receipt" {
  another = poem_of(4)
  expect is_allowed(inbox => { _ = inbox.file("Mir", none, another, Moment.epoch()) })
  expect not is_allowed(inbox => {
    _ = inbox.poems.update(1, poem => { poem.poet = "Mir" })
  })

  expect not is_allowed(inbox => { inbox.last_receipt = 0 })
}

test "the store refuses to delete a poem, unless an editor removed that one" (editor: Editor) {
  another = poem_of(4)
  expect is_allowed(inbox => { _ = inbox.remove(editor, 1) })
  expect not is_allowed(inbox => inbox.poems.remove(1))
  expect not is_allowed(inbox => inbox.poems.clear())
  expect not is_allowed(inbox => {
    expect inbox.file("Mir", none, another, Moment.epoch()) == 2
    expect inbox.remove(editor, 2)
    inbox.poems.remove(1)
  })
}

const returned = Answer { verdict: :returned, note: "Line 2 is weak." }

test "the store lets a poem be answered, but not with an edit beside it" (editor: Editor) {
  expect is_allowed(inbox => {
    expect inbox.answer(editor, 1, Answer { verdict: :selected, note: none }) is none
  })

  expect not is_allowed(inbox => {
    _ = inbox.poems.update(1, poem => {
      poem.answer = returned
      poem.lines.reverse()
    })
  })
}

test "an answer can't be changed or taken back" {
  var inbox = Inbox {}
  _ = inbox.file("Asad", none, poem_of(2), Moment.epoch())
  poem = Submission { ..(inbox.poems.get(1) else panic("it was filed")), answer: returned }
  other: Answer? =
    each(none, Answer { ..returned, verdict: :selected }, Answer { ..returned, note: "No." })
  expect not poem.may_become(Submission { ..poem, answer: other })
}
