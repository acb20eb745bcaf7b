import ../samples { editors_meters, ghalib }

test "a revision needs a page with no line and no repair, though it may have gaps" {
  var session = session_after(ghalib)
  for n in 1..=6 {
    expect session.revise(1, ghalib[..2]) fails :not_blank
    _ = session.say("WITHDRAW {n}")
  }

  _ = session.say("LINE {each("dil=", "dil")}")
  expect session.revise(1, ghalib[..2]) fails :not_blank
  _ = session.say("DROP")
  expect session.revise(1, ghalib[..2]).on_wire()
    == "  revises: 1\n{session_after(ghalib[..2]).say("SHOW")}\n"
}

test "a revision outlasts a repair and all of its lines, until another takes its place" {
  var session = Session(editors_meters())
  _ = session.revise(1, ghalib[..2])
  for request in ["LINE dil=", "FIX gul=", "DROP", "WITHDRAW 1", "WITHDRAW 2"] {
    expect not session.say(request).contains("revises")
    expect session.say("SHOW").starts_with("  revises: 1\n  1: ")
  }

  expect session.revise(2, ghalib[..3] + ghalib[4..5]) fails :outdated
  expect session.say("SHOW").starts_with("  revises: 1\n  1: (gap)\n")
  expect session.revise(3, ghalib).details[0] == "revises: 3"
}
