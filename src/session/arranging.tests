import ../samples {
  editors_meters, four_couplets, ghalib, in_order, khafif_form, numbered, table_of,
}

test "a withdrawal restores the meters that only that line ruled out" {
  // Lines 1 and 2 both rule out sl and ss, and only line 2 rules out ls.
  var session = session_after(["ko= gul~", "se= pul=", "ye~ ghar~"], small_table())
  expect session.say("WITHDRAW 3")
    == "  restored: (none)\n  meters: ll\n  rhyme: -ul\n  refrain: (none)\nOK withdrew line 3"
  expect session.say("WITHDRAW 2") == "  restored: ls\n  meters: ll ls\nOK withdrew line 2"
  expect session.say("WITHDRAW 1") == "  restored: sl ss\n  meters: ll ls sl ss\nOK withdrew line 1"
}

test "a withdrawn line leaves a gap, which the next line fills" {
  var session = session_after(ghalib)
  _ = session.say("WITHDRAW 5")
  _ = session.say("WITHDRAW 3")
  expect session.say("SHOW").contains("  3: (gap)\n  4: {ghalib[3]}\n  5: (gap)\n  6: ")
  expect session.say("LINE {ghalib[4]}").ends_with("OK line 3")
  expect session.say("LINE {ghalib[2]}").ends_with("OK line 5")
  expect session.say("LINE {ghalib[2]}").ends_with("OK line 7")
}

test "only a line that's there can be withdrawn" {
  var session = session_after(ghalib[..2])
  _ = session.say("WITHDRAW 1")
  expect session.say("WITHDRAW {each(0, 1, 3, Int.max_value())}").starts_with("ERR no_line ")
  for bad in ["", "-1", "two", "1 2", "99999999999999999999"] {
    expect session.say("WITHDRAW {bad}").starts_with("ERR usage ")
  }
}

// Returns what SHOW says of these lines of `four_couplets`, if they have their own opening.
fn page(numbers: [Int], next: Int) -> Text {
  "{numbered(in_order(numbers))}\n{khafif_form}\nOK line {next} is next"
}

test "MOVE answers as SHOW does" {
  var session = session_after(four_couplets)
  for request in ["MOVE 2 4", "MOVE 3 3", "MOVE  1  1 ", "SHOW"] {
    expect session.say(request) == page([1, 2, 5, 6, 7, 8, 3, 4], 9)
  }
}

test "MOVE needs two numbers, then no repair, and then both couplets" {
  var session = Session(editors_meters())
  expect session.say("MOVE {each("2 3", "1 1")}").starts_with("ERR no_couplet ")

  session = session_after(four_couplets[..6])
  for numbers in ["2 4", "4 4", "0 2", "2 0", "{Int.max_value()} 1"] {
    expect session.say("MOVE {numbers}").starts_with("ERR no_couplet ")
  }

  repair = session.say("LINE dil=")
  expect repair.ends_with("\nREPAIR line 7: FIX it or DROP it.")
  for bad in ["", "2", "2 x", "2 3 4", "-1 2", "2 +3", "2 9223372036854775808"] {
    expect session.say("MOVE {bad}").starts_with("ERR usage ")
  }

  for numbers in ["2 3", "2 9", "2 2", "2 1"] {
    expect session.say("MOVE {numbers}").starts_with("ERR in_repair ")
  }

  expect session.say("SHOW") == page([1, 2, 3, 4, 5, 6], 7).replace("OK line 7 is next", repair)
}

test "half a couplet that changes its place has a gap, which the next line fills" {
  var session = session_after(four_couplets[..5])
  expect session.say(each("MOVE 3 2", "MOVE 2 3")) == page([1, 2, 5, 0, 3, 4], 4)
  expect session.finished() fails refusal
    and refusal.on_wire() == "ERR unfinished Line 4 is missing.\n"
  expect session.say("LINE {four_couplets[5]}").ends_with("\nOK line 4")
  expect session.finished().lines() == in_order([1, 2, 5, 6, 3, 4])
}

test "a couplet of nothing but gaps moves too" {
  var session = session_after(four_couplets)
  for n in [3, 4] { _ = session.say("WITHDRAW {n}") }
  expect session.say("MOVE 2 3") == page([1, 2, 5, 6, 0, 0, 7, 8], 5)
  expect session.finished().lines() == in_order([1, 2, 5, 6, 7, 8])
}

test "repairs and withdrawals go by the new line numbers" {
  var session = session_after(
    [
      "dil= hu~aa=", "shab= da~vaa=", "ham= na- the=", "gul= khi~laa=", "vo= ka~hiin=",
      "ye= ha~vaa=",
    ],
    table_of("a = = =\nb = - ="),
  )
  moved = session.say("MOVE 2 3")
  expect moved.contains("\n  5: ham= na- the=\n") and moved.contains("\n  meters: b\n")
  expect session.say("LINE ab= to= chal=").contains("\n  note: it fits a, which line 5 ruled out\n")
  _ = session.say("DROP")
  expect session.say("WITHDRAW 3").starts_with("  restored: (none)\n")
  expect session.say("WITHDRAW 5").starts_with("  restored: a\n")
}

test "a MOVE that would open the poem with no rhyme names the couplet, and changes nothing" {
  var session = session_after(four_couplets[..7])
  (request, couplet) = each(("MOVE 3 1", 3), ("MOVE 1 4", 2))
  expect session.say(request)
    == "ERR bad_opening Couplet {couplet} can't open the poem: the opening lines' last words don't rhyme."
  expect session.say("SHOW") == page([1, 2, 3, 4, 5, 6, 7], 8)
}

test "a new opening may set a longer rhyme, once the line in its way is withdrawn" {
  rhyming = four_couplets[0].replace("hu-aa=", "chhu-raa=")
  var session = session_after(in_order([1, 2, 7, 8]) + [rhyming, four_couplets[7]])
  expect session.say("MOVE 3 1")
    == "ERR bad_opening Couplet 3 can't open the poem: "
      + "this opening would set \"-uraa kyaa hai\", which line 2 doesn't keep."
  _ = session.say("WITHDRAW 2")
  expect session.say("MOVE 3 1").ends_with("rhyme: -uraa\n  refrain: kyaa hai\nOK line 4 is next")
  expect session.say("LINE {four_couplets[1]}").contains(" doesn't rhyme with -uraa\n")
}

test "a new opening may take the refrain away, and moving it back restores that" {
  third = "ham= ne~ maa=naa= ki- kuchh= na-hiin= ye~ mai~"
  var session = session_after(ghalib[..2] + [third, ghalib[3]])
  expect session.say("MOVE 1 2").ends_with("\n  rhyme: -ai\n  refrain: (none)\nOK line 5 is next")
  expect session.say("MOVE 1 2").ends_with("\n{khafif_form}\nOK line 5 is next")
}

test "a couplet with a gap may come first, and the line that fills it is held to the rest" {
  var session = session_after(four_couplets[..5])
  expect session.say("MOVE 3 1")
    .ends_with("{four_couplets[3]}\n  meters: khafif\nOK line 2 is next")
  expect session.finished() fails refusal
    and refusal.on_wire() == "ERR unfinished Line 2 is missing.\n"
  expect session.say("LINE {four_couplets[5]}").contains(" last words don't rhyme\nREPAIR line 2")
  _ = session.say("DROP")
  expect session.say("MOVE 3 1").starts_with("ERR bad_opening Couplet 3 ")
  expect session.say("MOVE 1 3") == page([1, 2, 3, 4, 5, 0], 6)
}
