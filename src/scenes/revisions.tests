// Revising a returned poem, and the links between it and its revision.
import tasks
import server/scenarios { close, power_loss, send_sigterm, set_disk_fault, start, write_file }
import ../main { with_server }
import ../samples { editors_table, ghalib, in_order, khafif_form, numbered }
import ./client {
  as_editor, begin_revision, file_three_and_return_one, key_a, key_b, send, set_key, status_of,
  statuses, submit, type_in,
}

with scenarios

fn restart_with_table(table: Str) {
  send_sigterm()
  write_file("meters.txt", table)
  start([])
}

// Leaves poem 4 as the revision of poem 1, and poem 5 as a revision that came too late.
fn revise_twice() {
  file_three_and_return_one()
  for connection in ["first", "second"] { begin_revision(connection) }
  expect statuses(send("first", "KEY {key_a}\nKEY {key_b}")) == ["ERR revising"; 2]
  expect send("first", "WITHDRAW 3").ends_with("\nOK withdrew line 3")
  expect send("first", "SUBMIT Asad") == "ERR unfinished Line 3 is missing."
  expect submit("first", ghalib[4..5]) == "OK receipt 4"
  expect submit("second", ghalib[4..]) == "OK receipt 5"
}

test "only a returned poem can be revised, with its key and on a blank page" {
  with_server(() => {
    file_three_and_return_one()
    expect send("keyless", "REVISE 1").starts_with("ERR no_key ")
    for connection in ["a", "b"] { type_in(connection, ghalib[..1]) }
    expect send("a", "REVISE 1").starts_with("ERR not_blank ")
    expect statuses(send("b", "REVISE 1\nREVISE 3")) == ["ERR no_poem", "ERR not_returned"]
    expect as_editor("{each("SELECT", "DECLINE")} 3 Thank you.").starts_with("OK ")
    expect send("b", "REVISE 3").starts_with("ERR not_returned ")
  })
}

test "the first revision of a poem is linked to it, and a second is an ordinary poem" {
  with_server(() => {
    revise_twice()
    revised = numbered([0, 1, 4, 3].map(i => ghalib[i]))
    expect status_of("a", 4) == "  status: waiting\n  revises: 1\n{khafif_form}\n{revised}"
    expect status_of("a", 5) == "  status: waiting\n{khafif_form}\n{numbered(ghalib)}"
    expect status_of("a", 1) == """
        status: revised
        note: Line 3 is weak.
        revised as: 4
      {khafif_form}
      {numbered(ghalib[..4])}
      """
    expect send("a", "REVISE 1").starts_with("ERR not_returned ")
    set_key("first", key_b)

    // The editor's answer is still the same one, and giving it again doesn't reopen the poem.
    expect as_editor("RETURN 1 Line 3 is weak.") == "OK poem 1 returned"
    expect as_editor("ANSWERED") == "  1: revised, 2 couplets by Asad\nOK 1 of 1 answered"
  })
}

test "a revision keeps its answer and its link when its original is removed" {
  with_server(() => {
    revise_twice()
    expect as_editor("DECLINE 2\nSELECT 4 بہت خوب\nREMOVE 1")
      == "OK poem 2 declined\nOK poem 4 selected\nOK removed poem 1"
    expect send("a", "STATUS 1").starts_with("ERR no_poem ")
    expect status_of("a", 4)
      .starts_with("  status: selected\n  note: بہت خوب\n  revises: 1\n  meters: ")
    expect send("a", "MINE 4") == "  5: waiting, 3 couplets by Asad\nOK 1 of 2 yours"
    expect submit("keyless", ghalib[..4]) == "OK receipt 6"
  })
}

test "a revision outlasts a bad KEY and a stray row, and removing it doesn't reopen its original" {
  with_server(() => {
    set_key("poet", "abcdefgh12345678")
    expect submit("poet", ghalib[..2]) == "OK receipt 1"
    expect as_editor("RETURN 1 again") == "OK poem 1 returned"
    expect statuses(send("poet", "REVISE 1\nKEY short\nHLEP\nSUBMIT Asad\nSHOW\nSUBMIT Asad"))
      == ["OK line 3", "ERR bad_key", "ERR unknown", "ERR left_out", "OK line 3", "OK receipt 2"]
    expect as_editor("REMOVE 2") == "OK removed poem 2"
    expect send("poet", "REVISE 1").starts_with("ERR not_returned ")
  })
}

test "a revision is judged by today's table" {
  with_server(() => {
    revise_twice()
    expect submit("keyless", ghalib) == "OK receipt 6"
    expect as_editor("RETURN 5 Once more.") == "OK poem 5 returned"
    close("editor")  // so that `as_editor` connects again after the restarts

    table = editors_table.utf8_lossy()
    restart_with_table(table.replace("\nkhafif", "\n# khafif"))
    set_key("without", key_a)
    blank = send("without", "SHOW")
    expect send("without", "REVISE 5").starts_with("ERR outdated ")
    expect send("without", "SHOW") == blank
    expect status_of("without", 5).ends_with("{khafif_form}\n{numbered(ghalib)}")

    restart_with_table(table.replace("\nkhafif", "\nlight"))
    set_key("renamed", key_a)
    expect send("renamed", "REVISE 5").contains("\n  meters: light\n")
    expect send("renamed", "SUBMIT Asad") == "OK receipt 7"
    expect status_of("renamed", 7).contains("\n  revises: 5\n  meters: light\n")
    expect as_editor("REMOVE 7") == "OK removed poem 7"
    expect status_of("renamed", 5)
      .starts_with("  status: revised\n  note: Once more.\n  revised as: 7\n")
  })
}

test "a withdrawal from a revision restores meters that weren't saved, and NEW ends the revision" {
  with_server(() => {
    restart_with_table("a = = =\nb = - =\n")
    set_key("poet", key_a)
    expect submit("poet", ["dil= hu~aa=", "shab= da~vaa=", "ham= na- the=", "gul= khi~laa="])
      == "OK receipt 1"
    expect as_editor("RETURN 1 Again.") == "OK poem 1 returned"
    expect send("poet", "REVISE 1").contains("\n  meters: b\n")
    expect send("poet", "WITHDRAW 3").starts_with("  restored: a\n  meters: a b\n")
    expect send("poet", "NEW\nSHOW") == "OK The page is blank.\n  meters: a b\nOK line 1 is next"
    expect status_of("poet", 1).starts_with("  status: returned\n")
  })
}

test "once a revision's lines are all withdrawn, another poem can be revised in its place" {
  with_server(() => {
    set_key("poet", key_a)
    for n in 1..=2 {
      expect submit("poet", ghalib[..2 * n]) == "OK receipt {n}"
      expect as_editor("RETURN {n} Again.") == "OK poem {n} returned"
    }

    expect statuses(send("poet", "REVISE 1\nWITHDRAW 1\nWITHDRAW 2"))
      == ["OK line 3", "OK withdrew line", "OK withdrew line"]
    expect send("poet", "REVISE 2").starts_with("  revises: 2\n")
    expect send("poet", "SUBMIT Asad") == "OK receipt 3"
    expect status_of("poet", 1).starts_with("  status: returned\n")
    expect status_of("poet", 2).contains("\n  revised as: 3\n")
  })
}

test "a MOVE doesn't end a revision, or reorder its original" {
  with_server(() => {
    original = in_order([1, 2, 7, 8, 3, 4])
    moved = numbered(in_order([1, 2, 3, 4, 7, 8]))
    set_key("poet", key_a)
    expect submit("poet", original) == "OK receipt 1"
    expect as_editor("RETURN 1 Reorder.") == "OK poem 1 returned"
    _ = send("poet", "REVISE 1")
    expect send("poet", "MOVE 2 3") == "  revises: 1\n{moved}\n{khafif_form}\nOK line 7 is next"
    expect send("poet", "SUBMIT Asad") == "OK receipt 2"
    expect status_of("poet", 2).ends_with("\n  revises: 1\n{khafif_form}\n{moved}")
    expect status_of("poet", 1).ends_with("\n  revised as: 2\n{khafif_form}\n{numbered(original)}")
  })
}

test "a revision that's the same as a waiting poem gets its receipt, and changes neither" {
  with_server(() => {
    file_three_and_return_one()
    expect submit("a", ghalib[..4]) == "OK receipt 4"
    before = send("a", "STATUS 1\nSTATUS 4\nSHOW")
    begin_revision("a")
    expect send("a", "SUBMIT Asad") == "OK receipt 4"
    expect send("a", "STATUS 1\nSTATUS 4\nSHOW") == before
  })
}

test "a revision whose original has been removed is filed as an ordinary poem" {
  with_server(() => {
    file_three_and_return_one()
    begin_revision("poet")
    expect as_editor("REMOVE 1") == "OK removed poem 1"
    expect send("poet", "SUBMIT Asad") == "OK receipt 4"
    expect status_of("poet", 4).starts_with("  status: waiting\n  meters: ")
    expect send("poet", "MINE") == "  4: waiting, 2 couplets by Asad\nOK 1 of 1 yours"
  })
}

test "a revision that can't be saved stays open, and its original stays returned" {
  with_server(() => {
    file_three_and_return_one()
    begin_revision("poet")
    set_disk_fault(:full)
    expect send("poet", "SUBMIT Asad").starts_with("ERR not_saved ")
    set_disk_fault(:ok)
    expect status_of("poet", 1).starts_with("  status: returned\n")
    expect send("poet", "SUBMIT Asad") == "OK receipt 4"
    expect status_of("poet", 4).contains("\n  revises: 1\n")
  })
}

test "of two revisions sent at once, one is linked to the poem, unless it's removed first" {
  removed = each(1, 2)
  with_server(() => {
    file_three_and_return_one()
    for connection in ["one", "other"] { begin_revision(connection) }
    requests = [("one", "SUBMIT Asad"), ("other", "SUBMIT Mir"), ("editor", "REMOVE {removed}")]
    replies = simulate(only: [], () => tasks.map(requests, ((who, request)) => send(who, request)))
    expect replies.sorted() == ["OK receipt 4", "OK receipt 5", "OK removed poem {removed}"]

    expect not status_of("a", 5).contains("revises")
    if removed == 1 {
      expect send("a", "STATUS 1").starts_with("ERR no_poem ")
    } else {
      expect status_of("a", 1).contains("\n  revised as: 4\n")
      expect status_of("a", 4).contains("\n  revises: 1\n")
    }
  })
}

test "whatever fails, a revision and the mark on its original are saved together, and once" {
  with_server(() => {
    file_three_and_return_one()
    begin_revision("poet")
    reply = simulate(() => send("poet", "SUBMIT Asad"))
    power_loss()
    start([])

    set_key("again", key_a)
    if send("again", "MINE") == "  1: returned, 2 couplets by Asad\nOK 1 of 1 yours" {
      expect not reply.starts_with("OK")
      begin_revision("again")
      expect send("again", "SUBMIT Asad") == "OK receipt 4"
    }

    expect send("again", "MINE")
      == "  1: revised, 2 couplets by Asad\n  4: waiting, 2 couplets by Asad\nOK 2 of 2 yours"
    poem = "{khafif_form}\n{numbered(ghalib[..4])}"
    expect status_of("again", 1).ends_with("  note: Line 3 is weak.\n  revised as: 4\n{poem}")
    expect status_of("again", 4).ends_with("  revises: 1\n{poem}")
  })
}
