// SUBMIT: its refusals, its limits, and what a receipt promises.
import tasks
import server/scenarios { power_loss, set_disk_fault, start, wait }
import ../main { with_server }
import ../samples { four_couplets, ghalib, in_order }
import ./client { as_editor, filed_lines, line_commands, send, statuses, submit, type_in }

with scenarios

test "only a finished poem gets a receipt, and then the page is blank" {
  with_server(() => {
    expect submit("poet", ghalib[..3]) == "ERR unfinished Line 4 is missing."
    type_in("poet", ghalib[3..4])
    expect send("poet", "LINE dil=").contains("\nREPAIR ")
    expect send("poet", "SUBMIT Asad").starts_with("ERR in_repair ")
    expect send("poet", "DROP").starts_with("OK ")
    for name in ["", "a".repeat(201), "Asad\u{1b}[2J", "Asad\rOK"] {
      expect send("poet", "SUBMIT {name}").starts_with("ERR bad_name ")
    }

    expect send("poet", "SUBMIT Asad") == "OK receipt 1"
    expect send("poet", "SUBMIT Asad") == "ERR unfinished Line 1 is missing."
  })
}

test "HELP lists MOVE, and a poem is filed in its new order" {
  with_server(() => {
    expect send("poet", "HELP").contains("\n  MOVE a b ")
    type_in("poet", four_couplets)
    expect statuses(send("poet", "MOVE 2 4\nMOVE 3 3\nmove 4 3\nSUBMIT Asad"))
      == ["OK line 9", "OK line 9", "OK line 9", "OK receipt 1"]
    expect filed_lines() == in_order([1, 2, 5, 6, 3, 4, 7, 8])
  })
}

test "SUBMIT's refusals come in order, leave the page alone and don't count toward the quota" {
  with_server(() => {
    type_in("poet", in_order([1, 2, 1, 2, 3]))
    _ = send("poet", "KEY short\nLINE dil=")
    for (slip, request, refusal, remedy) in [
      ("HLEP", "SUBMIT", "ERR bad_name", "SHOW"),
      ("HLEP", "SUBMIT Asad", "ERR in_repair", "DROP"),
      ("HLEP", "SUBMIT Asad", "ERR left_out", "SHOW"),
      ("", "SUBMIT Asad", "ERR unfinished", "WITHDRAW 5"),
      ("", "SUBMIT Asad", "ERR repeated", "WITHDRAW 3\nWITHDRAW 4"),
      ("", "SUBMIT Asad", "ERR key_refused", "KEY none"),
    ] {
      before = send("poet", "SHOW")
      replies = statuses(send("poet", slip + "\n{request}".repeat(200)))
      expect replies.count(reply => reply == refusal) == 200
      expect send("poet", "SHOW") == before
      _ = send("poet", remedy)
    }

    expect send("poet", "SUBMIT Asad") == "OK receipt 1"
  })
}

test "an address may submit 200 poems in an hour" {
  with_server(() => {
    for n in 1..=200 {
      expect submit("poet", ghalib[..2], "poet {n}") == "OK receipt {n}"
    }

    expect submit("poet", ghalib[..2]).starts_with("ERR quota ")
    for _ in 0..3 {
      wait(25m, jumps: 5)
      expect send("poet", "SHOW").ends_with("OK line 3 is next")
    }

    expect send("poet", "SUBMIT Asad") == "OK receipt 201"

    // The editor gets them a hundred at a time.
    expect as_editor("INBOX").ends_with("\n  100: 1 couplet by poet 100\nOK 100 of 201 waiting")
    expect as_editor("INBOX 200") == "  201: 1 couplet by Asad\nOK 1 of 201 waiting"

    _ = as_editor(List.filled_by(101, n => "DECLINE {2 * n + 1}").join("\n"))
    expect as_editor("ANSWERED")
      .ends_with("\n  199: declined, 1 couplet by poet 199\nOK 100 of 101 answered")
    expect as_editor("ANSWERED 199") == "  201: declined, 1 couplet by Asad\nOK 1 of 101 answered"
    expect as_editor("INBOX 198") == "  200: 1 couplet by poet 200\nOK 1 of 100 waiting"
  })
}

test "a full inbox only tells a poet that it's full, or the receipt of a poem that it has" {
  set_time_limit(120s)
  with_server(() => {
    opening = line_commands(ghalib[..2])
    for hour in 0..50 {
      requests = List.filled_by(200, n => "{opening}\nSUBMIT poet {hour * 200 + n + 1}")
      expect send("crowd {hour}", requests.join("\n")).ends_with("OK receipt {hour * 200 + 200}")
      wait(61m)
    }

    expect submit("poet", ghalib[..2])
      == "ERR inbox_full The editor's inbox is full. Try again later."
    expect submit("again", ghalib[..2], "poet 7") == "OK receipt 7"

    // An answered poem takes up room too.
    expect as_editor("DECLINE 1") == "OK poem 1 declined"
    expect send("poet", "SUBMIT Asad").starts_with("ERR inbox_full ")

    // The poet still has their draft when there's room for it.
    expect as_editor("REMOVE 1") == "OK removed poem 1"
    expect send("poet", "SUBMIT Asad") == "OK receipt 10001"
  })
}

test "poets who submit at once get different receipts, unless it's the same poet and poem" {
  with_server(() => {
    names = ["Asad", "Mir", "Asad"]
    for i in 0..3 { type_in("poet-{i}", ghalib[..2]) }
    replies =
      simulate(only: [], () => tasks.map_index(3, i => send("poet-{i}", "SUBMIT {names[i]}")))
    expect replies[0] == replies[2]
    expect replies[..2].sorted() == ["OK receipt 1", "OK receipt 2"]
  })
}

test "a poem that can't be saved stays on the poet's page" {
  with_server(() => {
    type_in("poet", ghalib)
    set_disk_fault(:full)
    refusal = send("poet", "SUBMIT Asad")
    expect refusal.starts_with("ERR not_saved ") and refusal.contains("just that command again")
    set_disk_fault(:ok)
    expect send("poet", "SUBMIT Asad") == "OK receipt 1"
  })
}

// This runs many times, with a crash, a power loss or a bad disk at each step of the save.
test "whatever fails, a poem with a receipt is kept, and one that's sent again is filed once" {
  with_server(() => {
    type_in("poet", ghalib)
    reply = simulate(() => send("poet", "SUBMIT Asad"))
    if reply.starts_with("OK") {
      expect as_editor("READ 1").ends_with("{ghalib[5]}\nOK poem 1")
    }

    expect submit("again", ghalib) == "OK receipt 1"
    expect as_editor("INBOX") == "  1: 3 couplets by Asad\nOK 1 of 1 waiting"
  })
}

test "whatever fails, a poem that's sent twice at once is on disk if either gets a receipt" {
  with_server(() => {
    for i in 0..2 { type_in("poet-{i}", ghalib[..2]) }
    replies = simulate(() => tasks.map_index(2, i => send("poet-{i}", "SUBMIT Asad")))
    power_loss()
    start([])
    for reply in replies.filter(reply => reply.starts_with("OK")) {
      expect reply == "OK receipt 1"
      expect as_editor("INBOX") == "  1: 1 couplet by Asad\nOK 1 of 1 waiting"
    }
  })
}
