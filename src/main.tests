// These tests run the real main, with the table in meters.txt, on a simulated network, disk and
// clock.
import tasks
import server/scenarios {
  checkpoint, power_loss, run_command, send_sigterm, set_disk_fault, start, wait, write_bytes,
}
import ./samples { editors_table, four_couplets, ghalib, in_order }
import ./scenes/client { as_editor, filed_lines, greeting, receive, send, statuses, token, type_in }

with scenarios

pub fn with_server(scenario: fn()) { with_server_on([], scenario) }

pub fn with_server_on(saved: [(Str, [u8])], scenario: fn()) {
  scenarios.run(
    main,
    settings: ["EDITORS=hali:{token}", "--listen", "127.0.0.1:8090", "--meters", "meters.txt"],
    files: [("meters.txt", editors_table)] + saved,
    scenario,
  )
}

test "a poet is greeted, reads the editor's table and leaves" {
  with_server(() => {
    expect receive("poet") == greeting

    listing = send("poet", "meters")
    expect listing.contains("\n  * khafif               (=|-) - = = / - = - = / (=|- -) = (|-)\n")
    expect listing.ends_with("\nOK 24 of 24 remain, marked *")
    expect send("poet", "HELP").contains("  QUIT ")

    goodbye = write_bytes("poet", "QUIT\n", 1s)
    expect goodbye.bytes() == "BYE Khuda hafiz.\n"
    expect goodbye.is_closed()
  })
}

test "each connection has a poem of its own" {
  with_server(() => {
    expect send("asad", "LINE {ghalib[0]}") == "  meters: khafif\nOK line 1"
    expect send("mir", "SHOW").ends_with("OK line 1 is next")
    expect send("asad", "SHOW").ends_with("OK line 2 is next")
  })
}

test "only a finished poem gets a receipt, and then the page is blank" {
  with_server(() => {
    type_in("poet", ghalib[..3])
    expect send("poet", "SUBMIT Asad") == "ERR unfinished Line 4 is missing."
    type_in("poet", ghalib[3..4])
    expect send("poet", "LINE dil=").contains("\nREPAIR ")
    expect send("poet", "SUBMIT Asad").starts_with("ERR in_repair ")
    expect send("poet", "DROP").starts_with("OK ")
    for name in ["", "a".repeat(201), "Asad\u{1b}[2J", "Asad\rOK"] {
      expect send("poet", "SUBMIT {name}").starts_with("ERR bad_name ")
    }

    expect send("poet", "SUBMIT Asad") == "OK receipt 1"
    expect send("poet", "SUBMIT Asad") == "ERR unfinished Line 1 is missing."
  })
}

test "poets who submit at once get different receipts, unless it's the same poet and poem" {
  with_server(() => {
    names = ["Asad", "Mir", "Asad"]
    for i in 0..3 { type_in("poet-{i}", ghalib[..2]) }
    replies =
      simulate(only: [], () => tasks.map_index(3, i => send("poet-{i}", "SUBMIT {names[i]}")))
    expect replies[0] == replies[2]
    expect replies[..2].sorted() == ["OK receipt 1", "OK receipt 2"]
  })
}

test "a poem that can't be saved stays on the poet's page" {
  with_server(() => {
    type_in("poet", ghalib)
    set_disk_fault(:full)
    refusal = send("poet", "SUBMIT Asad")
    expect refusal.starts_with("ERR not_saved ") and refusal.contains("just that command again")
    set_disk_fault(:ok)
    expect send("poet", "SUBMIT Asad") == "OK receipt 1"
  })
}

test "an address may submit 200 poems in an hour" {
  with_server(() => {
    for n in 1..=200 {
      type_in("poet", ghalib[..2])
      expect send("poet", "SUBMIT poet {n}") == "OK receipt {n}"
    }

    type_in("poet", ghalib[..2])
    expect send("poet", "SUBMIT Asad").starts_with("ERR quota ")
    for _ in 0..3 {
      wait(25m, jumps: 5)
      expect send("poet", "SHOW").ends_with("OK line 3 is next")
    }

    expect send("poet", "SUBMIT Asad") == "OK receipt 201"

    // The editor gets them a hundred at a time.
    expect as_editor("INBOX").ends_with("\n  100: 1 couplet by poet 100\nOK 100 of 201 waiting")
    expect as_editor("INBOX 200") == "  201: 1 couplet by Asad\nOK 1 of 201 waiting"

    _ = as_editor(List.filled_by(101, n => "DECLINE {2 * n + 1}").join("\n"))
    expect as_editor("ANSWERED")
      .ends_with("\n  199: declined, 1 couplet by poet 199\nOK 100 of 101 answered")
    expect as_editor("ANSWERED 199") == "  201: declined, 1 couplet by Asad\nOK 1 of 101 answered"
    expect as_editor("INBOX 198") == "  200: 1 couplet by poet 200\nOK 1 of 100 waiting"
  })
}

test "a full inbox only tells a poet that it's full, or the receipt of a poem that it has" {
  set_time_limit(120s)
  with_server(() => {
    opening = "LINE {ghalib[0]}\nLINE {ghalib[1]}"
    for hour in 0..50 {
      requests = List.filled_by(200, n => "{opening}\nSUBMIT poet {hour * 200 + n + 1}")
      expect send("crowd {hour}", requests.join("\n")).ends_with("OK receipt {hour * 200 + 200}")
      wait(61m)
    }

    type_in("poet", ghalib[..2])
    expect send("poet", "SUBMIT Asad")
      == "ERR inbox_full The editor's inbox is full. Try again later."
    type_in("again", ghalib[..2])
    expect send("again", "SUBMIT poet 7") == "OK receipt 7"

    // An answered poem takes up room too.
    expect as_editor("DECLINE 1") == "OK poem 1 declined"
    expect send("poet", "SUBMIT Asad").starts_with("ERR inbox_full ")

    // The poet still has their draft when there's room for it.
    expect as_editor("REMOVE 1") == "OK removed poem 1"
    expect send("poet", "SUBMIT Asad") == "OK receipt 10001"
  })
}

// This runs many times, with a crash, a power loss or a bad disk at each step of the save.
test "whatever fails, a poem with a receipt is kept, and one that's sent again is filed once" {
  with_server(() => {
    type_in("poet", ghalib)
    reply = simulate(() => send("poet", "SUBMIT Asad"))
    if reply.starts_with("OK") {
      expect as_editor("READ 1").ends_with("{ghalib[5]}\nOK poem 1")
    }

    type_in("again", ghalib)
    expect send("again", "SUBMIT Asad") == "OK receipt 1"
    expect as_editor("INBOX") == "  1: 3 couplets by Asad\nOK 1 of 1 waiting"
  })
}

test "whatever fails, a poem that's sent twice at once is on disk if either gets a receipt" {
  with_server(() => {
    for i in 0..2 { type_in("poet-{i}", ghalib[..2]) }
    replies = simulate(() => tasks.map_index(2, i => send("poet-{i}", "SUBMIT Asad")))
    power_loss()
    start([])
    for reply in replies.filter(reply => reply.starts_with("OK")) {
      expect reply == "OK receipt 1"
      expect as_editor("INBOX") == "  1: 1 couplet by Asad\nOK 1 of 1 waiting"
    }
  })
}

test "a bad table stops the server from starting" {
  scenarios.run(main, autostart: false, files: [("bad.txt", "one = =\ntwo = x\n")], () => {
    ended = run_command("--listen 127.0.0.1:8090 --meters bad.txt")
    expect ended.exit_code == 2
    expect ended.stderr.contains("line 2: a pattern is made of")
  })
}

test "a first line that isn't a command closes the connection, and the next isn't run" {
  with_server(() => {
    reply = write_bytes("stranger", "EHLO example.com\nMETERS\n", 1s)
    expect reply.bytes() == "{greeting}ERR unknown That isn't a command. Try HELP.\n"
    expect reply.is_closed()
  })
}

test "a later slip is refused, and the dialogue goes on" {
  with_server(() => {
    expect send("poet", "SUBMIT").starts_with("ERR bad_name ")
    expect send("poet", "HELP").ends_with("OK")
    expect send("poet", "HLEP").starts_with("ERR unknown ")
    expect send("poet", "QUIT now").starts_with("ERR usage ")
    expect send("poet", "QUIT".pad_start(501))
      == "ERR too_long A command may have 500 bytes at most."
    expect send("poet", "QUIT".pad_start(500)) == "BYE Khuda hafiz."
  })
}

// These are refused before they reach the session, so its claims don't cover them.
test "a request that can't be read, or is for editors, leaves the draft and its repair alone" {
  with_server(() => {
    type_in("poet", ghalib[..3])
    expect send("poet", "LINE dil=").contains("\nREPAIR ")
    before = send("poet", "SHOW")
    for request in [
      "",
      "HLEP",
      "WITHDRAW two",
      "MOVE 2",
      "NEW poem",
      "SUBMIT",
      "NEW".pad_end(501),
      "READ 1",
    ] {
      expect send("poet", request).starts_with("ERR ")
      expect send("poet", "SHOW") == before
    }
  })
}

test "a poet may think for half an hour" {
  with_server(() => {
    _ = send("poet", "HELP")
    wait(29m)
    expect send("poet", "HELP").ends_with("OK")
    wait(31m)
    expect receive("poet") == "BYE The desk has waited too long.\n"
  })
}

test "a command that has begun has five minutes to arrive" {
  with_server(() => {
    _ = send("poet", "HELP")
    _ = write_bytes("poet", "LINE dil", 1s)
    wait(4m)
    expect receive("poet") == ""
    wait(2m)
    expect receive("poet") == "BYE The desk has waited too long.\n"
  })
}

test "a shutdown doesn't wait for an idle poet" {
  with_server(() => {
    _ = send("poet", "HELP")
    since = checkpoint()
    send_sigterm()
    expect since.exit_codes() == [0]
    expect checkpoint().at - since.at < 1000
    expect receive("poet") == "BYE The desk is closing.\n"
  })
}

test "HELP lists MOVE, and a poem is filed in its new order" {
  with_server(() => {
    expect send("poet", "HELP").contains("\n  MOVE a b ")
    type_in("poet", four_couplets)
    expect statuses(send("poet", "MOVE 2 4\nMOVE 3 3\nmove 4 3\nSUBMIT Asad"))
      == ["OK line 9", "OK line 9", "OK line 9", "OK receipt 1"]
    expect filed_lines() == in_order([1, 2, 5, 6, 3, 4, 7, 8])
  })
}

test "SUBMIT's refusals come in order, leave the page alone and don't count toward the quota" {
  with_server(() => {
    type_in("poet", in_order([1, 2, 1, 2, 3]))
    _ = send("poet", "KEY short\nLINE dil=")
    for (slip, request, refusal, remedy) in [
      ("HLEP", "SUBMIT", "ERR bad_name", "SHOW"),
      ("HLEP", "SUBMIT Asad", "ERR in_repair", "DROP"),
      ("HLEP", "SUBMIT Asad", "ERR left_out", "SHOW"),
      ("", "SUBMIT Asad", "ERR unfinished", "WITHDRAW 5"),
      ("", "SUBMIT Asad", "ERR repeated", "WITHDRAW 3\nWITHDRAW 4"),
      ("", "SUBMIT Asad", "ERR key_refused", "KEY none"),
    ] {
      before = send("poet", "SHOW")
      replies = statuses(send("poet", slip + "\n{request}".repeat(200)))
      expect replies.count(reply => reply == refusal) == 200
      expect send("poet", "SHOW") == before
      _ = send("poet", remedy)
    }

    expect send("poet", "SUBMIT Asad") == "OK receipt 1"
  })
}
