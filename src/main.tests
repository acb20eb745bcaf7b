// These tests run the real main, with the table in meters.txt, on a simulated network, disk and
// clock.
import tasks
import server/scenarios {
  checkpoint, count_writes_containing, power_loss, run_command, send_sigterm, set_disk_fault, start,
  wait, write_bytes,
}
import ./samples {
  editors_table, four_couplets, ghalib, in_order, khafif_form, numbered, pasted_ghalib,
}
import ./scenes/client {
  as_editor, begin_revision, file_three, file_three_and_return_one, filed_lines, greeting, key_a,
  key_b, receive, send, set_key, statuses, submit, token, type_in,
}

with scenarios

pub fn with_server(scenario: fn()) { with_server_on([], scenario) }

pub fn with_server_on(saved: [(Str, [u8])], scenario: fn()) {
  scenarios.run(
    main,
    settings: ["EDITORS=hali:{token}", "--listen", "127.0.0.1:8090", "--meters", "meters.txt"],
    files: [("meters.txt", editors_table)] + saved,
    scenario,
  )
}

test "a poet is greeted, reads the editor's table and leaves" {
  with_server(() => {
    expect receive("poet") == greeting

    listing = send("poet", "meters")
    expect listing.contains("\n  * khafif               (=|-) - = = / - = - = / (=|- -) = (|-)\n")
    expect listing.ends_with("\nOK 24 of 24 remain, marked *")
    expect send("poet", "HELP").contains("  QUIT ")

    goodbye = write_bytes("poet", "QUIT\n", 1s)
    expect goodbye.bytes() == "BYE Khuda hafiz.\n"
    expect goodbye.is_closed()
  })
}

test "each connection has a poem of its own" {
  with_server(() => {
    expect send("asad", "LINE {ghalib[0]}") == "  meters: khafif\nOK line 1"
    expect send("mir", "SHOW").ends_with("OK line 1 is next")
    expect send("asad", "SHOW").ends_with("OK line 2 is next")
  })
}

test "only a finished poem gets a receipt, and then the page is blank" {
  with_server(() => {
    type_in("poet", ghalib[..3])
    expect send("poet", "SUBMIT Asad") == "ERR unfinished Line 4 is missing."
    type_in("poet", ghalib[3..4])
    expect send("poet", "LINE dil=").contains("\nREPAIR ")
    expect send("poet", "SUBMIT Asad").starts_with("ERR in_repair ")
    expect send("poet", "DROP").starts_with("OK ")
    for name in ["", "a".repeat(201), "Asad\u{1b}[2J", "Asad\rOK"] {
      expect send("poet", "SUBMIT {name}").starts_with("ERR bad_name ")
    }

    expect send("poet", "SUBMIT Asad") == "OK receipt 1"
    expect send("poet", "SUBMIT Asad") == "ERR unfinished Line 1 is missing."
  })
}

test "poets who submit at once get different receipts, unless it's the same poet and poem" {
  with_server(() => {
    names = ["Asad", "Mir", "Asad"]
    for i in 0..3 { type_in("poet-{i}", ghalib[..2]) }
    replies =
      simulate(only: [], () => tasks.map_index(3, i => send("poet-{i}", "SUBMIT {names[i]}")))
    expect replies[0] == replies[2]
    expect replies[..2].sorted() == ["OK receipt 1", "OK receipt 2"]
  })
}

test "a poem that can't be saved stays on the poet's page" {
  with_server(() => {
    type_in("poet", ghalib)
    set_disk_fault(:full)
    refusal = send("poet", "SUBMIT Asad")
    expect refusal.starts_with("ERR not_saved ") and refusal.contains("just that command again")
    set_disk_fault(:ok)
    expect send("poet", "SUBMIT Asad") == "OK receipt 1"
  })
}

test "an address may submit 200 poems in an hour" {
  with_server(() => {
    for n in 1..=200 {
      type_in("poet", ghalib[..2])
      expect send("poet", "SUBMIT poet {n}") == "OK receipt {n}"
    }

    type_in("poet", ghalib[..2])
    expect send("poet", "SUBMIT Asad").starts_with("ERR quota ")
    for _ in 0..3 {
      wait(25m, jumps: 5)
      expect send("poet", "SHOW").ends_with("OK line 3 is next")
    }

    expect send("poet", "SUBMIT Asad") == "OK receipt 201"

    // The editor gets them a hundred at a time.
    expect as_editor("INBOX").ends_with("\n  100: 1 couplet by poet 100\nOK 100 of 201 waiting")
    expect as_editor("INBOX 200") == "  201: 1 couplet by Asad\nOK 1 of 201 waiting"

    _ = as_editor(List.filled_by(101, n => "DECLINE {2 * n + 1}").join("\n"))
    expect as_editor("ANSWERED")
      .ends_with("\n  199: declined, 1 couplet by poet 199\nOK 100 of 101 answered")
    expect as_editor("ANSWERED 199") == "  201: declined, 1 couplet by Asad\nOK 1 of 101 answered"
    expect as_editor("INBOX 198") == "  200: 1 couplet by poet 200\nOK 1 of 100 waiting"
  })
}

test "a full inbox only tells a poet that it's full, or the receipt of a poem that it has" {
  set_time_limit(120s)
  with_server(() => {
    opening = "LINE {ghalib[0]}\nLINE {ghalib[1]}"
    for hour in 0..50 {
      requests = List.filled_by(200, n => "{opening}\nSUBMIT poet {hour * 200 + n + 1}")
      expect send("crowd {hour}", requests.join("\n")).ends_with("OK receipt {hour * 200 + 200}")
      wait(61m)
    }

    type_in("poet", ghalib[..2])
    expect send("poet", "SUBMIT Asad")
      == "ERR inbox_full The editor's inbox is full. Try again later."
    type_in("again", ghalib[..2])
    expect send("again", "SUBMIT poet 7") == "OK receipt 7"

    // An answered poem takes up room too.
    expect as_editor("DECLINE 1") == "OK poem 1 declined"
    expect send("poet", "SUBMIT Asad").starts_with("ERR inbox_full ")

    // The poet still has their draft when there's room for it.
    expect as_editor("REMOVE 1") == "OK removed poem 1"
    expect send("poet", "SUBMIT Asad") == "OK receipt 10001"
  })
}

test "an editor reads a poem after a power cut, and its receipt isn't used again once it's removed" {
  with_server(() => {
    type_in("poet", ghalib[..4])
    expect send("poet", "SUBMIT غالب") == "OK receipt 1"
    power_loss()
    start([])

    expect as_editor("INBOX") == "  1: 2 couplets by غالب\nOK 1 of 1 waiting"
    shown = as_editor("READ 1")
    expect shown.starts_with("  poet: غالب\n  received: 20")
    expect shown.lines()[2..].join("\n") == """
        key: no
        status: waiting
        meters: khafif
        rhyme: -aa
        refrain: kyaa hai
        1: {ghalib[0]}
        2: {ghalib[1]}
        3: {ghalib[2]}
        4: {ghalib[3]}
      OK poem 1
      """

    expect as_editor("REMOVE 1") == "OK removed poem 1"
    for request in ["READ 1", "REMOVE 1"] { expect as_editor(request).starts_with("ERR no_poem ") }
    power_loss()
    start([])
    type_in("again", ghalib[..4])
    expect send("again", "SUBMIT غالب") == "OK receipt 2"
  })
}

test "nobody else can list, read or remove a poem" {
  with_server(() => {
    type_in("poet", ghalib)
    expect send("poet", "SUBMIT Asad") == "OK receipt 1"
    expect as_editor("INBOX").ends_with("OK 1 of 1 waiting")
    for request in ["INBOX", "ANSWERED", "READ 1", "REMOVE 1"] {
      expect send("poet", request).starts_with("ERR not_editor ")
    }

    for guess in ["", "hali", token[1..]] {
      reply = write_bytes("guess {guess}", "EDITOR {guess}\nREAD 1\n", 10s)
      expect reply.bytes() == "{greeting}BYE That token wasn't accepted.\n"
      expect reply.is_closed()
    }

    expect as_editor("INBOX").ends_with("OK 1 of 1 waiting")
  })
}

// Returns all that a stranger is sent, when these poems were submitted before they came. They try
// every command, and submit poems that are near the waiting ones but not the same.
fn told_to_stranger(secrets: [(Text, List<Text>)]) -> Text {
  var told = ""
  with_server(() => {
    for (name, lines) in secrets {
      type_in("author", lines)
      expect send("author", "SUBMIT {name}").starts_with("OK receipt ")
    }

    var requests: List<Text> = ["HELP", "METERS", "SHOW", "INBOX", "INBOX 1"]
    for n in 0..=3 { requests.append(["READ {n}", "REMOVE {n}"]) }
    for (name, count) in [("Asad", 2), ("Asad", 6), ("asad", 4), ("Mir", 4), ("Mir", 4)] {
      for line in ghalib[..count] { requests.push("LINE {line}") }
      requests.append(["LINE dil=", "FIX 1 gul=", "SUBMIT {name}", "DROP", "SUBMIT {name}"])
    }

    requests.append(["LINE {ghalib[0]}", "WITHDRAW 1", "NEW", "EDITOR hali"])
    told = send("stranger", requests.join("\n"))
  })

  told
}

test "a stranger is told the same, whichever two poems are waiting" {
  others: List<Text> = [
    "ha-zaa=ron~ khvaa=hi-shen~ ai=sii~ ki- har= khvaa=hish= pe- dam= nik=le~",
    "ba-hut= nik=le~ mi-re~ ar=maa=n- le=kin= phir= bhii~ kam= nik=le~",
  ]
  told = told_to_stranger([("Asad", ghalib[..4]), ("Mir", ghalib[..2])])
  expect told == told_to_stranger([("Zauq", others), ("Dagh", others + others.reversed())])
  expect told.lines().filter_map(row => row.strip_prefix("OK receipt "))
    == ["3", "4", "5", "6", "6"]
}

test "whoever sends a waiting poem's name and lines gets its receipt, and nothing more of it" {
  with_server(() => {
    for connection in ["author", "stranger"] {
      type_in(connection, ghalib[..2])
      expect send(connection, "SUBMIT Asad") == "OK receipt 1"
    }

    expect send("stranger", "READ 1").starts_with("ERR not_editor ")
    expect as_editor("INBOX") == "  1: 1 couplet by Asad\nOK 1 of 1 waiting"
  })
}

// This runs many times, with a crash, a power loss or a bad disk at each step of the save.
test "whatever fails, a poem with a receipt is kept, and one that's sent again is filed once" {
  with_server(() => {
    type_in("poet", ghalib)
    reply = simulate(() => send("poet", "SUBMIT Asad"))
    if reply.starts_with("OK") {
      expect as_editor("READ 1").ends_with("{ghalib[5]}\nOK poem 1")
    }

    type_in("again", ghalib)
    expect send("again", "SUBMIT Asad") == "OK receipt 1"
    expect as_editor("INBOX") == "  1: 3 couplets by Asad\nOK 1 of 1 waiting"
  })
}

test "whatever fails, a poem that's sent twice at once is on disk if either gets a receipt" {
  with_server(() => {
    for i in 0..2 { type_in("poet-{i}", ghalib[..2]) }
    replies = simulate(() => tasks.map_index(2, i => send("poet-{i}", "SUBMIT Asad")))
    power_loss()
    start([])
    for reply in replies.filter(reply => reply.starts_with("OK")) {
      expect reply == "OK receipt 1"
      expect as_editor("INBOX") == "  1: 1 couplet by Asad\nOK 1 of 1 waiting"
    }
  })
}

test "whatever fails, a removal takes no other poem, and one that was confirmed stays done" {
  with_server(() => {
    for name in ["Asad", "Mir"] {
      type_in(name, ghalib[..2])
      expect send(name, "SUBMIT {name}").starts_with("OK receipt ")
    }

    reply = simulate(() => send("remover", "EDITOR {token}\nREMOVE 1"))
    power_loss()
    start([])
    if reply.ends_with("OK removed poem 1") {
      expect as_editor("READ 1").starts_with("ERR no_poem ")
    }

    expect as_editor("INBOX 1").starts_with("  2: 1 couplet by Mir\nOK 1 of ")
  })
}

test "a poem that's sent again while two editors remove it goes once, and any new receipt holds" {
  with_server(() => {
    type_in("poet", ghalib[..2])
    expect send("poet", "SUBMIT Asad") == "OK receipt 1"
    type_in("poet", ghalib[..2])
    for name in ["one", "other"] { expect send(name, "EDITOR {token}") == "OK Welcome." }

    requests = [("poet", "SUBMIT Asad"), ("one", "REMOVE 1"), ("other", "REMOVE 1")]
    replies = simulate(only: [], () => tasks.map(requests, ((who, request)) => send(who, request)))
    expect replies[1..].sorted()
      == ["ERR no_poem No poem that you may read has that receipt.", "OK removed poem 1"]
    if replies[0] == "OK receipt 1" {
      expect as_editor("INBOX") == "OK 0 of 0 waiting"
    } else {
      expect replies[0] == "OK receipt 2"
      expect as_editor("INBOX") == "  2: 1 couplet by Asad\nOK 1 of 1 waiting"
    }
  })
}

test "a bad table stops the server from starting" {
  scenarios.run(main, autostart: false, files: [("bad.txt", "one = =\ntwo = x\n")], () => {
    ended = run_command("--listen 127.0.0.1:8090 --meters bad.txt")
    expect ended.exit_code == 2
    expect ended.stderr.contains("line 2: a pattern is made of")
  })
}

test "a first line that isn't a command closes the connection, and the next isn't run" {
  with_server(() => {
    reply = write_bytes("stranger", "EHLO example.com\nMETERS\n", 1s)
    expect reply.bytes() == "{greeting}ERR unknown That isn't a command. Try HELP.\n"
    expect reply.is_closed()
  })
}

test "a later slip is refused, and the dialogue goes on" {
  with_server(() => {
    expect send("poet", "SUBMIT").starts_with("ERR bad_name ")
    expect send("poet", "HELP").ends_with("OK")
    expect send("poet", "HLEP").starts_with("ERR unknown ")
    expect send("poet", "QUIT now").starts_with("ERR usage ")
    expect send("poet", "QUIT".pad_start(501))
      == "ERR too_long A command may have 500 bytes at most."
    expect send("poet", "QUIT".pad_start(500)) == "BYE Khuda hafiz."
  })
}

// These are refused before they reach the session, so its claims don't cover them.
test "a request that can't be read, or is for editors, leaves the draft and its repair alone" {
  with_server(() => {
    type_in("poet", ghalib[..3])
    expect send("poet", "LINE dil=").contains("\nREPAIR ")
    before = send("poet", "SHOW")
    for request in [
      "",
      "HLEP",
      "WITHDRAW two",
      "MOVE 2",
      "NEW poem",
      "SUBMIT",
      "NEW".pad_end(501),
      "READ 1",
    ] {
      expect send("poet", request).starts_with("ERR ")
      expect send("poet", "SHOW") == before
    }
  })
}

test "a poet may think for half an hour" {
  with_server(() => {
    _ = send("poet", "HELP")
    wait(29m)
    expect send("poet", "HELP").ends_with("OK")
    wait(31m)
    expect receive("poet") == "BYE The desk has waited too long.\n"
  })
}

test "a command that has begun has five minutes to arrive" {
  with_server(() => {
    _ = send("poet", "HELP")
    _ = write_bytes("poet", "LINE dil", 1s)
    wait(4m)
    expect receive("poet") == ""
    wait(2m)
    expect receive("poet") == "BYE The desk has waited too long.\n"
  })
}

test "a shutdown doesn't wait for an idle poet" {
  with_server(() => {
    _ = send("poet", "HELP")
    since = checkpoint()
    send_sigterm()
    expect since.exit_codes() == [0]
    expect checkpoint().at - since.at < 1000
    expect receive("poet") == "BYE The desk is closing.\n"
  })
}

test "a key is never printed, logged or saved" {
  with_server(() => {
    since = checkpoint()
    file_three()
    expect not as_editor("READ 1\nINBOX").contains(key_a)
    expect since.places_reached(key_a).is_empty() and not since.output().contains(key_a)
    expect count_writes_containing(key_a) == 0 and count_writes_containing("Asad") > 0
  })
}

test "only an editor answers a poem, and only once" {
  with_server(() => {
    file_three()
    expect statuses(send("a", "SELECT 1\nDECLINE 1\nRETURN 1\nRETURN 1 Mine."))
      == ["ERR not_editor"; 4]
    expect statuses(as_editor("RETURN 1\nRETURN 9\nSELECT 9\nRETURN 2 Try again."))
      == ["ERR bad_note", "ERR bad_note", "ERR no_poem", "ERR no_key"]

    for _ in 0..2 {
      expect as_editor("RETURN 1 Line 3 is weak.") == "OK poem 1 returned"
    }

    for _ in 0..2 { expect as_editor("DECLINE 2") == "OK poem 2 declined" }
    for request in [
      "SELECT 1",
      "SELECT 1 Line 3 is weak.",
      "RETURN 1 Line 4 too.",
      "DECLINE 2 No.",
      "RETURN 2 No.",
    ] {
      expect as_editor(request).starts_with("ERR answered ")
    }

    expect as_editor("READ 1")
      .contains("\n  key: yes\n  status: returned\n  note: Line 3 is weak.\n  meters: ")
    expect as_editor("READ 2").contains("\n  key: no\n  status: declined\n  meters: ")
    expect as_editor("INBOX") == "  3: 2 couplets by Asad\nOK 1 of 1 waiting"
    expect as_editor("ANSWERED") == """
        1: returned, 2 couplets by Asad
        2: declined, 2 couplets by Asad
      OK 2 of 2 answered
      """

    // Only the poem that's still waiting keeps its receipt.
    expect ["a", "keyless", "b"].map(connection => submit(connection, pasted_ghalib[..4]))
      == ["OK receipt 4", "OK receipt 5", "OK receipt 3"]
  })
}

test "a note has up to 400 bytes, of the characters that a name allows" {
  with_server(() => {
    file_three()
    longest = "خ".repeat(200)
    for i, verb in ["RETURN", "DECLINE", "SELECT"] {
      for note in ["{longest}a", "a\u{1b}[2J", "a\rOK", "a\u{2029}"] {
        expect as_editor("{verb} {i + 1} {note}").starts_with("ERR bad_note ")
      }

      expect statuses(as_editor("{verb}\n{verb} one Good.")) == ["ERR usage"; 2]
      expect as_editor("{verb} {i + 1}  {longest} ").starts_with("OK poem ")
      expect as_editor("READ {i + 1}").contains("\n  note: {longest}\n")
    }
  })
}

test "of editors who answer at once, only those who gave the first answer get an OK" {
  with_server(() => {
    expect submit("poet", ghalib[..2]) == "OK receipt 1"
    for i in 0..3 { expect send("editor-{i}", "EDITOR {token}") == "OK Welcome." }

    requests = ["SELECT 1", "DECLINE 1", "SELECT 1"]
    replies = simulate(only: [], () => tasks.map_index(3, i => send("editor-{i}", requests[i])))
    shown = as_editor("READ 1")
    if shown.contains("status: selected") {
      expect statuses(replies.join("\n")) == ["OK poem 1", "ERR answered", "OK poem 1"]
    } else {
      expect shown.contains("status: declined")
      expect statuses(replies.join("\n")) == ["ERR answered", "OK poem 1", "ERR answered"]
    }
  })
}

test "whatever fails, an answer that's sent twice at once is on disk if either gets an OK" {
  with_server(() => {
    expect submit("poet", ghalib[..2]) == "OK receipt 1"
    for i in 0..2 { expect send("editor-{i}", "EDITOR {token}") == "OK Welcome." }
    replies = simulate(() => tasks.map_index(2, i => send("editor-{i}", "SELECT 1 Good.")))
    power_loss()
    start([])
    if replies.any(reply => reply.starts_with("OK")) {
      expect as_editor("READ 1").contains("\n  status: selected\n  note: Good.\n")
    }

    expect as_editor("SELECT 1 Good.") == "OK poem 1 selected"
    expect filed_lines() == ghalib[..2]
  })
}

test "after a power cut, a poem's own key reads its answer, and no other does" {
  with_server(() => {
    file_three_and_return_one()
    power_loss()
    start([])

    set_key("poet", key_a)
    shown = send("poet", "STATUS 1")
    expect shown.starts_with("  poet: Asad\n  received: 20")
    expect shown.lines()[2..].join("\n") == """
        key: yes
        status: returned
        note: Line 3 is weak.
      {khafif_form}
      {numbered(pasted_ghalib[..4])}
      OK poem 1
      """
    expect send("reader", "EDITOR {token}\nREAD 1") == "OK Welcome.\n{shown}"

    set_key("other", key_b)
    for n in [1, 2, 9] {
      for verb in ["STATUS", "REVISE"] {
        expect send("other", "{verb} {n}")
          == "ERR no_poem No poem that you may read has that receipt."
      }
    }
  })
}

// Returns all that someone is sent, with no key and then with key B, once key A has filed two
// poems.
fn told_of_keyed_poems(file_two: fn()) -> Text {
  var told = ""
  with_server(() => {
    set_key("author", key_a)
    file_two()

    var probes: List<Text> = ["MINE", "MINE 1", "ANSWERED"]
    for n in 0..=4 {
      probes.append(["STATUS {n}", "REVISE {n}", "RETURN {n} Mine."])
    }

    for line in pasted_ghalib[..4] { probes.push("LINE {line}") }
    probes.append(["SUBMIT Asad", "MINE"])
    told = send("stranger", "{probes.join("\n")}\nKEY {key_b}\n{probes.join("\n")}")
  })

  told
}

test "others learn nothing of a keyed poem, even if they send its very name and lines" {
  told = told_of_keyed_poems(() => {
    expect submit("author", pasted_ghalib[..4]) == "OK receipt 1"
    expect as_editor("RETURN 1 Line 3 is weak.") == "OK poem 1 returned"
    begin_revision("author")
    expect send("author", "SUBMIT Asad") == "OK receipt 2"
  })

  told_of_none = told_of_keyed_poems(() => {
    for n in 1..=2 {
      expect submit("author", ghalib) == "OK receipt {n}"
      expect as_editor("REMOVE {n}") == "OK removed poem {n}"
    }
  })

  expect told == told_of_none
  expect told.lines().filter_map(row => row.strip_prefix("OK receipt ")) == ["3", "4"]
}

test "HELP lists MOVE, and a poem is filed in its new order" {
  with_server(() => {
    expect send("poet", "HELP").contains("\n  MOVE a b ")
    type_in("poet", four_couplets)
    expect statuses(send("poet", "MOVE 2 4\nMOVE 3 3\nmove 4 3\nSUBMIT Asad"))
      == ["OK line 9", "OK line 9", "OK line 9", "OK receipt 1"]
    expect filed_lines() == in_order([1, 2, 5, 6, 3, 4, 7, 8])
  })
}

test "SUBMIT's refusals come in order, leave the page alone and don't count toward the quota" {
  with_server(() => {
    type_in("poet", in_order([1, 2, 1, 2, 3]))
    _ = send("poet", "KEY short\nLINE dil=")
    for (slip, request, refusal, remedy) in [
      ("HLEP", "SUBMIT", "ERR bad_name", "SHOW"),
      ("HLEP", "SUBMIT Asad", "ERR in_repair", "DROP"),
      ("HLEP", "SUBMIT Asad", "ERR left_out", "SHOW"),
      ("", "SUBMIT Asad", "ERR unfinished", "WITHDRAW 5"),
      ("", "SUBMIT Asad", "ERR repeated", "WITHDRAW 3\nWITHDRAW 4"),
      ("", "SUBMIT Asad", "ERR key_refused", "KEY none"),
    ] {
      before = send("poet", "SHOW")
      replies = statuses(send("poet", slip + "\n{request}".repeat(200)))
      expect replies.count(reply => reply == refusal) == 200
      expect send("poet", "SHOW") == before
      _ = send("poet", remedy)
    }

    expect send("poet", "SUBMIT Asad") == "OK receipt 1"
  })
}
