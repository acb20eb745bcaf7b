// Reading, answering and removing poems.
import tasks
import server/scenarios { power_loss, start }
import ../main { with_server }
import ../samples { ghalib, khafif_form, numbered }
import ./client { as_editor, file_three, filed_lines, send, statuses, submit, token, type_in }

with scenarios

test "an editor reads a poem after a power cut, and its receipt isn't used again once it's removed" {
  with_server(() => {
    expect submit("poet", ghalib[..4], "غالب") == "OK receipt 1"
    power_loss()
    start([])

    expect as_editor("INBOX") == "  1: 2 couplets by غالب\nOK 1 of 1 waiting"
    shown = as_editor("READ 1")
    expect shown.starts_with("  poet: غالب\n  received: 20")
    expect shown.lines()[2..].join("\n") == """
        key: no
        status: waiting
      {khafif_form}
      {numbered(ghalib[..4])}
      OK poem 1
      """

    expect as_editor("REMOVE 1") == "OK removed poem 1"
    for request in ["READ 1", "REMOVE 1"] { expect as_editor(request).starts_with("ERR no_poem ") }
    power_loss()
    start([])
    expect submit("again", ghalib[..4], "غالب") == "OK receipt 2"
  })
}

test "only an editor answers a poem, and only once" {
  with_server(() => {
    file_three()
    expect statuses(send("a", "SELECT 1\nDECLINE 1\nRETURN 1\nRETURN 1 Mine."))
      == ["ERR not_editor"; 4]
    expect statuses(as_editor("RETURN 1\nRETURN 9\nSELECT 9\nRETURN 2 Try again."))
      == ["ERR bad_note", "ERR bad_note", "ERR no_poem", "ERR no_key"]

    for _ in 0..2 {
      expect as_editor("RETURN 1 Line 3 is weak.") == "OK poem 1 returned"
    }

    for _ in 0..2 { expect as_editor("DECLINE 2") == "OK poem 2 declined" }
    for request in [
      "SELECT 1",
      "SELECT 1 Line 3 is weak.",
      "RETURN 1 Line 4 too.",
      "DECLINE 2 No.",
      "RETURN 2 No.",
    ] {
      expect as_editor(request).starts_with("ERR answered ")
    }

    expect as_editor("READ 1")
      .contains("\n  key: yes\n  status: returned\n  note: Line 3 is weak.\n  meters: ")
    expect as_editor("READ 2").contains("\n  key: no\n  status: declined\n  meters: ")
    expect as_editor("INBOX") == "  3: 2 couplets by Asad\nOK 1 of 1 waiting"
    expect as_editor("ANSWERED") == """
        1: returned, 2 couplets by Asad
        2: declined, 2 couplets by Asad
      OK 2 of 2 answered
      """

    // Only the poem that's still waiting keeps its receipt.
    expect ["a", "keyless", "b"].map(connection => submit(connection, ghalib[..4]))
      == ["OK receipt 4", "OK receipt 5", "OK receipt 3"]
  })
}

test "a poet and an editor are each told in their own words that a poem has no key" {
  with_server(() => {
    expect submit("poet", ghalib[..2]) == "OK receipt 1"
    expect send("poet", "STATUS 1")
      == "ERR no_key That needs a poet's key, and none was set with KEY."
    expect as_editor("RETURN 1 again")
      == "ERR no_key That poem was filed without a key, so it can't be returned. SELECT or DECLINE it."

    // A second number is a note, and not another poem.
    expect as_editor("SELECT 1 2") == "OK poem 1 selected"
    expect as_editor("READ 1").contains("\n  note: 2\n")
  })
}

test "a note has up to 400 bytes, of the characters that a name allows" {
  with_server(() => {
    file_three()
    longest = "خ".repeat(200)
    for i, verb in ["RETURN", "DECLINE", "SELECT"] {
      for note in ["{longest}a", "a\u{1b}[2J", "a\rOK", "a\u{2029}"] {
        expect as_editor("{verb} {i + 1} {note}").starts_with("ERR bad_note ")
      }

      expect statuses(as_editor("{verb}\n{verb} one Good.")) == ["ERR usage"; 2]
      expect as_editor("{verb} {i + 1}  {longest} ").starts_with("OK poem ")
      expect as_editor("READ {i + 1}").contains("\n  note: {longest}\n")
    }
  })
}

test "of editors who answer at once, only those who gave the first answer get an OK" {
  with_server(() => {
    expect submit("poet", ghalib[..2]) == "OK receipt 1"
    for i in 0..3 { expect send("editor-{i}", "EDITOR {token}") == "OK Welcome." }

    requests = ["SELECT 1", "DECLINE 1", "SELECT 1"]
    replies = simulate(only: [], () => tasks.map_index(3, i => send("editor-{i}", requests[i])))
    shown = as_editor("READ 1")
    if shown.contains("status: selected") {
      expect statuses(replies.join("\n")) == ["OK poem 1", "ERR answered", "OK poem 1"]
    } else {
      expect shown.contains("status: declined")
      expect statuses(replies.join("\n")) == ["ERR answered", "OK poem 1", "ERR answered"]
    }
  })
}

test "whatever fails, an answer that's sent twice at once is on disk if either gets an OK" {
  with_server(() => {
    expect submit("poet", ghalib[..2]) == "OK receipt 1"
    for i in 0..2 { expect send("editor-{i}", "EDITOR {token}") == "OK Welcome." }
    replies = simulate(() => tasks.map_index(2, i => send("editor-{i}", "SELECT 1 Good.")))
    power_loss()
    start([])
    if replies.any(reply => reply.starts_with("OK")) {
      expect as_editor("READ 1").contains("\n  status: selected\n  note: Good.\n")
    }

    expect as_editor("SELECT 1 Good.") == "OK poem 1 selected"
    expect filed_lines() == ghalib[..2]
  })
}

test "a poem that's sent again while two editors remove it goes once, and any new receipt holds" {
  with_server(() => {
    expect submit("poet", ghalib[..2]) == "OK receipt 1"
    type_in("poet", ghalib[..2])
    for name in ["one", "other"] { expect send(name, "EDITOR {token}") == "OK Welcome." }

    requests = [("poet", "SUBMIT Asad"), ("one", "REMOVE 1"), ("other", "REMOVE 1")]
    replies = simulate(only: [], () => tasks.map(requests, ((who, request)) => send(who, request)))
    expect replies[1..].sorted()
      == ["ERR no_poem No poem that you may read has that receipt.", "OK removed poem 1"]
    if replies[0] == "OK receipt 1" {
      expect as_editor("INBOX") == "OK 0 of 0 waiting"
    } else {
      expect replies[0] == "OK receipt 2"
      expect as_editor("INBOX") == "  2: 1 couplet by Asad\nOK 1 of 1 waiting"
    }
  })
}

test "whatever fails, a removal takes no other poem, and one that was confirmed stays done" {
  with_server(() => {
    for name in ["Asad", "Mir"] {
      expect submit(name, ghalib[..2], name).starts_with("OK receipt ")
    }

    reply = simulate(() => send("remover", "EDITOR {token}\nREMOVE 1"))
    power_loss()
    start([])
    if reply.ends_with("OK removed poem 1") {
      expect as_editor("READ 1").starts_with("ERR no_poem ")
    }

    expect as_editor("INBOX 1").starts_with("  2: 1 couplet by Mir\nOK 1 of ")
  })
}
