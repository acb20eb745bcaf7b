// What someone who isn't an editor can learn of other poets' poems and keys.
import server/scenarios { checkpoint, count_writes_containing, power_loss, start, write_bytes }
import ../main { with_server }
import ../samples { ghalib, khafif_form, numbered }
import ./client {
  as_editor, begin_revision, file_three, file_three_and_return_one, greeting, key_a, key_b, send,
  set_key, submit, token,
}

with scenarios

test "nobody else can list, read or remove a poem" {
  with_server(() => {
    expect submit("poet", ghalib) == "OK receipt 1"
    expect as_editor("INBOX").ends_with("OK 1 of 1 waiting")
    for request in ["INBOX", "ANSWERED", "READ 1", "REMOVE 1"] {
      expect send("poet", request).starts_with("ERR not_editor ")
    }

    for guess in ["", "hali", token[1..]] {
      reply = write_bytes("guess {guess}", "EDITOR {guess}\nREAD 1\n", 10s)
      expect reply.bytes() == "{greeting}BYE That token wasn't accepted.\n"
      expect reply.is_closed()
    }

    expect as_editor("INBOX").ends_with("OK 1 of 1 waiting")
  })
}

test "whoever sends a waiting poem's name and lines gets its receipt, and nothing more of it" {
  with_server(() => {
    for connection in ["author", "stranger"] {
      expect submit(connection, ghalib[..2]) == "OK receipt 1"
    }

    expect send("stranger", "READ 1").starts_with("ERR not_editor ")
    expect as_editor("INBOX") == "  1: 1 couplet by Asad\nOK 1 of 1 waiting"
  })
}

// Returns all that a stranger is sent, when these poems were submitted before they came. They try
// every command, and submit poems that are near the waiting ones but not the same.
fn told_to_stranger(secrets: [(Text, List<Text>)]) -> Text {
  var told = ""
  with_server(() => {
    for (name, lines) in secrets {
      expect submit("author", lines, name).starts_with("OK receipt ")
    }

    var requests: List<Text> = ["HELP", "METERS", "SHOW", "INBOX", "INBOX 1"]
    for n in 0..=3 { requests.append(["READ {n}", "REMOVE {n}"]) }
    for (name, count) in [("Asad", 2), ("Asad", 6), ("asad", 4), ("Mir", 4), ("Mir", 4)] {
      for line in ghalib[..count] { requests.push("LINE {line}") }
      requests.append(["LINE dil=", "FIX 1 gul=", "SUBMIT {name}", "DROP", "SUBMIT {name}"])
    }

    requests.append(["LINE {ghalib[0]}", "WITHDRAW 1", "NEW", "EDITOR hali"])
    told = send("stranger", requests.join("\n"))
  })

  told
}

test "a stranger is told the same, whichever two poems are waiting" {
  others: List<Text> = [
    "ha-zaa=ron~ khvaa=hi-shen~ ai=sii~ ki- har= khvaa=hish= pe- dam= nik=le~",
    "ba-hut= nik=le~ mi-re~ ar=maa=n- le=kin= phir= bhii~ kam= nik=le~",
  ]
  told = told_to_stranger([("Asad", ghalib[..4]), ("Mir", ghalib[..2])])
  expect told == told_to_stranger([("Zauq", others), ("Dagh", others + others.reversed())])
  expect told.lines().filter_map(row => row.strip_prefix("OK receipt "))
    == ["3", "4", "5", "6", "6"]
}

test "a key is never printed, logged or saved" {
  with_server(() => {
    since = checkpoint()
    file_three()
    expect not as_editor("READ 1\nINBOX").contains(key_a)
    expect since.places_reached(key_a).is_empty() and not since.output().contains(key_a)
    expect count_writes_containing(key_a) == 0 and count_writes_containing("Asad") > 0
  })
}

test "after a power cut, a poem's own key reads its answer, and no other does" {
  with_server(() => {
    file_three_and_return_one()
    power_loss()
    start([])

    set_key("poet", key_a)
    shown = send("poet", "STATUS 1")
    expect shown.starts_with("  poet: Asad\n  received: 20")
    expect shown.lines()[2..].join("\n") == """
        key: yes
        status: returned
        note: Line 3 is weak.
      {khafif_form}
      {numbered(ghalib[..4])}
      OK poem 1
      """
    expect send("reader", "EDITOR {token}\nREAD 1") == "OK Welcome.\n{shown}"

    set_key("other", key_b)
    for n in [1, 2, 9] {
      for verb in ["STATUS", "REVISE"] {
        expect send("other", "{verb} {n}")
          == "ERR no_poem No poem that you may read has that receipt."
      }
    }
  })
}

// Returns all that someone is sent, with no key and then with key B, once key A has filed two
// poems.
fn told_of_keyed_poems(file_two: fn()) -> Text {
  var told = ""
  with_server(() => {
    set_key("author", key_a)
    file_two()

    var probes: List<Text> = ["MINE", "MINE 1", "ANSWERED"]
    for n in 0..=4 {
      probes.append(["STATUS {n}", "REVISE {n}", "RETURN {n} Mine."])
    }

    for line in ghalib[..4] { probes.push("LINE {line}") }
    probes.append(["SUBMIT Asad", "MINE"])
    told = send("stranger", "{probes.join("\n")}\nKEY {key_b}\n{probes.join("\n")}")
  })

  told
}

test "others learn nothing of a keyed poem, even if they send its very name and lines" {
  told = told_of_keyed_poems(() => {
    expect submit("author", ghalib[..4]) == "OK receipt 1"
    expect as_editor("RETURN 1 Line 3 is weak.") == "OK poem 1 returned"
    begin_revision("author")
    expect send("author", "SUBMIT Asad") == "OK receipt 2"
  })

  told_of_none = told_of_keyed_poems(() => {
    for n in 1..=2 {
      expect submit("author", ghalib) == "OK receipt {n}"
      expect as_editor("REMOVE {n}") == "OK removed poem {n}"
    }
  })

  expect told == told_of_none
  expect told.lines().filter_map(row => row.strip_prefix("OK receipt ")) == ["3", "4"]
}
