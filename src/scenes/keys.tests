// Setting a key, what it files and lists, and what follows a KEY that's refused.
import server/scenarios { wait, write_bytes }
import ../main { with_server }
import ../samples { full_page, ghalib, khafif_form, numbered }
import ./client {
  as_editor, file_three, file_three_and_return_one, key_a, key_b, line_commands, send, set_key,
  statuses, submit, token, type_in,
}

with scenarios

test "HELP covers keys, answers and revisions" {
  with_server(() => {
    help = send("poet", "HELP")
    for verb in ["KEY", "MINE", "STATUS", "REVISE", "ANSWERED", "SELECT", "DECLINE", "RETURN"] {
      expect help.contains("\n  {verb} ")
    }

    expect help.contains("KEY none")
    expect help.contains("random") and help.contains("\n  A lost key can't be recovered")
  })
}

test "a key has 16 to 64 letters and digits, and a bad one leaves the last one set" {
  with_server(() => {
    for key in ["Z9".repeat(8), "z0".repeat(32), key_a] { set_key("poet", key) }
    expect submit("poet", ghalib) == "OK receipt 1"

    for key in ["", "short", "a".repeat(15), "a".repeat(65), "{key_a} b", "{key_a}_", "{key_a}é"] {
      expect send("poet", "KEY {key}") == "ERR bad_key A key has 16 to 64 ASCII letters and digits."
    }

    expect write_bytes("poet", concat(["KEY {key_a}", [0xff], "\n"]), 10s)
      .bytes()
      .starts_with("ERR bad_key ")
    expect send("poet", "NEW") == "OK The page is blank."
    expect send("poet", "MINE") == "  1: waiting, 3 couplets by Asad\nOK 1 of 1 yours"

    set_key("poet", key_a.upper_ascii())
    expect submit("poet", ghalib) == "OK receipt 2"
  })
}

test "an address may set 200 keys in an hour, and one more holds back SUBMIT but leaves the last set" {
  with_server(() => {
    expect send("guesser", "KEY short").starts_with("ERR bad_key ")
    expect send("guesser", "KEY none") == "OK no key"
    for n in 1..200 { set_key("guesser", n.zero_pad(16)) }
    set_key("poet", key_a)
    expect submit("poet", ghalib) == "OK receipt 1"
    expect send("poet", "KEY {key_b}").starts_with("ERR quota ")
    expect send("poet", "MINE").ends_with("\nOK 1 of 1 yours")
    expect submit("poet", ghalib).starts_with("ERR key_refused ")

    wait(61m)
    set_key("later", key_a)
    expect submit("later", ghalib) == "OK receipt 1"
  })
}

test "the same key or poem counts toward its quota each time, and each quota has its own words" {
  with_server(() => {
    for _ in 0..200 { set_key("poet", "abcdefgh12345678") }
    expect send("poet", "KEY abcdefgh12345678")
      == "ERR quota Too many keys have come from your address. Try again in an hour."
    expect send("poet", "KEY short").starts_with("ERR bad_key ")
    expect send("poet", "KEY none") == "OK no key"

    for _ in 0..200 { expect submit("poet", ghalib[..2]) == "OK receipt 1" }
    expect submit("poet", ghalib[..2])
      == "ERR quota Too many poems have come from your address. Try again in an hour."
    expect send("poet", "SHOW") == "{numbered(ghalib[..2])}\n{khafif_form}\nOK line 3 is next"
  })
}

test "a poem that's sent again only gets its receipt with the same key, or none both times" {
  with_server(() => {
    for _ in 0..2 { file_three() }
    expect [1, 2, 3].map(n => Text(as_editor("READ {n}").lines()[2]))
      == ["  key: yes", "  key: no", "  key: yes"]
  })
}

test "MINE lists just the key's poems, a hundred at a time" {
  with_server(() => {
    expect statuses(send("a", "KEY short\nMINE\nSTATUS 1"))
      == ["ERR bad_key", "ERR no_key", "ERR no_key"]
    set_key("a", key_a)
    expect send("a", "MINE") == "OK 0 of 0 yours"
    file_three()
    expect send("a", "MINE") == "  1: waiting, 2 couplets by Asad\nOK 1 of 1 yours"
    expect send("keyless", "STATUS 2").starts_with("ERR no_key ")

    opening = line_commands(ghalib[..2])
    _ = send("a", List.filled_by(100, n => "{opening}\nSUBMIT poet {n + 4}").join("\n"))
    expect as_editor("SELECT 103") == "OK poem 103 selected"
    expect send("a", "MINE")
      .ends_with("\n  102: waiting, 1 couplet by poet 102\nOK 100 of 101 yours")
    expect send("a", "MINE 102") == "  103: selected, 1 couplet by poet 103\nOK 1 of 101 yours"
    expect send("a", "MINE {Int.max_value()}") == "OK 0 of 101 yours"

    set_key("a", key_b)
    expect send("a", "MINE") == "  3: waiting, 2 couplets by Asad\nOK 1 of 1 yours"
  })
}

test "KEY, MINE and STATUS leave the draft and its repair alone, and don't excuse a line left out" {
  with_server(() => {
    file_three()
    (lines, refusal) = each((copy ghalib, "ERR in_repair "), (copy full_page, "ERR left_out "))
    for connection in ["a", "untouched"] {
      type_in(connection, lines)
      _ = send(connection, "LINE dil=")
    }

    expect statuses(send("a", "MINE\nSTATUS 1\nKEY {key_b}\nSTATUS 1"))
      == ["OK 1 of", "OK poem 1", "OK key set", "ERR no_poem"]
    expect send("a", "SUBMIT Asad").starts_with(refusal)
    expect send("a", "SHOW") == send("untouched", "SHOW")
  })
}

test "a poem isn't filed after a refused KEY, until a key or none is set" {
  with_server(() => {
    expect send("poet", "KEY my-secret-key-0123456").starts_with("ERR bad_key ")
    refusal = submit("poet", ghalib[..2])
    expect refusal.starts_with("ERR key_refused ") and refusal.contains("KEY none")
    _ = send("poet", "SHOW\nNEW")
    expect submit("poet", ghalib[..2]) == refusal
    set_key("poet", "abcdefgh12345678")
    expect send("poet", "SUBMIT Asad") == "OK receipt 1"
    expect as_editor("READ 1").contains("\n  key: yes\n")

    expect send("poet", "KEY short").starts_with("ERR bad_key ")
    expect send("poet", "MINE") == "  1: waiting, 1 couplet by Asad\nOK 1 of 1 yours"
    expect submit("poet", ghalib[..4]) == refusal
    expect send("poet", "KEY none\nSUBMIT Asad") == "OK no key\nOK receipt 2"
    expect as_editor("READ 2").contains("\n  key: no\n")
    expect send("poet", "MINE").starts_with("ERR no_key ")
    expect as_editor("RETURN 2 again").starts_with("ERR no_key That poem was filed without a key")
  })
}

test "a refused KEY doesn't hold back a revision, but does hold back the poem after it" {
  with_server(() => {
    key = "abcdefgh12345678"
    set_key("poet", key)
    expect submit("poet", ghalib[..2]) == "OK receipt 1"
    expect as_editor("RETURN 1 again") == "OK poem 1 returned"
    for _ in 1..200 { set_key("poet", key) }
    expect statuses(send("poet", "KEY {key}\nREVISE 1\nKEY none\nSUBMIT Asad"))
      == ["ERR quota", "OK line 3", "ERR revising", "OK receipt 2"]
    expect as_editor("READ 2").contains("\n  revises: 1\n")

    expect submit("poet", ghalib[..4]).starts_with("ERR key_refused ")
    expect send("poet", "KEY none\nSUBMIT Asad") == "OK no key\nOK receipt 3"
    expect as_editor("READ 3").contains("\n  key: no\n")
  })
}

test "a row that was left out and a refused KEY both outlast HELP and an editor's commands" {
  with_server(() => {
    set_key("poet", "abcdefgh12345678")
    type_in("poet", ghalib[..2])
    expect statuses(send("poet", "HLEP\nKEY short\nHELP\nEDITOR {token}\nINBOX\nSUBMIT Asad"))
      == ["ERR unknown", "ERR bad_key", "OK", "OK Welcome.", "OK 0 of", "ERR left_out"]
    expect statuses(send("poet", "SHOW\nSUBMIT Asad")) == ["OK line 3", "ERR key_refused"]
    set_key("poet", "abcdefgh12345678")
    expect send("poet", "SUBMIT Asad") == "OK receipt 1"

    goodbye = write_bytes("poet", "EDITOR wrong\n", 10s)
    expect goodbye.bytes() == "BYE That token wasn't accepted.\n"
    expect goodbye.is_closed()
  })
}

test "a KEY that can't be read is left out, and only counts as refused if it got ERR bad_key" {
  (row, refusal, answer) = each(
    (concat(["KEY {key_a}", [0xa0]]), "ERR bad_key", "ERR key_refused"),
    (concat(["KEY\t{key_a}"]), "ERR unknown", "OK receipt 1"),
    (concat(["KEY {key_a}".pad_end(501)]), "ERR too_long", "OK receipt 1"),
  )
  with_server(() => {
    type_in("poet", ghalib)
    expect statuses(send("poet", concat([row, "\nSUBMIT Asad\nSHOW\nSUBMIT Asad"])))
      == [refusal, "ERR left_out", "OK line 7", answer]
  })
}

type KeyStep = good_key(is_a: Bool) | bad_key(u8) | no_key | use_up_quota | revise | new | submit
type KeySteps = List<KeyStep> where it.size <= 16

// Key A always has a returned poem, so a revision can begin whenever that key is set.
test "whatever KEYs are sent, a poem is filed as the last one asked" (steps: KeySteps) {
  with_server(() => {
    file_three_and_return_one()
    set_key("holder", key_a)
    var key = key_a, is_refused = false, has_quota = true, is_revising = false, returned = 1
    for n, step in steps + [KeyStep.submit] {
      match step {
        :good_key(_) | :no_key => {
          asked = match step {
            :good_key(true) => key_a
            :good_key(false) => key_b
            else => "none"
          }

          is_refused = is_revising or (asked != "none" and not has_quota)
          expect send("a", "KEY {asked}").starts_with("ERR ") == is_refused
          if not is_refused { key = asked }
        }
        :bad_key(pick) => {
          secret = ["", "short", "None", "NONE", "none at all", "{key_a}-"][pick % 6]
          expect send("a", "KEY {secret}").starts_with("ERR bad_key ")
          is_refused = true
        }
        :use_up_quota => if has_quota {
          _ = send("b", "KEY {key_b}\n".repeat(200))
          has_quota = false
        }
        :revise => {
          is_revising = key == key_a
          expect send("a", "NEW\nREVISE {returned}").contains("revises") == is_revising
        }
        :new => {
          _ = send("a", "NEW")
          is_revising = false
        }
        :submit => {
          if not is_revising { _ = send("a", "NEW\n{line_commands(ghalib[..2])}") }
          reply = send("a", "SUBMIT poet {n}")
          if is_refused and not is_revising {
            expect reply.starts_with("ERR key_refused ")
            continue
          }

          receipt = reply.trim_prefix("OK receipt ").to_int() else panic("SUBMIT got {reply}")
          if key == "none" {
            expect as_editor("READ {receipt}").contains("\n  key: no\n")
          } else {
            expect send(if key == key_a { "holder" } else { "b" }, "STATUS {receipt}")
              .ends_with("\nOK poem {receipt}")
          }

          if is_revising {
            expect as_editor("RETURN {receipt} Again.").starts_with("OK ")
            returned = receipt
          }

          is_revising = false
        }
      }
    }
  })
}
