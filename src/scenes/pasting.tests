// A poem that's sent without waiting for replies is filed whole and once, or is held back.
import server/scenarios { write_bytes }
import ../main { with_server }
import ../samples { full_page, ghalib, in_order, khafif_form, numbered }
import ./client {
  as_editor, file_three_and_return_one, filed_lines, paste, send, statuses, submit, type_in,
}

with scenarios

test "a pasted poem isn't filed until its line that's off meter is fixed" {
  with_server(() => {
    var lines = copy ghalib
    lines[2] = lines[2].replace("au=r-", "aur=")
    replies = statuses(paste("poet", lines))
    expect replies[..3] == ["OK line 1", "OK line 2", "REPAIR line 3"]
    expect replies[3..] == ["ERR in_repair"; 4]
    expect as_editor("INBOX") == "OK 0 of 0 waiting"

    expect send("poet", "FIX 6 au=r-").ends_with("\nOK line 3")
    expect statuses(paste("poet", lines[3..]))
      == ["OK line 4", "OK line 5", "OK line 6", "OK receipt 1"]
    expect filed_lines() == ghalib
  })
}

test "a pasted line with a slip in its notation holds its place until it's retyped" {
  with_server(() => {
    var lines = copy ghalib
    for place in [2, 4] { lines[place].add(",") }
    repair = """
        notation: A line is made of the letters a to z and A to Z, apostrophes, spaces and marks.
      REPAIR line 3: FIX it or DROP it.
      """
    replies = paste("poet", lines)
    expect replies.contains("\nOK line 2\n{repair}\n")
    expect statuses(replies)[3..] == ["ERR in_repair"; 4]
    expect statuses(send("poet", "WITHDRAW 1\nFIX 1 ham=\nFIX\nFIX ham"))
      == ["ERR in_repair", "ERR no_syllable", "ERR usage", "ERR notation"]
    expect send("poet", "SHOW") == "{numbered(lines[..2])}\n{khafif_form}\n{repair}"

    retyped = ghalib[2]
    expect send("poet", "FIX {retyped}") == "  now: {retyped}\n{khafif_form}\nOK line 3"
    expect send("poet", "FIX {retyped}").starts_with("ERR no_repair ")
  })
}

test "a blank row in a pasted poem holds no place" {
  with_server(() => {
    var lines = copy ghalib[..4]
    lines.insert(2, "")
    expect statuses(paste("poet", lines))[2..]
      == ["ERR notation", "OK line 3", "OK line 4", "OK receipt 1"]
    expect filed_lines() == ghalib[..4]
  })
}

test "a pasted poem that's cut at 100 lines isn't filed until it has been shown" {
  page = full_page[..98] + ghalib[2..4]  // Its last couplet has no rhyme, so it can't come first.
  (extra, refusal) = each((ghalib[4], "ERR poem_full"), ("dil", "ERR notation"))
  (request, reply, is_shown) = each(
    ("SHOW", "OK line 101", true),
    ("MOVE 2 50", "OK line 101", true),
    ("MOVE 2 2", "OK line 101", true),
    ("MOVE 2 51", "ERR no_couplet", false),
    ("MOVE 51 2", "ERR no_couplet", false),
    ("MOVE 50 1", "ERR bad_opening", false),
    ("MOVE 2", "ERR usage", false),
    ("WITHDRAW 101", "ERR no_line", false),
    ("WITHDRAW", "ERR usage", false),
    ("FIX 1 dil=", "ERR no_repair", false),
    ("DROP", "ERR no_repair", false),
    ("METERS", "OK 1 of", false),
    ("SHOW it", "ERR usage", false),
    ("REVISE 1", "ERR no_key", false),
  )
  with_server(() => {
    expect statuses(paste("poet", page + [extra, ""]))[99..]
      == ["OK line 100", refusal, "ERR notation", "ERR left_out"]
    expect send("poet", "SUBMIT Asad").starts_with("ERR left_out ")
    expect as_editor("INBOX") == "OK 0 of 0 waiting"

    expect statuses(send("poet", request)) == [reply]
    if not is_shown {
      expect statuses(send("poet", "SUBMIT Asad")) == ["ERR left_out"]
      expect send("poet", "SHOW").ends_with("\nOK line 101 is next")
    }

    expect send("poet", "SUBMIT Asad") == "OK receipt 1"
    expect as_editor("INBOX") == "  1: 50 couplets by Asad\nOK 1 of 1 waiting"
    moved = page[..2] + page[4..] + page[2..4]
    expect filed_lines() == if request == "MOVE 2 50" { moved } else { page }
  })
}

test "a line in a request that can't be read holds no place" {
  with_server(() => {
    type_in("poet", ghalib[..2])
    expect send("poet", "LNIE {ghalib[2]}").starts_with("ERR unknown ")
    expect send("poet", "LINE {"a".repeat(496)}").starts_with("ERR too_long ")
    expect write_bytes("poet", concat(["LINE dil", [0xff], "=\n"]), 10s)
      .bytes()
      .starts_with("ERR usage ")
    expect send("poet", "LINE {ghalib[2]}").ends_with("\nOK line 3")
    expect send("poet", "LINE {"a".repeat(495)}").contains("\nREPAIR line 4: ")
  })
}

test "a connection's first row is left out too, if it isn't UTF-8" {
  with_server(() => {
    expect send("poet", concat(["LINE dil", [0xa0]])).starts_with("ERR usage ")
    expect submit("poet", ghalib[..2]).starts_with("ERR left_out ")
  })
}

test "a pasted poem isn't filed without the rows that couldn't be read, until it has been shown" {
  (start, end, refusal) = each(
    ("LINE\t", concat([""]), "ERR unknown"),
    ("LINE\u{a0}", concat([""]), "ERR unknown"),
    ("", concat([""]), "ERR unknown"),
    ("LINE ", List.filled(500, u8(' ')), "ERR too_long"),
    ("LINE ", List.filled(1, u8(0xa0)), "ERR usage"),
  )
  with_server(() => {
    var rows = ghalib.map(line => concat(["LINE ", line]))
    for place in [3, 4] { rows[place] = concat([start, ghalib[place], end]) }
    expect statuses(send("poet", concat([rows.join("\n"), "\nSUBMIT Asad\nSUBMIT Asad"])))[3..]
      == [refusal, refusal, "OK line 4", "ERR left_out", "ERR left_out"]
    expect send("poet", "SHOW\nSUBMIT Asad").ends_with("\nOK receipt 1")
    expect filed_lines() == in_order([1, 2, 3, 6])

    type_in("poet", ghalib[..2])
    expect statuses(send("poet", "\n  ")) == ["ERR unknown"; 2]
    expect submit("poet", ghalib[2..4]) == "OK receipt 2"
  })
}

// A row that the desk can't read as a command.
type StrayRow =
  | glued(u8)  // LINE, and then any byte but a space
  | no_verb(ending: List<u8>)
  | no_letters(List<u8>)
  | overlong(verb: u8, excess: u16)
  | not_utf8(verb: u8, byte: u8)
  | spaces(List<u8>)
  | spaces_near_limit(u8)

fn StrayRow.as_sent(self) -> List<u8> {
  verbs = ["LINE", "FIX", "SHOW", "NEW", "MOVE 1 1", "SUBMIT", "KEY", "EDITOR", "SELECT 1", "QUIT"]
  row = match self {
    :glued(byte) => concat(["LINE", [byte].filter(it => it != ' '), ghalib[4]])
    :no_verb(ending) => concat([ghalib[4], ending])
    :no_letters(bytes) => bytes.filter(byte => not byte.is_letter())
    :overlong(verb, excess) => concat([verbs[verb % verbs.size].pad_end(501 + Int(excess))])
    :not_utf8(verb, byte) => concat([verbs[verb % verbs.size], " ", [byte | 0x80]])
    :spaces(picks) => picks.map(pick => " \t\r\u{c}"[pick % 4])
    :spaces_near_limit(pick) => concat([" ".repeat(500 + Int(pick % 2))])
  }

  row.filter(byte => byte != '\n')
}

test "a paste with a stray row is filed just when that row is blank" (stray: StrayRow, place: u8) {
  with_server(() => {
    row = stray.as_sent()
    var rows = ghalib.map(line => concat(["LINE ", line]))

    // A connection that begins with such a row is closed, so it comes after a NEW.
    rows.insert(place % 7, row)
    replies = statuses(send("poet", concat(["NEW\n", rows.join("\r\n"), "\r\nSUBMIT Asad"])))
    expect replies.size == 9 and replies.has("OK line 6")
    if row.size <= 500 and row.all(byte => byte is ' ' | '\t' | '\r' | 12) {
      expect replies[8] == "OK receipt 1" and filed_lines() == ghalib
    } else {
      expect replies[8] == "ERR left_out" and as_editor("INBOX") == "OK 0 of 0 waiting"
    }
  })
}

test "a row that was left out outlasts a repair, and each command that doesn't show the poem" {
  with_server(() => {
    type_in("poet", ghalib[..3])
    _ = send("poet", ghalib[3..5].join("\n"))
    expect statuses(paste("poet", [ghalib[5].replace("kaa=sh-", "kaash=")]))
      == ["REPAIR line 4", "ERR in_repair"]
    for (request, reply) in [
      ("FIX 1 kaa=sh-", "OK line 4"),
      ("METERS", "OK 1 of"),
      ("DROP", "ERR no_repair"),
      ("MOVE 9 2", "ERR no_couplet"),
      ("WITHDRAW 3", "OK withdrew line"),
      ("WITHDRAW 4", "OK withdrew line"),
    ] {
      expect statuses(send("poet", "{request}\nSUBMIT Asad")) == [reply, "ERR left_out"]
    }

    expect send("poet", "MOVE 2 2\nSUBMIT Asad").ends_with("\nOK receipt 1")
    expect filed_lines() == ghalib[..2]
  })
}

test "NEW, or a REVISE that's taken, ends ERR left_out" {
  with_server(() => {
    file_three_and_return_one()
    expect statuses(send("a", "HLEP\nREVISE 3\nSUBMIT Asad\nNEW\nSUBMIT Asad"))
      == ["ERR unknown", "ERR no_poem", "ERR left_out", "OK The page", "ERR unfinished"]
    expect statuses(send("a", "HLEP\nREVISE 1\nSUBMIT Asad"))
      == ["ERR unknown", "OK line 5", "OK receipt 4"]
  })
}

test "a command with the wrong arguments leaves nothing out" {
  with_server(() => {
    type_in("poet", ghalib)
    expect statuses(send("poet", "MOVE 2\nNEW poem\nSUBMIT Asad"))
      == ["ERR usage", "ERR usage", "OK receipt 1"]
  })
}

test "a poem that's pasted again after a refused SUBMIT isn't filed doubled" {
  with_server(() => {
    type_in("poet", ghalib[..4])
    expect send("poet", "SUBMIT").starts_with("ERR bad_name ")
    expect statuses(paste("poet", ghalib[..4]))
      == ["OK line 5", "OK line 6", "OK line 7", "OK line 8", "ERR repeated"]
    refusal = send("poet", "SUBMIT Asad")
    expect refusal.starts_with("ERR repeated Couplet 3 repeats couplet 1.")
    expect refusal.contains("WITHDRAW") and refusal.contains("NEW")
    expect as_editor("INBOX") == "OK 0 of 0 waiting"

    expect send("poet", "WITHDRAW 5\nSUBMIT Asad").ends_with("\nERR unfinished Line 5 is missing.")
    expect send("poet", "WITHDRAW 6\nSUBMIT Asad")
      .contains("\nERR repeated Couplet 4 repeats couplet 2.")
    expect send("poet", "WITHDRAW 7\nWITHDRAW 8\nSUBMIT Asad").ends_with("\nOK receipt 1")
    expect filed_lines() == ghalib[..4]
  })
}

test "a couplet repeats another whatever its marks, but one line may come twice" {
  with_server(() => {
    remarked = ghalib[0].replace("hai~", "hai=")
    expect submit("poet", in_order([1, 2]) + [remarked, ghalib[1]])
      .starts_with("ERR repeated Couplet 2 repeats couplet 1.")

    _ = send("poet", "NEW")
    expect submit("poet", in_order([1, 2, 3, 4, 3, 6, 5, 4])) == "OK receipt 1"
    expect as_editor("INBOX") == "  1: 4 couplets by Asad\nOK 1 of 1 waiting"
  })
}

test "a name or a note that's pasted with direction marks is taken without them" {
  with_server(() => {
    type_in("poet", ghalib[..2])
    expect statuses(send("poet", "SUBMIT \u{200f}\nSUBMIT A\u{1b}sad")) == ["ERR bad_name"; 2]
    expect send("poet", "SUBMIT \u{202b}اسد\u{202c} \u{200f}") == "OK receipt 1"
    expect as_editor("READ 1").starts_with("  poet: اسد\n")
    for (name, receipt) in [(Text("اسد"), 1), ("a".repeat(200) + "\u{200f}", 2)] {
      expect submit("poet", ghalib[..2], name) == "OK receipt {receipt}"
    }

    for note in ["بہت\u{200f} خوب", "بہت خوب"] {
      expect as_editor("SELECT 1 {note}") == "OK poem 1 selected"
    }

    expect as_editor("READ 1").contains("\n  note: بہت خوب\n")
    expect as_editor("RETURN 2 \u{200f}").starts_with("ERR bad_note ")
    expect as_editor("DECLINE 2 {"\u{200f}".repeat(164)}").starts_with("ERR too_long ")
    expect as_editor("DECLINE 2 \u{200f}") == "OK poem 2 declined"
    expect as_editor("READ 2").contains("\n  status: declined\n  meters: ")
  })
}

test "a name keeps its other invisible characters, and may have nothing else" {
  with_server(() => {
    expect submit("poet", ghalib[..2], "\u{a0}") == "OK receipt 1"
    expect submit("poet", ghalib[..2], "A\u{200c}sad\u{200f}") == "OK receipt 2"
    expect as_editor("INBOX")
      == "  1: 1 couplet by \u{a0}\n  2: 1 couplet by A\u{200c}sad\nOK 2 of 2 waiting"
  })
}
