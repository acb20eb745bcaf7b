// What the scenes share: how a poet or an editor talks to the desk, and some common beginnings.
import server/scenarios { write_bytes }
import ../samples { ghalib, khafif_form, numbered }

with scenarios

pub const token = "0123456789abcdef0123456789abcdef"
pub const key_a = "bulbul4gulshan7saba"
pub const key_b = "parvaana9shama2raat"
pub const greeting = "OK Ghazal submission desk. HELP lists the commands.\n"

pub fn receive(connection: Str) -> Text { write_bytes(connection, "", 1s).bytes().utf8_lossy() }

// Sends a request on the named connection, which stays open. Returns the reply without any greeting
// or final newline, so it's empty if there wasn't one.
pub fn send(connection: Str, request: [u8]) -> Text {
  reply = write_bytes(connection, concat([request, "\r\n"]), 10s).bytes().utf8_lossy()
  reply.trim_prefix(greeting).trim_end()
}

// Returns each reply's status, without the words that explain it.
pub fn statuses(replies: Str) -> List<Text> {
  replies.lines().filter(row => not row.starts_with(" ")).map(row => {
    row.cut(':').0.words().list().first_items(if row.starts_with("ERR") { 2 } else { 3 }).join(" ")
  })
}

pub fn line_commands(lines: [Text]) -> Text { lines.map(line => "LINE {line}").join("\n") }

pub fn type_in(connection: Str, lines: [Text]) {
  expect send(connection, line_commands(lines)).count("OK line ") == lines.size
}

// Sends the lines and a SUBMIT all at once, and returns every reply.
pub fn paste(connection: Str, lines: [Text], poet: Str = "Asad") -> Text {
  send(connection, "{line_commands(lines)}\nSUBMIT {poet}")
}

// Pastes lines that all have to be taken, and returns just the reply to SUBMIT.
pub fn submit(connection: Str, lines: [Text], poet: Str = "Asad") -> Text {
  parts = paste(connection, lines, poet).split_text("\nOK line ").list()
  expect parts.size == lines.size + 1
  parts[lines.size].cut('\n').1 else panic("SUBMIT got no reply")
}

pub fn set_key(connection: Str, key: Str) { expect send(connection, "KEY {key}") == "OK key set" }

// Returns what STATUS shows from the poem's status to its last line.
pub fn status_of(connection: Str, receipt: Int) -> Text {
  send(connection, "STATUS {receipt}").trim_suffix("\nOK poem {receipt}").lines()[3..].join("\n")
}

// Signs in on the connection "editor", and returns the reply to the request.
pub fn as_editor(request: Str) -> Text {
  send("editor", "EDITOR {token}\n{request}").trim_prefix("OK Welcome.\n")
}

// Returns the lines of poem 1, as an editor reads them.
pub fn filed_lines() -> List<Text> {
  as_editor("READ 1").lines().filter_map(row => {
    (number, line) = row.trim().cut_text(": ")
    _ = try number.to_int()
    Text(try line)
  })
}

// Files one poem three times, on the connections "a" with key A, "keyless", and "b" with key B.
pub fn file_three() {
  set_key("a", key_a)
  set_key("b", key_b)
  for i, connection in ["a", "keyless", "b"] {
    expect submit(connection, ghalib[..4]) == "OK receipt {i + 1}"
  }
}

pub fn file_three_and_return_one() {
  file_three()
  expect as_editor("RETURN 1 Line 3 is weak.") == "OK poem 1 returned"
}

// Sets key A, and takes up the poem that `file_three_and_return_one` returned.
pub fn begin_revision(connection: Str) {
  set_key(connection, key_a)
  expect send(connection, "REVISE 1")
    == "  revises: 1\n{numbered(ghalib[..4])}\n{khafif_form}\nOK line 5 is next"
}
