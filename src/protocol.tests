const direction_marks = "\u{61c}\u{200e}\u{200f}\u{202a}\u{202b}\u{202c}\u{202d}\u{202e}\u{2066}\u{2067}\u{2068}\u{2069}".char_list()

// Returns the request, or why it's refused.
fn outcome(row: Str) -> (Request?, RefusedRow?) {
  request = parse(row) catch refused { return (none, refused) }
  (request, none)
}

type Piece = mark(u8) | space | text(Text)

test "a name or a note is read as if its direction marks hadn't been typed" (pieces: List<Piece>) {
  var pasted = ""
  for piece in pieces {
    match piece {
      :mark(pick) => pasted.push_char(direction_marks[pick % direction_marks.size])
      :space => pasted.push(' ')
      :text(text) => pasted.add(text)
    }
  }

  typed = Text.from_chars(pasted.char_list().filter(c => not direction_marks.has(c)))
  for start in ["SUBMIT", "SELECT 1", "DECLINE 1", "RETURN 1"] {
    expect outcome("{start} {pasted}") == outcome("{start} {typed}")
  }
}

test "a note loses each direction mark, and no other character" {
  for code in 0..0x3000 {
    c = Char.of(u32(code)) else panic("these are all characters")
    note: Text = if direction_marks.has(c) { "ab" } else { "a{c}b" }
    expect parse("SELECT 1 a{c}b") == :for_editor(:answer(1, :selected, note))
  }
}

test "a direction mark is only dropped from a name or a note" {
  expect parse("\u{200f}SUBMIT Asad") fails :unknown
  expect parse("SELECT 1\u{200f} Good.") fails :usage
  expect parse("KEY none\u{200f}") fails :bad_key
  expect parse("LINE dil=\u{200f}") == :command(:line("dil=\u{200f}"))
}
