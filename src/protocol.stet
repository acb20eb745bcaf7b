// Parses what a client sends into a request.
import ./answer { Verdict }
import ./inbox { Poet }
import ./poet_key { PoetKey }
import ./refused_row { RefusedRow }

pub const max_request_size = 500

// The names are the protocol's, and HELP lists the rows.
table Verb | arguments: Str      | purpose: Str {
  line     | "syllables"         | "add a line, if none is under repair: each syllable ends with = (long), - (short) or ~ (flexible)"
  fix      | "[n[-m]] syllables" | "replace the line under repair, or just its syllable n, or n to m"
  drop     | ""                  | "give up the line under repair"
  withdraw | "n"                 | "take line n out, and leave a gap for the next LINE"
  move     | "a b"               | "couplet a (lines 2a-1 and 2a) becomes couplet b: a new opening has to set a rhyme and refrain that the rest keep"
  show     | ""                  | "show the poem so far"
  meters   | ""                  | "list the editor's meters, and mark those that remain"
  submit   | "name"              | "send the poem to the editor, under this name, if no couplet repeats another"
  new      | ""                  | "throw the poem away, and begin another"
  key      | "secret"            | "set the key that your next poems belong to: 16 to 64 ASCII letters and digits, or none for no key"
  mine     | "[n]"               | "list your key's poems, or those after receipt n"
  status   | "n"                 | "show your poem with receipt n, and any answer and note from the editors"
  revise   | "n"                 | "put your returned poem n on a blank page: SUBMIT files the revision, and NEW gives it up"
  editor   | "token"             | "sign in as an editor, for the next seven commands"
  inbox    | "[n]"               | "list the waiting poems, or those after receipt n"
  answered | "[n]"               | "list the answered poems, or those after receipt n"
  read     | "n"                 | "show the poem with receipt n"
  select   | "n [note]"          | "take waiting poem n"
  decline  | "n [note]"          | "turn down waiting poem n"
  return   | "n note"            | "ask the poet to revise waiting poem n, if it has a key"
  remove   | "n"                 | "delete the poem with receipt n"
  help     | ""                  | "list the commands"
  quit     | ""                  | "leave"
}

pub type Request =
  | command(Command)
  | submit(Poet)
  | set_key(PoetKey?)
  | for_key_holder(KeyCommand)
  | sign_in(token: Text)
  | for_editor(EditorCommand)
  | help
  | quit

// The requests that only involve the poet's own draft.
pub type Command =
  | line(Text)
  | fix(first: Int, last: Int, replacement: Text)
  | retype(Text)  // a FIX with no numbers
  | drop
  | withdraw(line_number: Int)
  | move(from: Int, to: Int)  // couplets, counted from 1
  | show
  | meters
  | new

pub type KeyCommand = mine(after: Int) | status(receipt: Int) | revise(receipt: Int)

pub type EditorCommand =
  | inbox(after: Int)
  | answered(after: Int)
  | read(receipt: Int)
  | answer(receipt: Int, verdict: Verdict, note: Text)
  | remove(receipt: Int)

pub fn parse(row: [u8]) -> Request fails RefusedRow {
  text = row.utf8() else fail match verb_of(row) {
    some(:key) => :key_not_utf8
    some(_) => :not_utf8
    none => :unknown
  }

  verb = verb_of(row) else fail if row.words().count() == 0 { :blank } else { :unknown }
  argument = (text.trim().cut(' ').1 else "").trim()
  if verb.arguments.is_empty() and not argument.is_empty() { fail RefusedRow.usage }

  match verb {
    :line => :command(:line(argument))
    :fix => :command(parse_fix(argument))
    :drop => :command(:drop)
    :withdraw => :command(:withdraw(parse_number(argument)))
    :move => :command(parse_move(argument))
    :show => :command(:show)
    :meters => :command(:meters)
    :new => :command(:new)
    :submit => :submit(Poet.of(parse_free_text(argument)) else fail RefusedRow.bad_name)
    :key if argument == "none" => :set_key(none)
    :key => :set_key(poet_key.from_secret(argument) else fail RefusedRow.bad_key)
    :mine => :for_key_holder(:mine(parse_page_start(argument)))
    :status => :for_key_holder(:status(parse_number(argument)))
    :revise => :for_key_holder(:revise(parse_number(argument)))
    :editor => :sign_in(argument)
    :inbox => :for_editor(:inbox(parse_page_start(argument)))
    :answered => :for_editor(:answered(parse_page_start(argument)))
    :read => :for_editor(:read(parse_number(argument)))
    :select => :for_editor(parse_answer(:selected, argument))
    :decline => :for_editor(parse_answer(:declined, argument))
    :return => :for_editor(parse_answer(:returned, argument))
    :remove => :for_editor(:remove(parse_number(argument)))
    :help => :help
    :quit => :quit
  }
}

fn verb_of(row: [u8]) -> Verb? {
  Verb.from_name(row.trim().cut(' ').0.utf8_lossy().lower_ascii())
}

fn parse_fix(argument: Str) -> Command {
  if argument.get(0) is some(byte) and not byte.is_digit() { return :retype(argument) }

  (range, replacement) = argument.cut(' ')
  (first, last) = range.cut('-')
  :fix(parse_number(first), parse_number(last else first), replacement else "")
}

fn parse_move(argument: Str) -> Command {
  [from, to] = argument.words().list() else fail RefusedRow.usage
  :move(parse_number(from), parse_number(to))
}

fn parse_answer(verdict: Verdict, argument: Str) -> EditorCommand {
  (number, note) = argument.cut(' ')
  :answer(parse_number(number), verdict, parse_free_text(note else ""))
}

// Reads a name or a note. Pasted Urdu often has direction marks, which its writer can't see.
fn parse_free_text(typed: Str) -> Text {
  kept = Text.from_chars(typed.char_list().filter(c => not is_direction_mark(c)))
  kept.trim()
}

fn is_direction_mark(c: Char) -> Bool {
  c is '\u{61c}' | '\u{200e}' | '\u{200f}' | '\u{202a}'..='\u{202e}' | '\u{2066}'..='\u{2069}'
}

fn parse_page_start(argument: Str) -> Int {
  if argument.is_empty() { 0 } else { parse_number(argument) }
}

fn parse_number(word: Str) -> Int { word.parse_digits(10) else fail RefusedRow.usage }

const advice = """
  If a row can't be read, or a LINE finds the poem full, it's left out: SHOW the poem before you SUBMIT it.
  A refused SUBMIT leaves the poem on the page, so send NEW before you paste it again, or paste another.
  To hear back, set a key before you SUBMIT. Choose a random one, and keep it safe.
  After a refused KEY, SUBMIT only files a revision, until you set a key or send KEY none.
  A lost key can't be recovered, and whoever has a key can read and revise its poems.
  With it, you learn whether each poem is waiting, selected, declined, returned or revised, and any note.
  Other poets learn nothing of those poems, beyond the count of receipts and whether the desk is full.
  """

pub fn help() -> List<Text> {
  Verb.all.map(verb => "{verb.name.upper_ascii()} {verb.arguments}".pad_end(22) + verb.purpose)
    + advice.lines().map(row => Text(row))
}
