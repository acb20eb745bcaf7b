// Plays random dialogues against a slow model, which is written from the spec and shares no code
// with the desk. It checks what the poet is told, which is where the proofs stop.
import random
import ./meter_table
import ./protocol
import ./session { Session }

const table_text = "a (=|-) =\nb = (|-) -\nc - (= =|- -)\nd = = (=|-)\ne - - (-|)"

// "u" is an uncounted syllable.
const patterns: List<(Str, List<Str>)> = [
  ("a", ["==", "-="]),
  ("b", ["=-", "=u-"]),
  ("c", ["-==", "---"]),
  ("d", ["===", "==-"]),
  ("e", ["--u", "--"]),
]

// Each word is one syllable, and rhymes by all but its first letter.
const vocabulary: List<Str> = ["gul", "pul", "kul", "dar", "par", "hai"]

data Verse { words: List<Text>, marks: Text }
data Form { rhyme: Text, refrain: List<Text> }

fn random_verse(edit rng: random.Rng) -> Verse {
  size = 2 + rng.below(2)
  var words = List<Text>(), marks = ""
  for i in 0..size {
    is_refrain = i == size - 1 and rng.below(2) == 0
    words.push(if is_refrain { "hai" } else { vocabulary[rng.below(vocabulary.size)] })
    marks.push("=-~~~"[rng.below(5)])
  }

  Verse { words, marks }
}

fn typed(verse: Verse) -> Text {
  List.filled_by(verse.words.size, i => "{verse.words[i]}{Char(verse.marks[i])}").join(" ")
}

fn edits(marks: Str, pattern: Str) -> Int {
  if marks.is_empty() or pattern.is_empty() { return marks.size + pattern.size }
  fits = if pattern[0] == 'u' { marks[0] == '-' } else { marks[0] == '~' or marks[0] == pattern[0] }
  change = if fits { 0 } else { 1 }
  min(
    change + edits(marks[1..], pattern[1..]),
    1 + min(edits(marks[1..], pattern), edits(marks, pattern[1..])),
  )
}

fn edits_to(verse: Verse, meter: Str) -> Int {
  (_, choices) = patterns.first_where(((name, _)) => name == meter) else panic("no such meter")
  choices.map(pattern => edits(verse.marks, pattern)).min() else panic("no pattern")
}

// The poem's lines, by their numbers from 1.
type Poem = Map<Int, Verse>

fn meters_of(poem: Poem) -> List<Text> {
  patterns
    .map(((name, _)) => Text(name))
    .filter(name => poem.all((_, verse) => edits_to(verse, name) == 0))
}

// Returns the meter and the pattern that a repair should show.
fn closest_to(verse: Verse, poem: Poem) -> (Text, Text) {
  var ranked = List<((Int, Int, Int, Int), (Text, Text))>()
  for (meter, choices) in patterns {
    if not meters_of(poem).has(meter) { continue }
    for pattern in choices {
      size_gap = (pattern.size - verse.marks.size).abs()
      rank = (edits(verse.marks, pattern), pattern.count("u"), size_gap, ranked.size)
      ranked.push((rank, (meter, pattern.replace("u", "-"))))
    }
  }

  ranked.sorted()[0].1
}

fn form_of(poem: Poem) -> Form? {
  var one = (try poem.get(1)).words.reversed(), other = (try poem.get(2)).words.reversed()
  var refrain = List<Text>()
  while (try one.first()) == (try other.first()) {
    refrain.insert(0, one.remove(0))
    _ = other.remove(0)
  }

  if one[0][1..] == other[0][1..] { Form { rhyme: one[0][1..], refrain } } else { none }
}

fn is_sound(poem: Poem) -> Bool {
  if meters_of(poem).is_empty() { return false }
  if not poem.has(1) or not poem.has(2) { return true }

  form = form_of(poem) else return false
  ending = ([form.rhyme] + form.refrain).join(" ")
  poem.all((number, verse) => number % 2 == 1 or verse.words.join(" ").ends_with(ending))
}

fn or_none(words: [Text]) -> Text {
  if words.is_empty() { "(none)" } else { words.join(" ") }
}

fn summary(poem: Poem) -> Text {
  var text = "  meters: {or_none(meters_of(poem))}\n"
  if form_of(poem) is some(form) {
    text.add("  rhyme: -{form.rhyme}\n  refrain: {or_none(form.refrain)}\n")
  }

  text
}

fn say(edit desk: Session, request: Str) -> Text {
  :command(command) = protocol.parse(request) else panic("{request} isn't for a session")
  desk.run(command).on_wire() catch refusal { refusal.on_wire() }
}

fn next_number(poem: Poem) -> Int {
  var number = 1
  while poem.has(number) { number += 1 }
  number
}

// Returns whether the line was taken.
fn offer(edit desk: Session, edit poem: Poem, verb: Str, verse: Verse) -> Bool {
  number = next_number(poem)
  var longer = copy poem
  longer[number] = verse
  echo: Text = if verb == "FIX" { "  now: {typed(verse)}\n" } else { "" }
  answer = say(edit desk, "{verb} {typed(verse)}")
  expect answer.starts_with(echo)
  reply = answer.trim_prefix(echo)
  if is_sound(longer) {
    poem = longer
    expect reply == "{summary(poem)}OK line {number}\n"
    return true
  }

  expect reply.contains("\nREPAIR line {number}:")
  fewest = meters_of(poem).map(meter => edits_to(verse, meter)).min()
  expect reply.count("^") == fewest and reply.count("\n  meter: ") == fewest
  if reply.lines()[0].strip_prefix("  closest: ") is some(meter) {
    expect meters_of(poem).has(meter) and edits_to(verse, meter) == fewest
    (closest, pattern) = closest_to(verse, poem)
    expect meter == closest and reply.lines()[3].replace(" ", "") == "pattern{pattern}"
  }

  false
}

// Sends a line, which may have a slip. If it fails, this goes on until it's fixed or dropped.
fn enter(edit desk: Session, edit poem: Poem, edit rng: random.Rng) {
  number = next_number(poem)
  verse = random_verse(edit rng)
  if rng.below(8) == 0 {
    expect say(edit desk, "LINE {typed(verse)},").contains("\nREPAIR line {number}:")
  } else if offer(edit desk, edit poem, "LINE", verse) {
    return
  }

  loop {
    other = random_verse(edit rng)
    for request in ["LINE {typed(other)}", "WITHDRAW 1"] {
      expect say(edit desk, request).starts_with("ERR in_repair ")
    }

    expect finished_lines(desk) is none
    if rng.below(2) == 0 { break }
    if offer(edit desk, edit poem, "FIX", other) { return }
  }

  expect say(edit desk, "DROP") == "OK line {number} is next\n"
}

fn withdraw(edit desk: Session, edit poem: Poem, number: Int) {
  reply = say(edit desk, "WITHDRAW {number}")
  before = meters_of(poem)
  if poem.swap_remove(number) is none {
    expect reply.starts_with("ERR no_line ")
    return
  }

  restored = meters_of(poem).filter(meter => not before.has(meter))
  expect reply == "  restored: {or_none(restored)}\n{summary(poem)}OK withdrew line {number}\n"
}

// A page has `row_count` rows, each of which is a line or a gap.
fn shown(poem: Poem, row_count: Int) -> Text {
  var rows = ""
  for number in 1..=row_count {
    rows.add("  {number}: {poem.get(number).map(verse => typed(verse)) else "(gap)"}\n")
  }

  "{rows}{summary(poem)}OK line {next_number(poem)} is next\n"
}

// Returns the number that couplet n has after MOVE a b.
fn renumbered(n: Int, a: Int, b: Int) -> Int {
  if n == a { b } else if a < n <= b { n - 1 } else if b <= n < a { n + 1 } else { n }
}

fn move(edit desk: Session, edit poem: Poem, edit row_count: Int, edit rng: random.Rng) {
  last = (row_count + 1) / 2
  (a, b) = (rng.below(last + 2), rng.below(last + 2))
  before = say(edit desk, "SHOW")
  reply = say(edit desk, "MOVE {a} {b}")
  expect say(edit desk, "SHOW") == if reply.starts_with("ERR ") { before } else { reply }
  if not (1 <= a <= last and 1 <= b <= last) {
    expect reply.starts_with("ERR no_couplet ")
    return
  }

  var moved = Poem()
  for number, verse in poem {
    moved[2 * renumbered((number + 1) / 2, a, b) - number % 2] = verse
  }

  if not is_sound(moved) {
    expect reply.starts_with("ERR bad_opening Couplet {if b == 1 { a } else { 2 }} ")
    return
  }

  poem = moved
  if renumbered(last, a, b) != last { row_count = 2 * last }
  heading = if before.starts_with("  revises") { "  revises: 7\n" } else { "" }
  expect reply == heading + shown(poem, row_count)
}

fn is_whole(poem: Poem) -> Bool {
  poem.has(1)
    and poem.all((number, _) => poem.has(if number % 2 == 1 { number + 1 } else { number - 1 }))
}

// Returns what SUBMIT should say of the first couplet that has come before.
fn repeat_in(poem: Poem) -> Text? {
  var seen = Map<Text, Int>()
  for number in poem.keys().sorted().filter(it => it % 2 == 0) {
    (some(first), some(second)) = (poem.get(number - 1), poem.get(number)) else continue
    couplet = "{first.words} {second.words}"
    if seen.get(couplet) is some(earlier) {
      return "Couplet {number / 2} repeats couplet {earlier}."
    }

    seen[couplet] = number / 2
  }

  none
}

// Sends two lines that the poem already has, with other marks. They're often a couplet.
fn send_again(edit desk: Session, edit poem: Poem, edit rng: random.Rng) {
  first = 1 + 2 * rng.below(poem.size / 2 + 1)
  for number in [first, if rng.below(2) == 0 { first + 1 } else { 2 }] {
    words = poem.get(number)?.words else continue
    if not offer(edit desk, edit poem, "LINE", Verse { words, marks: "~".repeat(words.size) }) {
      _ = say(edit desk, "DROP")
    }
  }
}

fn accepted_lines(poem: Poem) -> List<Text>? {
  if not is_whole(poem) or repeat_in(poem) is not none { return none }
  poem.keys().sorted().map(number => typed(poem.get(number) else panic("it's a key")))
}

fn finished_lines(desk: Session) -> List<Text>? {
  poem = desk.finished() catch _ { return none }
  poem.lines()
}

// Takes the poem's lines up again, without their gaps, as if they had been returned. Closing the
// gaps may break the rhyme, and so may a couplet that's added, which may also be off meter.
fn revise(edit desk: Session, edit poem: Poem, edit row_count: Int, edit rng: random.Rng) {
  var verses = poem.keys().sorted().filter_map(number => poem.get(number))
  if rng.below(4) == 0 {
    for _ in 0..2 { verses.push(random_verse(edit rng)) }
  }

  lines = verses.map(verse => typed(verse))
  if poem.size > 0 {
    expect desk.revise(7, lines) fails :not_blank
    _ = say(edit desk, "NEW")
    row_count = 0
  }

  reply = desk.revise(7, lines).on_wire() catch refusal { refusal.on_wire() }
  poem = Poem()
  for i, verse in verses { poem[i + 1] = verse }
  if is_sound(poem) {
    row_count = lines.size
    expect reply == "  revises: 7\n{shown(poem, row_count)}"
  } else {
    expect reply.starts_with("ERR outdated ")
    poem = Poem()
  }
}

test "the desk agrees with the model after every step" (seed: u64) {
  var rng = random.new(seed), poem = Poem(), row_count = 0
  var desk = Session(Frozen.of(meter_table.parse(table_text)))
  has_revisions = each(false, true)
  has_moves = each(false, true)
  for step in 0..80 {
    if has_revisions and rng.below(8) == 0 {
      revise(edit desk, edit poem, edit row_count, edit rng)
    }

    if has_moves and rng.below(2) == 0 { move(edit desk, edit poem, edit row_count, edit rng) }
    if rng.below(8) == 0 {
      withdraw(edit desk, edit poem, 1 + rng.below(poem.size + 2))
    } else {
      enter(edit desk, edit poem, edit rng)
    }

    // A repeat tends to stay, and then no poem is accepted, so these come late.
    if step >= 60 and rng.below(4) == 0 { send_again(edit desk, edit poem, edit rng) }

    for number, _ in poem { row_count = max(row_count, number) }
    expect finished_lines(desk) == accepted_lines(poem)
    if is_whole(poem) and repeat_in(poem) is some(repeat) {
      expect desk.finished() fails refusal
        and refusal.on_wire().starts_with("ERR repeated {repeat}")
    }
  }
}
