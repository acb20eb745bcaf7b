// Reads the editor's table of meters. meters.txt explains the notation.
import ./meters { Meter, Pattern, max_syllables }

// This bounds the work of checking one line. The table in meters.txt has about 350.
const max_patterns = 4_096

pub table Problem   | message: Literal {
  bad_name          | "a name is 1 to 40 lower-case letters, digits and hyphens, and starts with a letter"
  repeated_name     | "an earlier meter has this name"
  bad_character     | "a pattern is made of =, -, / and choices such as (=|- -)"
  unclosed_choice   | "a choice has no closing bracket"
  no_syllables      | "a pattern has no syllables"
  too_long          | "a pattern has more than 64 syllables"
  too_many_patterns | "the table's choices make more than 4096 patterns"
  no_meters         | "the table ends without any meter"
}

pub data BadTable { line_number: Int, problem: Problem }

pub fn parse(text: Str) -> List<Meter> {
  var found = List<Meter>(), room = max_patterns
  rows = text.lines()
  for index, row in rows {
    content = row.cut('#').0.trim()
    if content.is_empty() { continue }

    meter = parse_row(content, found, room) catch problem {
      fail BadTable { line_number: index + 1, problem }
    }

    room -= meter.patterns.size
    found.push(meter)
  }

  if found.is_empty() {
    fail BadTable { line_number: rows.size, problem: :no_meters }
  }

  found
}

fn parse_row(row: Str, earlier: [Meter], room: Int) -> Meter {
  [name, notation] = row.words_n(2) else fail Problem.no_syllables
  if not is_name(name) { fail Problem.bad_name }
  if earlier.any(meter => meter.name == name) { fail Problem.repeated_name }

  patterns = expand(notation, room)
  if patterns.any(pattern => pattern.is_empty()) { fail Problem.no_syllables }
  Meter { name, notation, patterns }
}

fn is_name(text: Str) -> Bool {
  text.size <= 40
    and text.get(0) is some('a'..='z')
    and text.bytes.all(c => c is 'a'..='z' | '0'..='9' | '-')
}

// Returns a pattern for each way to make the notation's choices.
fn expand(notation: Str, room: Int) -> List<Pattern> {
  var patterns: List<Pattern> = [[]]
  for index, piece in notation.split('(').list() {
    var fixed = piece
    if index > 0 {
      (choice, after) = piece.cut(')')
      fixed = after else fail Problem.unclosed_choice
      patterns = continued(patterns, parse_choice(choice), room)
    }

    patterns = continued(patterns, [parse_lengths(fixed)], room)
  }

  patterns
}

// Returns each of `starts` followed by each of `options`.
fn continued(starts: [Pattern], options: [Pattern], room: Int) -> List<Pattern> {
  if starts.size * options.size > room { fail Problem.too_many_patterns }

  var patterns = List<Pattern>()
  for start in starts {
    for option in options {
      pattern = start + option
      if pattern.size > max_syllables { fail Problem.too_long }
      patterns.push(pattern)
    }
  }

  patterns
}

fn parse_choice(choice: Str) -> List<Pattern> {
  options = choice.split('|').map(option => parse_lengths(option))
  match options {
    [[], [:short]] => [[], [:uncounted]]
    [[:short], []] => [[:uncounted], []]
    else => options
  }
}

fn parse_lengths(marks: Str) -> Pattern {
  var lengths: Pattern = []
  for mark in marks.bytes {
    match mark {
      '=' => lengths.push(:long)
      '-' => lengths.push(:short)
      ' ' | '\t' | '/' => {}
      else => fail Problem.bad_character
    }
  }

  lengths
}
