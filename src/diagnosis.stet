// Explains to a poet why a line failed.
import unicode
import ./alignment { Column, distance, uncounted_in }
import ./draft { Draft, Faults, RhymeFault, fits_none, is_open }
import ./rhyme { Scheme }
import ./verse { Line, Syllable }

pub fn explain(draft: Draft, line: Line, faults: Faults) -> List<Text> {
  claim if faults.is_off_meter { compare(draft, line).described().is_prefix_of(result) }

  var details = if faults.is_off_meter {
    compare(draft, line).described() + ruled_out_fits(draft, line)
  } else {
    tabulate(numbered(line.syllables.map(syllable => some(syllable))))  // FIX needs the numbers.
  }

  if faults.rhyme is some(fault) {
    label = if fault is :breaks(_, :refrain) { "refrain" } else { "rhyme" }
    details.push("{label}: {explain_rhyme(fault)}")
  }

  details
}

// A line, set beside a pattern of the named meter.
pub data Comparison { meter: Text, columns: List<Column> }

pub fn compare(draft: Draft, line: Line) -> Comparison {
  spec shown = result.columns.filter_map(column => column.length)
  spec departure_count = result.columns.count(column => column.departs())

  // It sets the whole line beside a whole pattern of a meter that remains, and names that meter.
  claim result.columns.filter_map(column => column.syllable) == line.syllables
  claim any meter in draft.meters.value {
    is_open(draft.places, meter) and meter.name == result.meter and meter.patterns.has(shown)
  }

  // **Repair.** No pattern of a meter that remains can be reached with fewer changes.
  claim every meter in draft.meters.value {
    if is_open(draft.places, meter) {
      every pattern in meter.patterns { departure_count <= distance(line.syllables, pattern, 0, 0) }
    }
  }

  // Of those that are as close, none has fewer uncounted syllables.
  claim every meter in draft.meters.value {
    every pattern in meter.patterns {
      if is_open(draft.places, meter)
          and departure_count == distance(line.syllables, pattern, 0, 0) {
        uncounted_in(shown) <= uncounted_in(pattern)
      }
    }
  }

  // A poet whose line fails is always shown something to mend.
  claim if fits_none(draft, line) { departure_count > 0 }

  remaining = draft.remaining()
  candidates = alignment.candidates_in(remaining)
  closest = alignment.closest(line.syllables, candidates) else panic("some meter always remains")
  proof alignment.zero_distance_fits(line.syllables, closest.pattern, 0)
  Comparison { meter: closest.meter, columns: alignment.align(line.syllables, closest.pattern) }
}

pub fn Comparison.described(self) -> List<Text> {
  var details = side_by_side(@columns)
  details.insert(0, "closest: {@meter}")
  details + departures(@columns)
}

fn side_by_side(columns: [Column]) -> List<Text> {
  var lengths: List<Text> = ["pattern"], pointers: List<Text> = ["departs"]
  for column in columns {
    lengths.push(column.length?.mark else "")
    pointers.push(if column.departs() { "^" } else { "" })
  }

  tabulate(numbered(columns.map(column => column.syllable)) + [lengths, pointers])
}

// Returns a row of numbers and a row of syllables, with blank cells where a syllable is missing.
fn numbered(syllables: [Syllable?]) -> List<List<Text>> {
  var numbers: List<Text> = ["no."], texts: List<Text> = ["line"], number = 0
  for held in syllables {
    if held is some(syllable) {
      number += 1
      numbers.push("{number}")
      texts.push(syllable.marked().trim())
    } else {
      numbers.push("")
      texts.push("")
    }
  }

  [numbers, texts]
}

fn tabulate(rows: [List<Text>]) -> List<Text> {
  unicode.format_table(rows, []).lines().map(row => Text(row.trim_end()))
}

fn departures(columns: [Column]) -> List<Text> {
  var details = List<Text>(), number = 0
  for column in columns {
    if column.syllable is not none { number += 1 }
    if not column.departs() { continue }

    details.push(match (column.syllable, column.length) {
      (some(syllable), some(length)) =>
        "meter: syllable {number}, \"{syllable.letters.trim()}\", should be {length.word}"
      (some(syllable), none) => "meter: syllable {number}, \"{syllable.letters.trim()}\", is extra"
      (none, some(length)) if number == 0 =>
        "meter: a {length.word} syllable is missing at the start"
      (none, some(length)) => "meter: a {length.word} syllable is missing after syllable {number}"
      (none, none) => panic("a column has a syllable or a length")
    })
  }

  details
}

// The fault may be in an earlier line, so this names the lines that stand in this one's way.
fn ruled_out_fits(draft: Draft, line: Line) -> List<Text> {
  draft.meters.value.filter(meter => line.fits(meter)).map(meter => {
    var numbers = List<Text>()
    for place, held in draft.places {
      if held is some(earlier) and not earlier.fits(meter) { numbers.push("{place + 1}") }
    }

    noun = if numbers.size == 1 { "line" } else { "lines" }
    "note: it fits {meter.name}, which {noun} {numbers.join(", ")} ruled out"
  })
}

pub fn explain_rhyme(fault: RhymeFault) -> Text {
  match fault {
    :unrhymed_opening([]) => "the opening lines' last words don't rhyme"
    :unrhymed_opening(refrain) =>
      "the opening lines need two words that rhyme before \"{refrain.join(" ")}\""
    :breaks(scheme, :refrain) => "the line doesn't end with \"{scheme.refrain.join(" ")}\""
    :breaks(scheme, :nothing_to_rhyme) =>
      "the refrain needs a word before it that rhymes with -{scheme.rhyme}"
    :breaks(scheme, :rhyme(word)) => "\"{word}\" doesn't rhyme with -{scheme.rhyme}"
    :strands(scheme, place) =>
      "this opening would set \"{ending(scheme)}\", which line {place + 1} doesn't keep"
  }
}

fn ending(scheme: Scheme) -> Text { "-{scheme.rhyme} {scheme.refrain.join(" ")}".trim_end() }
