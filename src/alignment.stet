// Finds the pattern that's closest to a line, and sets the two side by side.
import ./meters { Length, Meter, Pattern }
import ./verse { Syllable }

// The fewest syllables that have to be changed, removed or added for the line, from syllable i on,
// to follow the pattern from j on.
pub spec fn distance(line: [Syllable], pattern: [Length], i: Int, j: Int) -> Int {
  claim result >= 0
  decreases max(line.size - i, 0) + max(pattern.size - j, 0)

  if i < 0 or j < 0 or i > line.size or j > pattern.size { return 0 }
  if i == line.size { return pattern.size - j }
  if j == pattern.size { return line.size - i }

  change = if line[i].weight.can_be(pattern[j]) { 0 } else { 1 }
  min(
    distance(line, pattern, i + 1, j + 1) + change,
    min(distance(line, pattern, i + 1, j), distance(line, pattern, i, j + 1)) + 1,
  )
}

// Only a line that follows a pattern is at no distance from it.
pub proof fn zero_distance_fits(line: [Syllable], pattern: [Length], from: Int) {
  require 0 <= from <= min(line.size, pattern.size)
  decreases line.size - from
  claim if distance(line, pattern, from, from) == 0 {
    line.size == pattern.size and every i in from..line.size { line[i].weight.can_be(pattern[i]) }
  }

  if from < min(line.size, pattern.size) { zero_distance_fits(line, pattern, from + 1) }
}

spec fn is_row(row: [Int], line: [Syllable], pattern: [Length], i: Int) -> Bool {
  row.size == pattern.size + 1
    and every j in 0..row.size { row[j] == distance(line, pattern, i, j) }
}

// Returns `distance` for each i and j.
fn distances(line: [Syllable], pattern: [Length]) -> List<List<Int>> {
  claim result.size == line.size + 1
  claim every i in 0..result.size { is_row(result[i], line, pattern, i) }

  var rows = List.filled(line.size + 1, List<Int>())
  rows[line.size] = List.filled_by(pattern.size + 1, j => pattern.size - j)
  for i in reverse 0..line.size {
    invariant rows.size == line.size + 1
    invariant every done in i..rows.size { is_row(rows[done], line, pattern, done) }

    rows[i] = row_above(rows[i + 1], line, pattern, i)
  }

  rows
}

fn row_above(below: [Int], line: [Syllable], pattern: [Length], i: Size) -> List<Int> {
  proved require i < line.size and is_row(below, line, pattern, i + 1)
  claim is_row(result, line, pattern, i)

  var row = List.filled(pattern.size + 1, line.size - i)
  for j in reverse 0..pattern.size {
    change = if line[i].weight.can_be(pattern[j]) { 0 } else { 1 }
    row[j] = min(below[j + 1] + change, min(below[j], row[j + 1]) + 1)
  }

  row
}

pub spec fn uncounted_in(pattern: [Length]) -> Int { pattern.count(length => length is :uncounted) }

pub data Candidate { meter: Str, pattern: [Length] }

// Of the patterns that are equally close, this takes the one with the fewest uncounted syllables,
// then the nearest in size, and then the first.
pub fn closest(line: [Syllable], candidates: [Candidate]) -> Candidate? {
  claim (result is none) == candidates.is_empty()
  claim if result is some(chosen) {
    candidates.has(chosen) and every other in candidates {
      distance(line, chosen.pattern, 0, 0) <= distance(line, other.pattern, 0, 0)
    }
  }

  // No pattern that's as close has fewer uncounted syllables.
  claim if result is some(chosen) {
    every other in candidates {
      if distance(line, chosen.pattern, 0, 0) == distance(line, other.pattern, 0, 0) {
        uncounted_in(chosen.pattern) <= uncounted_in(other.pattern)
      }
    }
  }

  var ranks = List<(Int, Int, Int)>()
  for at, candidate in candidates {
    invariant ranks.size == at
    invariant every done in 0..at {
      ranks[done].0 == distance(line, candidates[done].pattern, 0, 0)
        and ranks[done].1 == uncounted_in(candidates[done].pattern)
    }

    pattern = candidate.pattern
    uncounted = pattern.count(length => length is :uncounted)
    ranks.push((distances(line, pattern)[0][0], uncounted, (pattern.size - line.size).abs()))
  }

  candidates[try ranks.find_min_by(rank => rank)]
}

pub fn candidates_in(meters: [Meter]) -> List<Candidate> {
  // They're all of these meters' patterns, and no others.
  claim every meter in meters {
    every pattern in meter.patterns { result.has(Candidate { meter: meter.name, pattern }) }
  }

  claim every candidate in result {
    any meter in meters {
      meter.name == candidate.meter and meter.patterns.has(candidate.pattern)
    }
  }

  var candidates = List<Candidate>()
  for meter in meters {
    for pattern in meter.patterns { candidates.push(Candidate { meter: meter.name, pattern }) }
  }

  candidates
}

// A syllable and what the pattern has in its place. One that's extra has no length, and a length
// that's missing has no syllable.
pub data Column { syllable: Syllable?, length: Length? }

pub fn Column.departs(self) -> Bool {
  claim result
    != ((@syllable?.weight, @length) is (some(:long | :flexible), some(:long))
      | (some(:short | :flexible), some(:short))
      | (some(:short), some(:uncounted)))

  not (@syllable is some(syllable) and @length is some(length) and syllable.weight.can_be(length))
}

// Where there's a choice, this keeps the two in step for as long as it can.
pub fn align(line: [Syllable], pattern: [Length]) -> List<Column> {
  claim result.filter_map(column => column.syllable) == line
  claim result.filter_map(column => column.length) == pattern
  claim result.count(column => column.departs()) == distance(line, pattern, 0, 0)

  left = distances(line, pattern)
  var columns = List<Column>(), i = 0, j = 0
  while i < line.size or j < pattern.size {
    invariant 0 <= i <= line.size and 0 <= j <= pattern.size
    invariant columns.filter_map(column => column.syllable) == line[..i]
    invariant columns.filter_map(column => column.length) == pattern[..j]
    invariant columns.count(column => column.departs()) + left[i][j] == left[0][0]

    both = Column { syllable: line.get(i), length: pattern.get(j) }
    change = if both.departs() { 1 } else { 0 }
    if i < line.size and j < pattern.size and left[i][j] == left[i + 1][j + 1] + change {
      columns.push(both)
      i += 1
      j += 1
    } else if i < line.size and left[i][j] == left[i + 1][j] + 1 {
      columns.push(Column { syllable: line[i], length: none })
      i += 1
    } else {
      columns.push(Column { syllable: none, length: pattern[j] })
      j += 1
    }
  }

  columns
}
