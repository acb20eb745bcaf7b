// Meters, as the lengths of their syllables.

pub const max_syllables = 64  // in a pattern or a line

// An uncounted syllable is a short one that a meter may do without, as at the end of a line or a
// half-line. A poet is shown it as any other short one.
pub table Length | mark: Str | word: Str {
  long           | "="       | "long"
  short          | "-"       | "short"
  uncounted      | "-"       | "short"
}

// One way to fill a meter.
pub type Pattern = List<Length>

pub data Meter {
  name: Text,
  notation: Text,  // as the editor wrote it
  patterns: List<Pattern>,
}
