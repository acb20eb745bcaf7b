// Meters, as the lengths of their syllables.

pub const max_syllables = 64  // in a pattern or a line

pub table Length | mark: Str {
  long           | "="
  short          | "-"
}

// One way to fill a meter.
pub type Pattern = List<Length>

pub data Meter {
  name: Text,
  notation: Text,  // as the editor wrote it
  patterns: List<Pattern>,
}
