// The rhyme (qafiya) and the refrain (radif), which an opening couplet sets for its poem.
import ./verse { Line, Word }

pub data Scheme {
  rhyme: Text,          // how the word before the refrain ends
  refrain: List<Text>,  // whole words, of which there may be none
}

// The line's last words are these.
pub spec fn ends_with(line: Line, refrain: [Text]) -> Bool {
  spec start = line.words.size - refrain.size
  start >= 0 and every i in 0..refrain.size { line.words[start + i].spelling == refrain[i] }
}

// The line ends with the refrain, and the word before that ends with the rhyme.
pub spec fn keeps(line: Line, scheme: Scheme) -> Bool {
  spec at = line.words.size - scheme.refrain.size - 1
  ends_with(line, scheme.refrain) and at >= 0 and rhymes_on(line.words[at], scheme.rhyme)
}

// A rhyme is a word's ending from one of its vowels on, so "kaam" doesn't have the rhyme "am".
spec fn rhymes_on(word: Word, rhyme: [u8]) -> Bool {
  any start in word.vowel_starts { word.spelling.bytes[start..] == rhyme }
}

// Both lines keep the scheme, and its refrain is all the words that end them both.
pub spec fn is_shared(scheme: Scheme, first: Line, second: Line) -> Bool {
  keeps(first, scheme)
    and keeps(second, scheme)
    and first.words[first.words.size - scheme.refrain.size - 1].spelling
      != second.words[second.words.size - scheme.refrain.size - 1].spelling
}

// These opening lines set this scheme: they share it, and share no longer rhyme.
pub spec fn is_set_by(scheme: Scheme, first: Line, second: Line) -> Bool {
  is_shared(scheme, first, second) and every other: Scheme {
    if is_shared(other, first, second) { other.rhyme.size <= scheme.rhyme.size }
  }
}

fn has_rhyme(word: Word, rhyme: Str) -> Bool {
  claim result == rhymes_on(word, rhyme)

  word.spelling.ends_with(rhyme) and word.vowel_starts.has(word.spelling.size - rhyme.size)
}

pub type Break =
  | refrain            // The line doesn't end with the refrain.
  | nothing_to_rhyme   // The line is the refrain, and no more.
  | rhyme(word: Text)  // This word, before the refrain, doesn't rhyme.

pub fn Scheme.break_in(self, line: Line) -> Break? {
  claim (result is none) == keeps(line, self)

  start = line.words.size - @refrain.size
  if start < 0 { return :refrain }
  for i, spelling in @refrain {
    if line.words[start + i].spelling != spelling { return :refrain }
  }

  if start == 0 { return :nothing_to_rhyme }
  word = line.words[start - 1]
  if has_rhyme(word, @rhyme) { none } else { :rhyme(word.spelling) }
}

// Returns all the words that end both lines.
pub fn shared_ending(first: Line, second: Line) -> List<Text> {
  claim ends_with(first, result) and ends_with(second, result)

  // It's as long as it can be.
  claim if result.size < min(first.words.size, second.words.size) {
    first.words[first.words.size - result.size - 1].spelling
      != second.words[second.words.size - result.size - 1].spelling
  }

  var refrain = List<Text>()
  for count in 1..=min(first.words.size, second.words.size) {
    spelling = first.words[first.words.size - count].spelling
    if second.words[second.words.size - count].spelling != spelling { break }
    refrain.insert(0, spelling)
  }

  refrain
}

// The refrain is all the words that end both lines, and the rhyme is the longest that the words
// before those share. Returns none if they share none.
pub fn learn(first: Line, second: Line) -> Scheme? {
  claim if result is some(scheme) { scheme.refrain == shared_ending(first, second) }

  // It learns the longest rhyme, and never refuses an opening that has one.
  claim if result is some(scheme) { is_set_by(scheme, first, second) }
  claim every scheme: Scheme {
    if is_shared(scheme, first, second) { result is not none }
  }

  // No opening sets two schemes.
  claim every scheme: Scheme {
    if is_set_by(scheme, first, second) { result == scheme }
  }

  refrain = shared_ending(first, second)
  one = try first.words.get(first.words.size - refrain.size - 1)
  other = try second.words.get(second.words.size - refrain.size - 1)
  prove every scheme: Scheme {
    if is_shared(scheme, first, second) { scheme.refrain == refrain }
  }

  for start in one.vowel_starts {
    rhyme = one.spelling[start..]
    if has_rhyme(other, rhyme) { return Scheme { rhyme, refrain } }
  }

  none
}

pub fn Scheme.described(self) -> List<Text> {
  words: Text = if @refrain.is_empty() { "(none)" } else { @refrain.join(" ") }
  ["rhyme: -{@rhyme}", "refrain: {words}"]
}
