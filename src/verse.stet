// A line of verse, in the notation that poets type. Each syllable is its letters and then a mark,
// and spaces divide the words:
//
//     aa=khi-r is= dar=d- kii~ da-vaa= kyaa= hai=
//
// A word's last consonant may be said with a vowel that begins the next, as in "r is=". So
// syllables and words divide a line independently.
import ./meters { Length, Meter, Pattern, max_syllables }

const max_line_size = 400

pub table Weight | mark: u8 {
  long           | '='
  short          | '-'
  flexible       | '~'
}

pub data Syllable {
  letters: Text,  // with any space that comes before or among them
  weight: Weight,
}

pub type Word {
  pub readonly spelling: Text,            // without the marks
  pub readonly vowel_starts: List<Size>,  // where each vowel begins, counting "aa" or "ai" as one
}
  // Its vowels lie inside it, and are listed in order.
  claim every start in @vowel_starts { start < @spelling.size }
  claim every j in 0..@vowel_starts.size {
    every i in 0..j { @vowel_starts[i] < @vowel_starts[j] }
  }

// The meter is judged by the syllables and the rhyme by the words, and what's saved is the text
// that the syllables make. These claims say that all three are the same line.
pub type Line { pub readonly syllables: List<Syllable>, pub readonly words: List<Word> }
  // The words are those of that text.
  claim are_words_of(@words, written(@syllables))

  // No mark is hidden among a syllable's letters.
  claim are_unmarked(@syllables)

// The text that these syllables make, with their marks.
pub spec fn written(syllables: [Syllable]) -> [u8] {
  syllables.flat_map(syllable => syllable.letters.bytes + [syllable.weight.mark])
}

spec fn is_unmarked(letters: [u8]) -> Bool {
  every byte in letters { is_letter(byte) or byte == ' ' }
}

spec fn are_unmarked(syllables: [Syllable]) -> Bool {
  every syllable in syllables { is_unmarked(syllable.letters.bytes) }
}

spec fn are_words_of(words: [Word], text: [u8]) -> Bool {
  spec typed = text.word_list()
  words.size == typed.size and every i in 0..words.size { spells(words[i], typed[i]) }
}

// The word has just the letters that were typed, and knows where each of their vowels begins.
spec fn spells(word: Word, typed: [u8]) -> Bool {
  word.spelling == typed.filter(byte => is_letter(byte))
    and word.vowel_starts == vowel_starts_in(typed)
}

// A vowel begins at each of a, e, i, o and u that doesn't come straight after another. The
// positions count letters, and not marks.
spec fn vowel_starts_in(typed: [u8]) -> [Int] {
  last = typed.last() else return []
  before = typed[..typed.size - 1]
  if is_vowel(last) and not (before.last() is some(previous) and is_vowel(previous)) {
    vowel_starts_in(before) + [before.count(byte => is_letter(byte))]
  } else {
    vowel_starts_in(before)
  }
}

pub table Slip | message: Str {
  empty        | "A line needs at least one syllable."
  character    | "A line is made of the letters a to z and A to Z, apostrophes, spaces and marks."
  bare_mark    | "A mark comes straight after its syllable's letters."
  unmarked     | "Every syllable ends with a mark: = for long, - for short or ~ for flexible."
  too_long     | "A line may have 64 syllables and 400 bytes at most."
}

fn is_letter(byte: u8) -> Bool { byte is 'a'..='z' | 'A'..='Z' | '\'' }

fn is_vowel(letter: u8) -> Bool { letter.lower_ascii() is 'a' | 'e' | 'i' | 'o' | 'u' }

pub spec fn has_text(text: [u8]) -> Bool { not text.word_list().is_empty() }

pub spec fn is_as_typed(line: Line, text: [u8]) -> Bool {
  written(line.syllables) == text.word_list().join(" ")
}

pub fn parse(text: Str) -> Line {
  // The line is all that was typed, with one space between its words.
  claim if succeeds { written(result.syllables) == text.word_list().join(" ") }

  // Only a line with no text is called empty, since that slip holds no place in a poem.
  claim (fails :empty) == not has_text(text)

  typed = text.words().list()
  if typed.is_empty() { fail Slip.empty }
  if text.size > max_line_size { fail Slip.too_long }

  var syllables = List<Syllable>(), letters = ""
  for index, word in typed {
    invariant written(syllables) + letters.bytes == text.word_list()[..index].join(" ")
    invariant are_unmarked(syllables) and is_unmarked(letters.bytes)

    // Letters that the last word left over have to lean on a vowel.
    if not letters.is_empty() and not is_vowel(word[0]) { fail Slip.unmarked }
    if index > 0 { letters.push(' ') }

    spec done = written(syllables) + letters.bytes
    for at, byte in word.bytes {
      invariant written(syllables) + letters.bytes == done + word.bytes[..at]
      invariant are_unmarked(syllables) and is_unmarked(letters.bytes)

      if is_letter(byte) {
        letters.push(byte)
        continue
      }

      weight = Weight.all.first_where(weight => weight.mark == byte) else fail Slip.character
      if letters.is_blank() { fail Slip.bare_mark }
      syllables.push(Syllable { letters: replace(edit letters, ""), weight })
    }

    has_no_mark = letters.size >= word.size
    if has_no_mark or letters.bytes.any(letter => is_vowel(letter)) { fail Slip.unmarked }
  }

  if not letters.is_empty() { fail Slip.unmarked }
  if syllables.size > max_syllables { fail Slip.too_long }
  proof rejoined_words(text)
  Line { syllables, words: typed.map(word => without_marks(word)) }
}

proof fn rejoined_words(text: [u8]) {
  claim text.word_list().join(" ").word_list() == text.word_list()
}

fn without_marks(typed: Str) -> Word {
  claim spells(result, typed)

  var word = Word { spelling: "", vowel_starts: [] }
  for at, byte in typed.bytes {
    invariant spells(word, typed.bytes[..at])

    if not is_letter(byte) { continue }

    // A mark parts two vowels, as in "hu-aa=".
    is_vowel_start = is_vowel(byte) and (at == 0 or not is_vowel(typed[at - 1]))
    if is_vowel_start { word.vowel_starts.push(word.spelling.size) }
    word.spelling.push(byte)
  }

  word
}

pub fn Syllable.marked(self) -> Text { "{@letters}{Char(@weight.mark)}" }

fn marked(syllables: [Syllable]) -> Text {
  claim result == written(syllables)

  syllables.map(syllable => syllable.marked()).join("")
}

pub fn Line.marked(self) -> Text {
  claim result == written(@syllables)

  marked(@syllables)
}

// The marks that an editor reads are the weights that the meter was judged by.
pub proof fn marks_are_weights(syllables: [Syllable]) {
  require are_unmarked(syllables)
  claim written(syllables).filter(byte => byte is '=' | '-' | '~')
    == syllables.map(syllable => syllable.weight.mark)

  if syllables.last() is some(last) {
    marks_are_weights(syllables[..syllables.size - 1])
    prove last.letters.bytes.filter(byte => byte is '=' | '-' | '~').size == 0
  }
}

// Marks don't count, and nor does where they divide a word.
pub spec fn have_same_words(one: Line, other: Line) -> Bool {
  one.words.size == other.words.size
    and every i in 0..one.words.size { one.words[i].spelling == other.words[i].spelling }
}

pub fn Line.has_words_of(self, other: Line) -> Bool {
  claim result == have_same_words(self, other)

  if other.words.size != @words.size { return false }
  for i, word in @words {
    if word.spelling != other.words[i].spelling { return false }
  }

  true
}

// Returns the line with `replacement` for the syllables from `start` up to `end`. A space before
// the first of them stays.
pub fn Line.spliced(self, start: Size, end: Size, replacement: Str) -> Line {
  require start < end <= @syllables.size

  space = if @syllables[start].letters.starts_with(" ") { " " } else { "" }
  text = marked(@syllables[..start]) + space + replacement + marked(@syllables[end..])
  parse(text.words().list().join(" "))
}

pub fn Weight.can_be(self, length: Length) -> Bool {
  claim result == fills(self, length)

  match self {
    :long => length is :long
    :short => length is :short | :uncounted
    :flexible => length is not :uncounted
  }
}

// The claims are stated with these two, and the code with `Weight.can_be` and `Line.fits`.
spec fn fills(weight: Weight, length: Length) -> Bool {
  match length {
    :long => weight is :long | :flexible
    :short => weight is :short | :flexible
    :uncounted => weight is :short
  }
}

pub spec fn scans(line: Line, meter: Meter) -> Bool {
  any pattern in meter.patterns {
    pattern.size == line.syllables.size
      and every i in 0..pattern.size { fills(line.syllables[i].weight, pattern[i]) }
  }
}

pub fn Line.fits(self, meter: Meter) -> Bool {
  claim result == scans(self, meter)

  meter.patterns.any(pattern => @follows(pattern))
}

fn Line.follows(self, pattern: Pattern) -> Bool {
  if pattern.size != @syllables.size { return false }
  for i, syllable in @syllables {
    if not syllable.weight.can_be(pattern[i]) { return false }
  }

  true
}
