// A line of verse, in the notation that poets type. Each syllable is its letters and then a mark,
// and spaces divide the words:
//
//     aa=khi-r is= dar=d- kii~ da-vaa= kyaa= hai=
//
// A word's last consonant may be said with a vowel that begins the next, as in "r is=". So
// syllables and words divide a line independently.
import ./meters { Length, Meter, Pattern, max_syllables }

const max_line_size = 400

pub table Weight | mark: u8 {
  long           | '='
  short          | '-'
  flexible       | '~'
}

pub data Syllable {
  letters: Text,  // with any space that comes before or among them
  weight: Weight,
}

pub data Word {
  spelling: Text,            // without the marks
  vowel_starts: List<Size>,  // where each of its vowels begins, counting "aa" or "ai" as one
}

pub type Line { pub readonly syllables: List<Syllable>, pub readonly words: List<Word> }

pub table Slip | message: Str {
  empty        | "A line needs at least one syllable."
  character    | "A line is made of the letters a to z and A to Z, apostrophes, spaces and marks."
  bare_mark    | "A mark comes straight after its syllable's letters."
  unmarked     | "Every syllable ends with a mark: = for long, - for short or ~ for flexible."
  too_long     | "A line may have 64 syllables and 400 bytes at most."
}

fn is_letter(byte: u8) -> Bool { byte is 'a'..='z' | 'A'..='Z' | '\'' }

fn is_vowel(letter: u8) -> Bool { letter.lower_ascii() is 'a' | 'e' | 'i' | 'o' | 'u' }

pub fn parse(text: Str) -> Line {
  if text.size > max_line_size { fail Slip.too_long }

  var syllables = List<Syllable>(), letters = ""
  for index, word in text.words().list() {
    // Letters that the last word left over have to lean on a vowel.
    if not letters.is_empty() and not is_vowel(word[0]) { fail Slip.unmarked }
    if index > 0 { letters.push(' ') }

    for byte in word.bytes {
      if is_letter(byte) {
        letters.push(byte)
        continue
      }

      weight = Weight.all.first_where(weight => weight.mark == byte) else fail Slip.character
      if letters.is_blank() { fail Slip.bare_mark }
      syllables.push(Syllable { letters: replace(edit letters, ""), weight })
    }

    has_no_mark = letters.size >= word.size
    if has_no_mark or letters.bytes.any(letter => is_vowel(letter)) { fail Slip.unmarked }
  }

  if not letters.is_empty() { fail Slip.unmarked }
  if syllables.is_empty() { fail Slip.empty }
  if syllables.size > max_syllables { fail Slip.too_long }
  Line { syllables, words: text.words().map(word => without_marks(word)) }
}

fn without_marks(typed: Str) -> Word {
  var word = Word { spelling: "", vowel_starts: [] }
  for at, byte in typed.bytes {
    if not is_letter(byte) { continue }

    // A mark parts two vowels, as in "hu-aa=".
    is_vowel_start = is_vowel(byte) and (at == 0 or not is_vowel(typed[at - 1]))
    if is_vowel_start { word.vowel_starts.push(word.spelling.size) }
    word.spelling.push(byte)
  }

  word
}

pub fn Syllable.marked(self) -> Text { "{@letters}{Char(@weight.mark)}" }

fn marked(syllables: [Syllable]) -> Text { syllables.map(syllable => syllable.marked()).join("") }

pub fn Line.marked(self) -> Text { marked(@syllables) }

// Returns the line with `replacement` for the syllables from `start` up to `end`. A space before
// the first of them stays.
pub fn Line.spliced(self, start: Size, end: Size, replacement: Str) -> Line {
  require start < end <= @syllables.size

  space = if @syllables[start].letters.starts_with(" ") { " " } else { "" }
  text = marked(@syllables[..start]) + space + replacement + marked(@syllables[end..])
  parse(text.words().list().join(" "))
}

pub fn Weight.can_be(self, length: Length) -> Bool {
  match self {
    :long => length is :long
    :short => length is :short
    :flexible => true
  }
}

// The claims are stated with this, and the code with `Line.fits`.
pub spec fn scans(line: Line, meter: Meter) -> Bool {
  any pattern in meter.patterns {
    pattern.size == line.syllables.size and every i in 0..pattern.size {
      line.syllables[i].weight is :flexible
        or (line.syllables[i].weight is :long) == (pattern[i] is :long)
    }
  }
}

pub fn Line.fits(self, meter: Meter) -> Bool {
  claim result == scans(self, meter)

  meter.patterns.any(pattern => @follows(pattern))
}

fn Line.follows(self, pattern: Pattern) -> Bool {
  if pattern.size != @syllables.size { return false }
  for i, syllable in @syllables {
    if not syllable.weight.can_be(pattern[i]) { return false }
  }

  true
}
