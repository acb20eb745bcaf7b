import ./meter_table

test "a line is divided into marked syllables, and one of them may span two words" {
  line = parse("  aa=khi-r   is=\tkii~ ")
  expect line.syllables.map(syllable => syllable.letters) == ["aa", "khi", "r is", " kii"]
  expect line.syllables.map(syllable => syllable.weight) == [:long, :short, :long, :flexible]
  expect line.marked() == "aa=khi-r is= kii~"
}

test "a word is spelled without its marks, and knows where its vowels begin" {
  expect parse("hu-aa= aa=khi-r is=").words == [
    Word { spelling: "huaa", vowel_starts: [1, 2] },
    Word { spelling: "aakhir", vowel_starts: [0, 4] },
    Word { spelling: "is", vowel_starts: [0] },
  ]
}

// The claims share these two tests with the code, so they wouldn't notice a slip in either.
test "the letters are a to z in both cases and the apostrophe, and five of them are vowels" {
  all_bytes = List.filled_by(256, n => u8(n))
  expect all_bytes.filter(byte => is_letter(byte))
    == "'ABCDEFGHIJKLMNOPQRSTUVWXYZabcdefghijklmnopqrstuvwxyz".bytes
  expect all_bytes.filter(byte => is_vowel(byte)) == "AEIOUaeiou".bytes
}

test "slips in the notation are named" {
  slips: List<(Str, Slip)> = [
    (" ", :empty),
    ("nā=dāñ=", :character),
    ("dil=,", :character),
    ("dil==", :bare_mark),
    ("dil= =", :bare_mark),
    ("dil", :unmarked),
    ("dil e=", :unmarked),
    ("dar=d", :unmarked),
    ("dar=d kii=", :unmarked),
    ("dar= d is=", :unmarked),
    ("d is=", :unmarked),
    ("laa=".repeat(65), :too_long),
    ("a".repeat(400) + "=", :too_long),
  ]
  for (text, expected) in slips { expect parse(text) fails Slip(slip) and slip == expected }

  expect parse("laa=".repeat(64)).syllables.size == 64
}

table Keystroke | typed: Str {
  vowel         | "a"
  consonant     | "k"
  space         | " "
  long          | "="
  flexible      | "~"
}

test "a line that's read keeps all that was typed" (strokes: List<Keystroke>) {
  text = strokes.map(stroke => stroke.typed).join("") + "a-"
  line = parse(text) catch _ { return }
  expect line.marked() == text.words().list().join(" ")
}

table Sound | letters: Str {
  open      | "kaa"
  closed    | "Dar"
  bare      | "i"
  throaty   | "'ish"
}

data Typed { sound: Sound, weight: Weight, starts_word: Bool }
type Sounds = List<Typed> where 1 <= it.size <= 64

// The claims about `parse` would hold if it refused every line.
test "any line of marked syllables is read" (sounds: Sounds) {
  text = sounds
    .map(it => "{if it.starts_word { " " } else { "" }}{it.sound.letters}{Char(it.weight.mark)}")
    .join("")
  expect parse(text).syllables.map(syllable => syllable.weight) == sounds.map(it => it.weight)
}

test "syllables are replaced, added or removed, and the words around them stay apart" {
  line = parse("aa=khi-r is= dar=d- kii~")
  expect line.spliced(3, 4, "gar=").marked() == "aa=khi-r is= gar=d- kii~"
  expect line.spliced(3, 5, "dil= ko-").marked() == "aa=khi-r is= dil= ko- kii~"
  expect line.spliced(1, 3, "khir= is=").marked() == "aa=khir= is= dar=d- kii~"
  expect line.spliced(3, 4, "").marked() == "aa=khi-r is= d- kii~"
  expect line.spliced(3, 5, "").marked() == "aa=khi-r is= kii~"
  expect line.spliced(0, 6, "") fails :empty
}

test "a line fits a meter if it follows any of its patterns to the end" {
  meter = meter_table.parse("meter (=|- -) - =")[0]
  for text in ["a= b- c=", "a- b- c- d=", "a~ b~ c~", "a~ b~ c- d~"] {
    expect parse(text).fits(meter)
  }

  for text in ["a- b- c=", "a= b- c-", "a~ b~", "a= b- c= d=", "a= b- c- d="] {
    expect not parse(text).fits(meter)
  }
}
