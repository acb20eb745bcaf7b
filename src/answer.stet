// What an editor says of a poem.
import ./printable { is_printable }

// The names are the protocol's.
pub type Verdict = selected | declined | returned

pub type Note = Text where 1 <= it.size <= 400 and is_printable(it)

pub data Answer { verdict: Verdict, note: Note? } where verdict is not :returned or note is not none

// An empty note is no note. Returns none if the note isn't allowed, or is needed and missing.
pub fn with_note(verdict: Verdict, note: Str) -> Answer? {
  claim if result is some(answer) { answer.verdict == verdict and (answer.note else "") == note }

  if note.is_empty() and verdict is not :returned { return Answer { verdict, note: none } }
  Answer { verdict, note: try Note.of(note) }
}
