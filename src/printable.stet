// The rule for text that people write freely, such as a poet's name or an editor's note.

// It may be in any script, and is safe to print on a terminal. Saved poems are held to this too, so
// a stricter rule could stop them from opening.
pub fn is_printable(text: Str) -> Bool { not text.chars.any(c => c.is_unsafe_to_print()) }
