// What the desk sends back: any number of indented lines of detail, and then a status line. So a
// program reads up to the first line that isn't indented.
import ./verse { Slip }

// A command that's refused has no Reply. It fails with a Refusal.
pub data Reply { details: List<Text> = [], status: Text } where not status.starts_with("ERR ")

pub fn Reply.on_wire(self) -> Text {
  var text = ""
  for detail in @details { text.add("  {detail}\n") }
  text + "{@status}\n"
}

// Why a command was refused, and the word that follows ERR. A refused command changes no poem,
// though after `not_saved` the desk can't be sure of that. Places and couplets count from 0.
pub table Refusal | word: Str = name {
  unknown
  usage
  too_long

  notation(Slip)
  no_line
  no_couplet
  no_syllable
  no_repair
  in_repair
  poem_full
  bad_opening(couplet: Size, reason: Text)

  bad_name
  left_out
  unfinished(place: Size)
  repeated(later: Size, earlier: Size)
  key_refused
  poem_quota      | "quota"
  inbox_full
  not_saved

  bad_key
  revising
  key_quota       | "quota"
  no_key
  no_poem
  not_returned
  not_blank
  outdated

  not_editor
  bad_note
  answered
  keyless_poem    | "no_key"
}

table message(refusal: Refusal) -> Text {
  :unknown                      => "That isn't a command. Try HELP."
  :usage                        => "That command takes other arguments. Try HELP."
  :too_long                     => "A command may have 500 bytes at most."

  :notation(slip)               => slip.message
  :no_line                      => "The poem has no such line."
  :no_couplet                   => "The poem has no such couplet. Couplet n is lines 2n-1 and 2n."
  :no_syllable                  => "The line under repair has no such syllables."
  :no_repair                    => "No line is under repair."
  :in_repair                    => "A line is under repair. FIX it or DROP it."
  :poem_full                    => "A poem may have 50 couplets at most."
  :bad_opening(couplet, reason) => "Couplet {couplet + 1} can't open the poem: {reason}."

  :bad_name                     => "A poet's name has 1 to 200 bytes of printable text."
  :left_out                     => "A row was left out, as it couldn't be read or the poem was full. SHOW the poem before you SUBMIT it."
  :unfinished(place)            => "Line {place + 1} is missing."
  :repeated(later, earlier)     => "Couplet {later + 1} repeats couplet {earlier + 1}. "
    + "WITHDRAW lines {2 * later + 1} and {2 * later + 2}, or start again with NEW."
  :key_refused                  => "Your last KEY was refused. Send a KEY that's accepted, or KEY none to go on without one, and then just SUBMIT again."
  :poem_quota                   => "Too many poems have come from your address. Try again in an hour."
  :inbox_full                   => "The editor's inbox is full. Try again later."
  :not_saved                    => "The desk couldn't confirm that this was saved. It's safe to send just that command again."

  :bad_key                      => "A key has 16 to 64 ASCII letters and digits."
  :revising                     => "The key can't change during a revision. SUBMIT it, or throw it away with NEW."
  :key_quota                    => "Too many keys have come from your address. Try again in an hour."
  :no_key                       => "That needs a poet's key, and none was set with KEY."
  :no_poem                      => "No poem that you may read has that receipt."
  :not_returned                 => "Only a poem whose status is returned can be revised."
  :not_blank                    => "The page isn't blank. SUBMIT its poem, or throw it away with NEW."
  :outdated                     => "That poem's lines no longer pass. STATUS shows them, to type in as a new poem."

  :not_editor                   => "That's for editors, who sign in with EDITOR."
  :bad_note                     => "A note has 1 to 400 bytes of printable text, and RETURN needs one."
  :answered                     => "That poem has already had another answer."
  :keyless_poem                 => "That poem was filed without a key, so it can't be returned. SELECT or DECLINE it."
}

pub fn Refusal.on_wire(self) -> Text {
  claim result.starts_with("ERR ")

  "ERR {@word} {message(self)}\n"
}
