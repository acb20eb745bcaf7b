// A poet's side of the dialogue: what each command does to their draft, and what they're told.
// Nothing here waits, except to let other connections run while a revision is checked.
import tasks
import ./diagnosis
import ./draft {
  Draft, fits_none, has_couplets, has_form, is_filled, max_lines, with_line, with_move,
}
import ./ghazal { Ghazal }
import ./meters { Meter }
import ./protocol { Command }
import ./reply { Refusal, Reply }
import ./rhyme { Scheme }
import ./verse { Line, has_text, is_as_typed }

part session/arranging, session/display, session/lines, session/pasting, session/revising

pub type Session {
  draft: Draft,
  repair: Repair? = none,  // The draft doesn't change while there's one.

  // A LINE found the poem full, or a row couldn't be read, and the page hasn't been shown since.
  // Neither holds a place, so this is what stops a pasted SUBMIT from filing the poem without it.
  pub readonly has_left_out: Bool = false,

  pub readonly revises: Int? = none,  // the receipt of the returned poem that the draft began as
}
  // A repair is never out of date. If its line is off meter, it begins by comparing that with the
  // meters that remain now.
  claim if @repair is some(repair) and repair.line is some(line) and fits_none(@draft, line) {
    diagnosis.compare(@draft, line).described().is_prefix_of(repair.diagnosis)
  }

// A line that failed. It holds the draft's next place, but is no part of the poem until it passes.
type Repair {
  line: Line?,  // none if it has a slip in its notation
  diagnosis: List<Text>,
}

pub fn Session.new(meters: Frozen<List<Meter>>) -> Session { Session { draft: Draft(meters) } }

spec fn is_same_page(before: Session, after: Session) -> Bool {
  identical(after.draft, before.draft) and identical(after.repair, before.repair)
}

// Of these commands, only a LINE that finds the poem full leaves a row out.
spec fn has_left_out_after(command: Command, before: Session, is_refused: Bool) -> Bool {
  match command {
    :line(text) => before.has_left_out
      or (before.repair is none and before.draft.next_place() >= max_lines and has_text(text))
    :show | :new => false
    :move(_, _) => before.has_left_out and is_refused
    else => before.has_left_out
  }
}

spec type Outcome = replied(Reply) | refused(Refusal)

// What each command does to the page. The longer rules are beside their commands, in the parts.
spec fn obeys_own_rule(
  command: Command,
  before: Session,
  after: Session,
  outcome: Outcome,
) -> Bool {
  match command {
    :line(text) => obeys_line(text, before, after, outcome)
    :fix(first, last, replacement) => obeys_fix(first, last, replacement, before, after, outcome)
    :retype(text) => obeys_retype(text, before, after, outcome)
    :drop => identical(after.draft, before.draft) and after.repair is none
    :withdraw(n) => obeys_withdraw(n, before, after, outcome)
    :move(a, b) => obeys_move(a, b, before, after, outcome)
    :show | :meters => is_same_page(before, after)
    :new => after.draft.places.is_empty() and after.repair is none
  }
}

pub fn Session.run(edit self, command: Command) -> Reply fails Refusal {
  claim if succeeds { obeys_own_rule(command, old self, self, :replied(result)) }
  claim if fails refusal { obeys_own_rule(command, old self, self, :refused(refusal)) }

  // A command that's refused leaves the draft and its repair alone.
  claim if fails { is_same_page(old self, self) }

  // Only the poet's FIX, DROP or NEW replaces a line under repair, or gives it up.
  claim if old @repair is not none and command is not :fix(_, _, _) | :retype(_) | :drop | :new {
    is_same_page(old self, self)
  }

  // **Left out.** A poem that lacks a line is held back until it's been shown or thrown away.
  claim @has_left_out == has_left_out_after(command, old self, fails)
  claim if old @has_left_out and not @has_left_out {
    (succeeds and result == @show()) or identical(self, Session(@draft.meters))
  }

  // Of these commands, only NEW ends a revision, and none changes the table.
  claim @revises == if command is :new { none } else { old @revises }
  claim identical(@draft.meters, old @draft.meters)

  match command {
    :line(text) => @enter(text)
    :fix(first, last, replacement) => @fix(first, last, replacement)
    :retype(text) => @retype(text)
    :drop => @drop_repair()
    :withdraw(line_number) => @withdraw(line_number)
    :move(from, to) => @move_couplet(from, to)
    :show => {
      @has_left_out = false
      @show()
    }
    :meters => @list_meters()
    :new => {
      @clear()
      Reply { status: "OK The page is blank." }
    }
  }
}

pub fn Session.clear(edit self) { self = Session(@draft.meters) }

// Records that a row which may have been a line of the poem isn't on the page.
pub fn Session.leave_out(edit self) { @has_left_out = true }

// The page may still have gaps, where lines were withdrawn.
pub spec fn Session.is_blank(self) -> Bool {
  @repair is none and every held in @draft.places { held is none }
}

// Fails with what to tell the poet, if the poem isn't ready.
pub fn Session.finished(self) -> Ghazal fails Refusal {
  claim if succeeds {
    @repair is none and not @has_left_out and result == ghazal.finish(@draft)
  }

  claim if @repair is none and not @has_left_out and ghazal.finish(@draft) succeeds { succeeds }
  claim if fails refusal {
    refusal is :unfinished(_) | :repeated(_, _) | :in_repair
      or (@has_left_out and refusal is :left_out)
  }

  if @repair is not none { fail :in_repair }
  if @has_left_out { fail :left_out }
  ghazal.finish(@draft) catch e {
    match e {
      ghazal.MissingLine { place } => fail :unfinished(place)
      ghazal.Repeat { later, earlier } => fail :repeated(later, earlier)
    }
  }
}
