// A poet's side of the dialogue: what each command does to their draft, and what they're told.
// Nothing here waits, except to let other connections run while a revision is checked.
import tasks
import ./diagnosis
import ./draft {
  Draft, fits_none, has_couplets, has_form, is_filled, max_lines, with_line, with_move,
}
import ./ghazal { Ghazal }
import ./meters { Meter }
import ./protocol { Command }
import ./reply { Refusal, Reply }
import ./rhyme { Scheme }
import ./verse { Line, has_text, written }

part session/arranging, session/display, session/lines, session/pasting, session/revising

pub type Session {
  draft: Draft,
  repair: Repair? = none,  // The draft doesn't change while there's one.

  // A LINE found the poem full, or a row couldn't be read, and the page hasn't been shown since.
  // Neither holds a place, so this is what stops a pasted SUBMIT from filing the poem without it.
  pub readonly has_left_out: Bool = false,

  pub readonly revises: Int? = none,  // the receipt of the returned poem that the draft began as
}
  // A repair is never out of date. If its line is off meter, it begins by comparing that with the
  // meters that remain now.
  claim if @repair is some(repair) and repair.line is some(line) and fits_none(@draft, line) {
    diagnosis.compare(@draft, line).described().is_prefix_of(repair.diagnosis)
  }

// A line that failed. It holds the draft's next place, but is no part of the poem until it passes.
type Repair {
  line: Line?,  // none if it has a slip in its notation
  diagnosis: List<Text>,
}

pub fn Session.new(meters: Frozen<List<Meter>>) -> Session { Session { draft: Draft(meters) } }

spec fn is_same_page(before: Session, after: Session) -> Bool {
  identical(after.draft, before.draft) and identical(after.repair, before.repair)
}

pub fn Session.run(edit self, command: Command) -> Reply fails Refusal {
  spec outcome = if succeeds { some(result) } else { none }

  // A command that's refused leaves the draft and its repair alone.
  claim if fails { is_same_page(old self, self) }

  // Only the poet's FIX, DROP or NEW replaces a line under repair, or gives it up.
  claim if old @repair is not none and command is not :fix(_, _, _) | :retype(_) | :drop | :new {
    is_same_page(old self, self)
  }

  // WITHDRAW n takes out line n and no other, if it's there and no line is under repair.
  claim if command is :withdraw(n) {
    if old @repair is none and is_filled(old @draft.places, n - 1) {
      succeeds
        and result.status == "OK withdrew line {n}"
        and @draft.places == (old @draft.places).with_item_at(n - 1, none)
        and @repair is none
    } else {
      fails
    }
  }

  // MOVE a b moves that couplet and answers as SHOW does. With both couplets there and no repair,
  // it's only refused if the poem would have no form in that order.
  claim if command is :move(a, b) {
    if old @repair is not none {
      fails :in_repair
    } else if not has_couplets(old @draft.places, a - 1, b - 1) {
      fails :no_couplet
    } else {
      spec moved = with_move(old @draft.places, a - 1, b - 1)
      if fails {
        fails :bad_opening(_, _)
          and min(a, b) == 1
          and every scheme: Scheme { not has_form(moved, @draft.meters.value, scheme) }
      } else {
        @draft.places == moved and @repair is none and result == @show()
      }
    }
  }

  // LINE offers the line that was typed, unless another is under repair.
  claim if command is :line(text) {
    if old @repair is not none {
      fails :in_repair
    } else if verse.parse(text) returns line {
      was_offered(line, old self, self, outcome)
    }
  }

  // One with a slip goes under repair, if it has any text and there's room for it.
  claim if command is :line(text) and old @repair is none and verse.parse(text) fails {
    if has_text(text) and old @draft.next_place() < max_lines {
      succeeds
        and result.status.starts_with("REPAIR ")
        and identical(@draft, old @draft)
        and @repair is some(repair)
        and repair.line is none
    } else {
      fails
    }
  }

  // FIX offers the line that it makes.
  claim if command is :fix(first, last, replacement) {
    if old @repair is some(repair)
        and repair.line is some(faulty)
        and 1 <= first <= last <= faulty.syllables.size {
      if faulty.spliced(first - 1, last, replacement) returns line {
        was_offered(line, old self, self, outcome)
      } else {
        fails
      }
    } else {
      fails
    }
  }

  claim if command is :retype(text) {
    if old @repair is not none and verse.parse(text) returns line {
      was_offered(line, old self, self, outcome)
    } else {
      fails
    }
  }

  // Of the other commands, only NEW changes the draft. None of them changes the table.
  claim if command is :drop { identical(@draft, old @draft) and @repair is none }
  claim if command is :show | :meters { is_same_page(old self, self) }
  claim if command is :new { @draft.places.is_empty() and @repair is none }
  claim identical(@draft.meters, old @draft.meters)

  // Of these commands, only a LINE that finds the poem full holds back a SUBMIT in this way.
  claim @has_left_out == match command {
    :line(text) => old @has_left_out
      or (old @repair is none and old @draft.next_place() >= max_lines and has_text(text))
    :show | :new => false
    :move(_, _) => old @has_left_out and fails
    else => old @has_left_out
  }

  // **Left out.** A poem that lacks a line is held back until it's been shown or thrown away.
  claim if old @has_left_out and not @has_left_out {
    (succeeds and result == @show()) or identical(self, Session(@draft.meters))
  }

  // Of these commands, only NEW ends a revision.
  claim @revises == if command is :new { none } else { old @revises }

  match command {
    :line(text) => @enter(text)
    :fix(first, last, replacement) => @fix(first, last, replacement)
    :retype(text) => @retype(text)
    :drop => @drop_repair()
    :withdraw(line_number) => @withdraw(line_number)
    :move(from, to) => @move_couplet(from, to)
    :show => {
      @has_left_out = false
      @show()
    }
    :meters => @list_meters()
    :new => {
      @clear()
      Reply { status: "OK The page is blank." }
    }
  }
}

pub fn Session.clear(edit self) { self = Session(@draft.meters) }

// Records that a row which may have been a line of the poem isn't on the page.
pub fn Session.leave_out(edit self) { @has_left_out = true }

// The page may still have gaps, where lines were withdrawn.
pub spec fn Session.is_blank(self) -> Bool {
  @repair is none and every held in @draft.places { held is none }
}

// Fails with what to tell the poet, if the poem isn't ready.
pub fn Session.finished(self) -> Ghazal fails Refusal {
  claim if succeeds {
    @repair is none and not @has_left_out and result == ghazal.finish(@draft)
  }

  claim if @repair is none and not @has_left_out and ghazal.finish(@draft) succeeds { succeeds }
  claim if fails refusal {
    refusal is :unfinished(_) | :repeated(_, _) | :in_repair
      or (@has_left_out and refusal is :left_out)
  }

  if @repair is not none { fail :in_repair }
  if @has_left_out { fail :left_out }
  ghazal.finish(@draft) catch e {
    match e {
      ghazal.MissingLine { place } => fail :unfinished(place)
      ghazal.Repeat { later, earlier } => fail :repeated(later, earlier)
    }
  }
}

spec fn is_as_typed(line: Line, text: [u8]) -> Bool {
  written(line.syllables) == text.word_list().join(" ")
}
