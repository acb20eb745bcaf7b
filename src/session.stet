// A poet's side of the dialogue: what each command does to their draft, and what they're told.
// Nothing here waits, except to let other connections run while a revision is checked.
import tasks
import ./diagnosis
import ./draft {
  Draft, fits_none, has_couplets, has_form, is_filled, max_lines, with_line, with_move,
}
import ./ghazal { Ghazal }
import ./meters { Meter }
import ./protocol { Command }
import ./reply { Refusal, Reply }
import ./rhyme { Scheme }
import ./verse { Line, has_text, written }

pub type Session {
  draft: Draft,
  repair: Repair? = none,  // The draft doesn't change while there's one.

  // A LINE found the poem full, or a row couldn't be read, and the page hasn't been shown since.
  // Neither holds a place, so this is what stops a pasted SUBMIT from filing the poem without it.
  pub readonly has_left_out: Bool = false,

  pub readonly revises: Int? = none,  // the receipt of the returned poem that the draft began as
}
  // A repair is never out of date. If its line is off meter, it begins by comparing that with the
  // meters that remain now.
  claim if @repair is some(repair) and repair.line is some(line) and fits_none(@draft, line) {
    diagnosis.compare(@draft, line).described().is_prefix_of(repair.diagnosis)
  }

// A line that failed. It holds the draft's next place, but is no part of the poem until it passes.
type Repair {
  line: Line?,  // none if it has a slip in its notation
  diagnosis: List<Text>,
}

pub fn Session.new(meters: Frozen<List<Meter>>) -> Session { Session { draft: Draft(meters) } }

// What comes of offering a line. It's only refused if there's no room. It goes in the first gap, or
// else under repair, and the reply says which. One that keeps the poem's form is taken.
spec fn was_offered(line: Line, before: Session, after: Session, outcome: Reply?) -> Bool {
  spec place = before.draft.next_place()
  reply = outcome else return place >= max_lines
  spec filled = with_line(before.draft.places, place, line)
  place < max_lines
    and if reply.status.starts_with("OK ") {
      reply.status == "OK line {place + 1}"
        and after.draft.places == filled
        and after.repair is none
    } else {
      identical(after.draft, before.draft)
        and after.repair is some(repair)
        and repair.line == line
        and reply.details.last_items(repair.diagnosis.size) == repair.diagnosis
        and every scheme: Scheme { not has_form(filled, before.draft.meters.value, scheme) }
    }
}

spec fn is_same_page(before: Session, after: Session) -> Bool {
  identical(after.draft, before.draft) and identical(after.repair, before.repair)
}

pub fn Session.run(edit self, command: Command) -> Reply fails Refusal {
  spec outcome = if succeeds { some(result) } else { none }

  // A command that's refused leaves the draft and its repair alone.
  claim if fails { is_same_page(old self, self) }

  // Only the poet's FIX, DROP or NEW replaces a line under repair, or gives it up.
  claim if old @repair is not none and command is not :fix(_, _, _) | :retype(_) | :drop | :new {
    is_same_page(old self, self)
  }

  // WITHDRAW n takes out line n and no other, if it's there and no line is under repair.
  claim if command is :withdraw(n) {
    if old @repair is none and is_filled(old @draft.places, n - 1) {
      succeeds
        and result.status == "OK withdrew line {n}"
        and @draft.places == (old @draft.places).with_item_at(n - 1, none)
        and @repair is none
    } else {
      fails
    }
  }

  // MOVE a b moves that couplet and answers as SHOW does. With both couplets there and no repair,
  // it's only refused if the poem would have no form in that order.
  claim if command is :move(a, b) {
    if old @repair is not none {
      fails :in_repair
    } else if not has_couplets(old @draft.places, a - 1, b - 1) {
      fails :no_couplet
    } else {
      spec moved = with_move(old @draft.places, a - 1, b - 1)
      if fails {
        fails :bad_opening(_, _)
          and min(a, b) == 1
          and every scheme: Scheme { not has_form(moved, @draft.meters.value, scheme) }
      } else {
        @draft.places == moved and @repair is none and result == @show()
      }
    }
  }

  // LINE offers the line that was typed, unless another is under repair.
  claim if command is :line(text) {
    if old @repair is not none {
      fails :in_repair
    } else if verse.parse(text) returns line {
      was_offered(line, old self, self, outcome)
    }
  }

  // One with a slip goes under repair, if it has any text and there's room for it.
  claim if command is :line(text) and old @repair is none and verse.parse(text) fails {
    if has_text(text) and old @draft.next_place() < max_lines {
      succeeds
        and result.status.starts_with("REPAIR ")
        and identical(@draft, old @draft)
        and @repair is some(repair)
        and repair.line is none
    } else {
      fails
    }
  }

  // FIX offers the line that it makes.
  claim if command is :fix(first, last, replacement) {
    if old @repair is some(repair)
        and repair.line is some(faulty)
        and 1 <= first <= last <= faulty.syllables.size {
      if faulty.spliced(first - 1, last, replacement) returns line {
        was_offered(line, old self, self, outcome)
      } else {
        fails
      }
    } else {
      fails
    }
  }

  claim if command is :retype(text) {
    if old @repair is not none and verse.parse(text) returns line {
      was_offered(line, old self, self, outcome)
    } else {
      fails
    }
  }

  // Of the other commands, only NEW changes the draft. None of them changes the table.
  claim if command is :drop { identical(@draft, old @draft) and @repair is none }
  claim if command is :show | :meters { is_same_page(old self, self) }
  claim if command is :new { @draft.places.is_empty() and @repair is none }
  claim identical(@draft.meters, old @draft.meters)

  // Of these commands, only a LINE that finds the poem full holds back a SUBMIT in this way.
  claim @has_left_out == match command {
    :line(text) => old @has_left_out
      or (old @repair is none and old @draft.next_place() >= max_lines and has_text(text))
    :show | :new => false
    :move(_, _) => old @has_left_out and fails
    else => old @has_left_out
  }

  // **Left out.** A poem that lacks a line is held back until it's been shown or thrown away.
  claim if old @has_left_out and not @has_left_out {
    (succeeds and result == @show()) or identical(self, Session(@draft.meters))
  }

  // Of these commands, only NEW ends a revision.
  claim @revises == if command is :new { none } else { old @revises }

  match command {
    :line(text) => @enter(text)
    :fix(first, last, replacement) => @fix(first, last, replacement)
    :retype(text) => @retype(text)
    :drop => @drop_repair()
    :withdraw(line_number) => @withdraw(line_number)
    :move(from, to) => @move_couplet(from, to)
    :show => {
      @has_left_out = false
      @show()
    }
    :meters => @list_meters()
    :new => {
      @clear()
      Reply { status: "OK The page is blank." }
    }
  }
}

pub fn Session.clear(edit self) { self = Session(@draft.meters) }

// Records that a row which may have been a line of the poem isn't on the page.
pub fn Session.leave_out(edit self) { @has_left_out = true }

// The page may still have gaps, where lines were withdrawn.
pub spec fn Session.is_blank(self) -> Bool {
  @repair is none and every held in @draft.places { held is none }
}

pub spec fn Session.has_begun_revising(self, receipt: Int, lines: [Text]) -> Bool {
  @revises == receipt and @repair is none and not @has_left_out and has_just(@draft, lines)
}

spec fn has_just(draft: Draft, lines: [Text]) -> Bool {
  draft.places.size == lines.size and every i in 0..lines.size {
    draft.places[i] is some(line) and is_as_typed(line, lines[i])
  }
}

// Puts a returned poem's lines on the page. They're judged afresh, since the table may have
// changed.
pub fn Session.revise(edit self, receipt: Int, lines: [Text]) -> Reply {
  claim if fails {
    identical(self, old self)
  } else {
    (old self).is_blank() and @has_begun_revising(receipt, lines)
  }

  claim identical(@draft.meters, old @draft.meters)

  if @repair is not none or @draft.places.any(held => held is not none) { fail Refusal.not_blank }

  draft = draft_of(@draft.meters, lines) catch _ { fail Refusal.outdated }
  self = Session { draft, revises: receipt }
  @show()
}

fn draft_of(meters: Frozen<List<Meter>>, lines: [Text]) -> Draft {
  claim if succeeds { has_just(result, lines) and identical(result.meters, meters) }

  var draft = Draft(meters)
  for text in lines {
    draft.add(verse.parse(text))
    _ = tasks.yield_now()  // Under the largest table, a whole poem takes over a second.
  }

  draft
}

// Fails with what to tell the poet, if the poem isn't ready.
pub fn Session.finished(self) -> Ghazal fails Refusal {
  claim if succeeds {
    @repair is none and not @has_left_out and result == ghazal.finish(@draft)
  }

  claim if @repair is none and not @has_left_out and ghazal.finish(@draft) succeeds { succeeds }
  claim if fails refusal {
    refusal is :unfinished(_) | :repeated(_, _) | :in_repair
      or (@has_left_out and refusal is :left_out)
  }

  if @repair is not none { fail :in_repair }
  if @has_left_out { fail :left_out }
  ghazal.finish(@draft) catch e {
    match e {
      ghazal.MissingLine { place } => fail :unfinished(place)
      ghazal.Repeat { later, earlier } => fail :repeated(later, earlier)
    }
  }
}

spec fn is_as_typed(line: Line, text: [u8]) -> Bool {
  written(line.syllables) == text.word_list().join(" ")
}

// These are the rows that a poet would miss.
spec fn with_text(rows: [Text?]) -> [Text?] {
  rows.filter(row => row is not some(text) or has_text(text))
}

// **Pasting.** If a blank page is sent only LINEs and rows that can't be read, and can then be
// submitted, the poem has every one of them that had any text, in order. A row here is a LINE's
// text, or none for text that couldn't be read. Only tests call this: it's here for its claim.
pub fn pasted(meters: Frozen<List<Meter>>, rows: [Text?]) -> Ghazal fails Refusal {
  claim if succeeds {
    spec filed = result.couplets.flat_map(couplet => [couplet.first, couplet.second])
    spec sent = with_text(rows)
    filed.size == sent.size
      and every i in 0..sent.size { sent[i] is some(text) and is_as_typed(filed[i], text) }
  }

  var session = Session(meters)
  for at, row in rows {
    invariant if session.repair is none and not session.has_left_out {
      spec sent = with_text(rows[..at])
      session.draft.places.size == sent.size and every i in 0..sent.size {
        session.draft.places[i] is some(line) and sent[i] is some(text) and is_as_typed(line, text)
      }
    }

    match row {
      some(text) => _ = session.run(:line(text)) catch _ { continue }
      none => session.leave_out()
    }
  }

  session.finished()
}

fn Session.enter(edit self, text: Str) -> Reply {
  if @repair is not none { fail Refusal.in_repair }

  place = @draft.next_place()
  if place >= max_lines and text.words().count() > 0 { @leave_out() }
  line = verse.parse(text) catch slip {
    if slip is :empty or place >= max_lines { fail Refusal.notation(slip) }
    repair = Repair { line: none, diagnosis: ["notation: {slip.message}"] }
    @repair = repair
    return repair.prompt(place)
  }

  @offer(line)
}

fn Session.offer(edit self, line: Line) -> Reply {
  spec outcome = if succeeds { some(result) } else { none }
  claim was_offered(line, old self, self, outcome)
  claim if fails { identical(self, old self) }
  claim identical(@draft.meters, old @draft.meters)

  place = @draft.next_place()
  @draft.add(line) catch rejection {
    :faulty(faults) = rejection else fail Refusal.poem_full
    repair = Repair { line, diagnosis: diagnosis.explain(@draft, line, faults) }
    @repair = repair
    return repair.prompt(place)
  }

  @repair = none
  Reply { details: @learned(), status: "OK line {place + 1}" }
}

fn Repair.prompt(self, place: Size) -> Reply {
  Reply { details: @diagnosis, status: "REPAIR line {place + 1}: FIX it or DROP it." }
}

fn Session.fix(edit self, first: Int, last: Int, replacement: Str) -> Reply {
  repair = @repair else fail Refusal.no_repair
  line = repair.line else fail Refusal.no_syllable
  if not (1 <= first <= last <= line.syllables.size) { fail Refusal.no_syllable }
  fixed = line.spliced(first - 1, last, replacement) catch slip { fail Refusal.notation(slip) }
  @offer_fixed(fixed)
}

fn Session.retype(edit self, text: Str) -> Reply {
  if @repair is none { fail Refusal.no_repair }
  fixed = verse.parse(text) catch slip { fail Refusal.notation(slip) }
  @offer_fixed(fixed)
}

// The poet may not have typed this line whole, so they're shown what it came to.
fn Session.offer_fixed(edit self, line: Line) -> Reply {
  var answer = @offer(line)
  answer.details.insert(0, "now: {line.marked()}")
  answer
}

fn Session.drop_repair(edit self) -> Reply {
  if @repair.take() is none { fail Refusal.no_repair }
  Reply { status: "OK line {@draft.next_place() + 1} is next" }
}

fn Session.withdraw(edit self, line_number: Int) -> Reply {
  if @repair is not none { fail Refusal.in_repair }
  restored = @draft.withdraw(line_number - 1) catch _ { fail Refusal.no_line }
  heading: List<Text> = ["restored: {names(restored)}"]
  Reply { details: heading + @learned(), status: "OK withdrew line {line_number}" }
}

fn Session.move_couplet(edit self, from: Int, to: Int) -> Reply {
  if @repair is not none { fail Refusal.in_repair }
  @draft.move_couplet(from - 1, to - 1) catch refusal {
    :bad_opening(couplet, fault) = refusal else fail Refusal.no_couplet
    fail Refusal.bad_opening(couplet, diagnosis.explain_rhyme(fault))
  }

  @has_left_out = false
  @show()
}

fn names(meters: [Meter]) -> Text {
  if meters.is_empty() { "(none)" } else { meters.map(meter => meter.name).join(" ") }
}

// What the desk knows of the poem's form so far.
fn Session.learned(self) -> List<Text> {
  var details: List<Text> = ["meters: {names(@draft.remaining())}"]
  if @draft.scheme is some(scheme) { details.append(scheme.described()) }
  details
}

fn Session.show(self) -> Reply {
  var details = List<Text>()
  if @revises is some(receipt) { details.push("revises: {receipt}") }
  for place, held in @draft.places {
    details.push("{place + 1}: {if held is some(line) { line.marked() } else { "(gap)" }}")
  }

  place = @draft.next_place()
  ending = if @repair is some(repair) {
    repair.prompt(place)
  } else {
    Reply { status: "OK line {place + 1} is next" }
  }

  Reply { ..ending, details: details + @learned() + ending.details }
}

fn Session.list_meters(self) -> Reply {
  all = @draft.meters.value
  Reply {
    details: all.map(meter => {
      "{if @draft.allows(meter) { "*" } else { "." }} {meter.name.pad_end(20)} {meter.notation}"
    }),
    status: "OK {@draft.remaining().size} of {all.size} remain, marked *",
  }
}
