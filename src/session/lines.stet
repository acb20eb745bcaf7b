// LINE, FIX and DROP, which add a line to the draft or see it through its repair.
part of session

// What comes of offering a line. It's only refused if there's no room. It goes in the first gap, or
// else under repair, and the reply says which. One that keeps the poem's form is taken.
spec fn was_offered(line: Line, before: Session, after: Session, outcome: Outcome) -> Bool {
  spec place = before.draft.next_place()
  :replied(reply) = outcome else return place >= max_lines
  spec filled = with_line(before.draft.places, place, line)
  place < max_lines
    and if reply.status.starts_with("OK ") {
      reply.status == "OK line {place + 1}"
        and after.draft.places == filled
        and after.repair is none
    } else {
      identical(after.draft, before.draft)
        and after.repair is some(repair)
        and repair.line == line
        and reply.details.last_items(repair.diagnosis.size) == repair.diagnosis
        and every scheme: Scheme { not has_form(filled, before.draft.meters.value, scheme) }
    }
}

fn Session.offer(edit self, line: Line) -> Reply {
  claim if succeeds { was_offered(line, old self, self, :replied(result)) }
  claim if fails {
    old @draft.next_place() >= max_lines and identical(self, old self)
  }

  claim identical(@draft.meters, old @draft.meters)

  place = @draft.next_place()
  @draft.add(line) catch rejection {
    :faulty(faults) = rejection else fail Refusal.poem_full
    repair = Repair { line, diagnosis: diagnosis.explain(@draft, line, faults) }
    @repair = repair
    return repair.prompt(place)
  }

  @repair = none
  Reply { details: @learned(), status: "OK line {place + 1}" }
}

// LINE offers the line that was typed, unless another is under repair. One with a slip goes under
// repair, if it has any text and there's room for it.
spec fn obeys_line(text: Text, before: Session, after: Session, outcome: Outcome) -> Bool {
  if before.repair is not none {
    outcome is :refused(:in_repair)
  } else if verse.parse(text) returns line {
    was_offered(line, before, after, outcome)
  } else if has_text(text) and before.draft.next_place() < max_lines {
    outcome is :replied(reply)
      and reply.status.starts_with("REPAIR ")
      and identical(after.draft, before.draft)
      and after.repair is some(repair)
      and repair.line is none
  } else {
    outcome is :refused(_)
  }
}

fn Session.enter(edit self, text: Str) -> Reply {
  if @repair is not none { fail Refusal.in_repair }

  place = @draft.next_place()
  if place >= max_lines and text.words().count() > 0 { @leave_out() }
  line = verse.parse(text) catch slip {
    if slip is :empty or place >= max_lines { fail Refusal.notation(slip) }
    repair = Repair { line: none, diagnosis: ["notation: {slip.message}"] }
    @repair = repair
    return repair.prompt(place)
  }

  @offer(line)
}

// FIX offers the line that it makes.
spec fn obeys_fix(
  first: Int,
  last: Int,
  replacement: Text,
  before: Session,
  after: Session,
  outcome: Outcome,
) -> Bool {
  if before.repair is some(repair)
      and repair.line is some(faulty)
      and 1 <= first <= last <= faulty.syllables.size
      and faulty.spliced(first - 1, last, replacement) returns line {
    was_offered(line, before, after, outcome)
  } else {
    outcome is :refused(_)
  }
}

fn Session.fix(edit self, first: Int, last: Int, replacement: Str) -> Reply {
  repair = @repair else fail Refusal.no_repair
  line = repair.line else fail Refusal.no_syllable
  if not (1 <= first <= last <= line.syllables.size) { fail Refusal.no_syllable }
  fixed = line.spliced(first - 1, last, replacement) catch slip { fail Refusal.notation(slip) }
  @offer_fixed(fixed)
}

// A FIX with no numbers offers the line that was typed, if there's one to replace.
spec fn obeys_retype(text: Text, before: Session, after: Session, outcome: Outcome) -> Bool {
  if before.repair is not none and verse.parse(text) returns line {
    was_offered(line, before, after, outcome)
  } else {
    outcome is :refused(_)
  }
}

fn Session.retype(edit self, text: Str) -> Reply {
  if @repair is none { fail Refusal.no_repair }
  fixed = verse.parse(text) catch slip { fail Refusal.notation(slip) }
  @offer_fixed(fixed)
}

// The poet may not have typed this line whole, so they're shown what it came to.
fn Session.offer_fixed(edit self, line: Line) -> Reply {
  var answer = @offer(line)
  answer.details.insert(0, "now: {line.marked()}")
  answer
}

fn Session.drop_repair(edit self) -> Reply {
  if @repair.take() is none { fail Refusal.no_repair }
  Reply { status: "OK line {@draft.next_place() + 1} is next" }
}
