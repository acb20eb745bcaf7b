// LINE, FIX and DROP, which add a line to the draft or see it through its repair.
part of session

// What comes of offering a line. It's only refused if there's no room. It goes in the first gap, or
// else under repair, and the reply says which. One that keeps the poem's form is taken.
spec fn was_offered(line: Line, before: Session, after: Session, outcome: Reply?) -> Bool {
  spec place = before.draft.next_place()
  reply = outcome else return place >= max_lines
  spec filled = with_line(before.draft.places, place, line)
  place < max_lines
    and if reply.status.starts_with("OK ") {
      reply.status == "OK line {place + 1}"
        and after.draft.places == filled
        and after.repair is none
    } else {
      identical(after.draft, before.draft)
        and after.repair is some(repair)
        and repair.line == line
        and reply.details.last_items(repair.diagnosis.size) == repair.diagnosis
        and every scheme: Scheme { not has_form(filled, before.draft.meters.value, scheme) }
    }
}

fn Session.offer(edit self, line: Line) -> Reply {
  spec outcome = if succeeds { some(result) } else { none }
  claim was_offered(line, old self, self, outcome)
  claim if fails { identical(self, old self) }
  claim identical(@draft.meters, old @draft.meters)

  place = @draft.next_place()
  @draft.add(line) catch rejection {
    :faulty(faults) = rejection else fail Refusal.poem_full
    repair = Repair { line, diagnosis: diagnosis.explain(@draft, line, faults) }
    @repair = repair
    return repair.prompt(place)
  }

  @repair = none
  Reply { details: @learned(), status: "OK line {place + 1}" }
}

fn Session.enter(edit self, text: Str) -> Reply {
  if @repair is not none { fail Refusal.in_repair }

  place = @draft.next_place()
  if place >= max_lines and text.words().count() > 0 { @leave_out() }
  line = verse.parse(text) catch slip {
    if slip is :empty or place >= max_lines { fail Refusal.notation(slip) }
    repair = Repair { line: none, diagnosis: ["notation: {slip.message}"] }
    @repair = repair
    return repair.prompt(place)
  }

  @offer(line)
}

fn Session.fix(edit self, first: Int, last: Int, replacement: Str) -> Reply {
  repair = @repair else fail Refusal.no_repair
  line = repair.line else fail Refusal.no_syllable
  if not (1 <= first <= last <= line.syllables.size) { fail Refusal.no_syllable }
  fixed = line.spliced(first - 1, last, replacement) catch slip { fail Refusal.notation(slip) }
  @offer_fixed(fixed)
}

fn Session.retype(edit self, text: Str) -> Reply {
  if @repair is none { fail Refusal.no_repair }
  fixed = verse.parse(text) catch slip { fail Refusal.notation(slip) }
  @offer_fixed(fixed)
}

// The poet may not have typed this line whole, so they're shown what it came to.
fn Session.offer_fixed(edit self, line: Line) -> Reply {
  var answer = @offer(line)
  answer.details.insert(0, "now: {line.marked()}")
  answer
}

fn Session.drop_repair(edit self) -> Reply {
  if @repair.take() is none { fail Refusal.no_repair }
  Reply { status: "OK line {@draft.next_place() + 1} is next" }
}
