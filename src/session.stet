// A poet's side of the dialogue: what each command does to their draft, and what they're told.
// Nothing here waits.
import ./diagnosis
import ./draft { Draft }
import ./ghazal { Ghazal }
import ./meters { Meter }
import ./protocol { Command }
import ./reply { Refusal, Reply }
import ./verse { Line }

pub type Session {
  draft: Draft,
  repair: Repair? = none,  // The draft doesn't change while there's one.
}

// A line that failed. It's no part of the poem until it passes.
type Repair { line: Line, diagnosis: List<Text> }

pub fn Session.new(meters: Frozen<List<Meter>>) -> Session { Session { draft: Draft(meters) } }

pub fn Session.run(edit self, command: Command) -> Reply {
  match command {
    :line(text) => @offer(verse.parse(text))
    :fix(first, last, replacement) => @fix(first, last, replacement)
    :drop => @drop_repair()
    :withdraw(line_number) => @withdraw(line_number)
    :show => @show()
    :meters => @list_meters()
    :new => {
      @clear()
      Reply { status: "OK The page is blank." }
    }
  } catch e {
    match e {
      Refusal(refusal) => refusal.reply()
      verse.Slip(slip) => Reply { status: "ERR notation {slip.message}" }
    }
  }
}

pub fn Session.clear(edit self) { self = Session(@draft.meters) }

// Fails with what to tell the poet, if the poem isn't ready.
pub fn Session.finished(self) -> Ghazal fails Reply {
  if @repair is not none { fail Refusal.in_repair.reply() }
  ghazal.finish(@draft) catch missing {
    fail Reply { status: "ERR unfinished Line {missing.place + 1} is missing." }
  }
}

fn Session.offer(edit self, line: Line) -> Reply {
  place = @draft.next_place()
  @draft.add(line) catch rejection {
    :faulty(faults) = rejection else fail Refusal.poem_full
    repair = Repair { line, diagnosis: diagnosis.explain(@draft, line, faults) }
    @repair = repair
    return repair.prompt(place)
  }

  @repair = none
  Reply { details: @learned(), status: "OK line {place + 1}" }
}

fn Repair.prompt(self, place: Size) -> Reply {
  Reply {
    details: @diagnosis,
    status: "REPAIR line {place + 1}: FIX it, type the LINE again or DROP it.",
  }
}

fn Session.fix(edit self, first: Int, last: Int, replacement: Str) -> Reply {
  repair = @repair else fail Refusal.no_repair
  if not (1 <= first <= last <= repair.line.syllables.size) { fail Refusal.no_syllable }

  // The poet never typed this line whole, so they're shown what it came to.
  line = repair.line.spliced(first - 1, last, replacement)
  var answer = @offer(line)
  answer.details.insert(0, "now: {line.marked()}")
  answer
}

fn Session.drop_repair(edit self) -> Reply {
  if @repair.take() is none { fail Refusal.no_repair }
  Reply { status: "OK line {@draft.next_place() + 1} is next" }
}

fn Session.withdraw(edit self, line_number: Int) -> Reply {
  if @repair is not none { fail Refusal.in_repair }
  restored = @draft.withdraw(line_number - 1) catch _ { fail Refusal.no_line }
  heading: List<Text> = ["restored: {names(restored)}"]
  Reply { details: heading + @learned(), status: "OK withdrew line {line_number}" }
}

fn names(meters: [Meter]) -> Text {
  if meters.is_empty() { "(none)" } else { meters.map(meter => meter.name).join(" ") }
}

// What the desk knows of the poem's form so far.
fn Session.learned(self) -> List<Text> {
  var details: List<Text> = ["meters: {names(@draft.remaining())}"]
  if @draft.scheme is some(scheme) { details.append(scheme.described()) }
  details
}

fn Session.show(self) -> Reply {
  var details = List<Text>()
  for place, held in @draft.places {
    details.push("{place + 1}: {if held is some(line) { line.marked() } else { "(gap)" }}")
  }

  place = @draft.next_place()
  ending = if @repair is some(repair) {
    repair.prompt(place)
  } else {
    Reply { status: "OK line {place + 1} is next" }
  }

  Reply { ..ending, details: details + @learned() + ending.details }
}

fn Session.list_meters(self) -> Reply {
  all = @draft.meters.value
  Reply {
    details: all.map(meter => {
      "{if @draft.allows(meter) { "*" } else { "." }} {meter.name.pad_end(20)} {meter.notation}"
    }),
    status: "OK {@draft.remaining().size} of {all.size} remain, marked *",
  }
}
