// A poet's side of the dialogue: what each command does to their draft, and what they're told.
// Nothing here waits.
import ./draft { Draft }
import ./meters { Meter }
import ./protocol { Command }
import ./reply { Refusal, Reply }
import ./verse { Line }

pub type Session { draft: Draft }

pub fn Session.new(meters: Frozen<List<Meter>>) -> Session { Session { draft: Draft(meters) } }

pub fn Session.run(edit self, command: Command) -> Reply {
  match command {
    :line(text) => @offer(verse.parse(text))
    :show => @show()
    :meters => @list_meters()
    :new => {
      self = Session(@draft.meters)
      Reply { status: "OK The page is blank." }
    }
  } catch e {
    match e {
      Refusal(refusal) => refusal.reply()
      verse.Slip(slip) => Reply { status: "ERR notation {slip.message}" }
    }
  }
}

fn Session.offer(edit self, line: Line) -> Reply {
  @draft.add(line) catch rejection {
    match rejection {
      :full => fail Refusal.poem_full
      :off_meter => fail Refusal.off_meter
    }
  }

  Reply { details: @learned(), status: "OK line {@draft.lines.size}" }
}

// What the desk knows of the poem's form so far.
fn Session.learned(self) -> List<Text> { ["meters: {@draft.remaining().join(" ")}"] }

fn Session.show(self) -> Reply {
  var details = List<Text>()
  for place, line in @draft.lines { details.push("{place + 1}: {line.marked()}") }
  Reply {
    details: details + @learned(),
    status: "OK {@draft.lines.size.with_noun("line", "lines")}",
  }
}

fn Session.list_meters(self) -> Reply {
  all = @draft.meters.value
  Reply {
    details: all.map(meter => {
      "{if @draft.allows(meter) { "*" } else { "." }} {meter.name.pad_end(20)} {meter.notation}"
    }),
    status: "OK {@draft.remaining().size} of {all.size} remain, marked *",
  }
}
