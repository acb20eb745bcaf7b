// What the poet is shown of their page.
part of session

fn Session.show(self) -> Reply {
  var details = List<Text>()
  if @revises is some(receipt) { details.push("revises: {receipt}") }
  for place, held in @draft.places {
    details.push("{place + 1}: {if held is some(line) { line.marked() } else { "(gap)" }}")
  }

  place = @draft.next_place()
  ending = if @repair is some(repair) {
    repair.prompt(place)
  } else {
    Reply { status: "OK line {place + 1} is next" }
  }

  Reply { ..ending, details: details + @learned() + ending.details }
}

fn Session.list_meters(self) -> Reply {
  all = @draft.meters.value
  Reply {
    details: all.map(meter => {
      "{if @draft.allows(meter) { "*" } else { "." }} {meter.name.pad_end(20)} {meter.notation}"
    }),
    status: "OK {@draft.remaining().size} of {all.size} remain, marked *",
  }
}

// What the desk knows of the poem's form so far.
fn Session.learned(self) -> List<Text> {
  var details: List<Text> = ["meters: {names(@draft.remaining())}"]
  if @draft.scheme is some(scheme) { details.append(scheme.described()) }
  details
}

fn Repair.prompt(self, place: Size) -> Reply {
  Reply { details: @diagnosis, status: "REPAIR line {place + 1}: FIX it or DROP it." }
}

fn names(meters: [Meter]) -> Text {
  if meters.is_empty() { "(none)" } else { meters.map(meter => meter.name).join(" ") }
}
