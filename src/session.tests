import ./meter_table
import ./samples { editors_meters, ghalib }

fn Session.say(edit self, request: Str) -> Text {
  parsed = protocol.parse(request) catch refusal { return refusal.reply().on_wire().trim_end() }
  :command(command) = parsed else panic("{request} isn't for a session")
  @run(command).on_wire().trim_end()
}

fn session_after(lines: [Text], meters: Frozen<List<Meter>> = editors_meters()) -> Session {
  var session = Session(meters)
  for line in lines { expect session.say("LINE {line}").contains("\nOK line ") }

  session
}

// Every meter of two syllables, named by its lengths.
fn small_table() -> Frozen<List<Meter>> {
  Frozen.of(meter_table.parse("ll = =\nls = -\nsl - =\nss - -"))
}

test "each line narrows the table" {
  var session = Session(small_table())
  expect session.say("LINE ko~ gul~") == "  meters: ll ls sl ss\nOK line 1"
  expect session.say("LINE se= pul~").starts_with("  meters: ll ls\n")
  expect session.say("LINE ye~ ghar=").starts_with("  meters: ll\n")
  expect session.say("METERS").lines().map(row => row.first_bytes(6))
    == ["  * ll", "  . ls", "  . sl", "  . ss", "OK 1 o"]
}

test "a line has to fit a meter that all the others fit, and not just the last" {
  var session = session_after(["ko= gul~", "se~ pul~"], small_table())
  before = session.say("SHOW")
  expect session.say("LINE ye- ghar=").starts_with("ERR off_meter ")
  expect session.say("LINE ye- ghar").starts_with("ERR notation Every syllable ends with a mark")
  expect session.say("SHOW") == before
}

test "SHOW numbers the lines, and NEW clears them" {
  var session = session_after(ghalib[..1])
  expect session.say("SHOW") == "  1: {ghalib[0]}\n  meters: khafif\nOK 1 line"
  expect session.say("NEW") == "OK The page is blank."
  expect session.say("METERS").ends_with("\nOK 24 of 24 remain, marked *")
}

test "a poem has fifty couplets at most" {
  var session = session_after(List.filled_by(100, i => ghalib[i % 2]))
  expect session.say("LINE {ghalib[0]}").starts_with("ERR poem_full ")
}
