import ./samples { editors_meters, ghalib, khafif_form, table_of }

fn Session.say(edit self, request: Str) -> Text {
  parsed = protocol.parse(request) catch row { return row.refusal.on_wire().trim_end() }
  :command(command) = parsed else panic("{request} isn't for a session")
  answer = @run(command).on_wire() catch refusal { refusal.on_wire() }
  answer.trim_end()
}

fn session_after(lines: [Text], meters: Frozen<List<Meter>> = editors_meters()) -> Session {
  var session = Session(meters)
  for line in lines { expect session.say("LINE {line}").contains("\nOK line ") }

  session
}

// Every meter of two syllables, named by its lengths.
fn small_table() -> Frozen<List<Meter>> { table_of("ll = =\nls = -\nsl - =\nss - -") }

test "each line narrows the table" {
  var session = Session(small_table())
  expect session.say("LINE ko~ gul~") == "  meters: ll ls sl ss\nOK line 1"
  expect session.say("LINE se= pul~").starts_with("  meters: ll ls\n")
  expect session.say("LINE ye~ ghar=").starts_with("  meters: ll\n")
  expect session.say("METERS").lines().map(row => row.first_bytes(6))
    == ["  * ll", "  . ls", "  . sl", "  . ss", "OK 1 o"]
}

test "a line has to fit a meter that all the others fit, and not just the last" {
  var session = session_after(["ko= gul~", "se~ pul~"], small_table())
  before = session.say("SHOW")
  expect session.say("LINE ye- ghar=").starts_with("  closest: ll\n")
  expect session.say("FIX ye- ghar").starts_with("ERR notation Every syllable ends with a mark")
  _ = session.say("DROP")
  expect session.say("SHOW") == before
}

test "SHOW numbers the lines, and NEW clears them" {
  var session = session_after(ghalib[..1])
  expect session.say("SHOW") == "  1: {ghalib[0]}\n  meters: khafif\nOK line 2 is next"
  expect session.say("NEW") == "OK The page is blank."
  expect session.say("METERS").ends_with("\nOK 24 of 24 remain, marked *")
}

test "the opening couplet sets the scheme, and only a couplet's second line is held to it" {
  var session = session_after(ghalib[..1])
  expect session.say("LINE {ghalib[1]}") == "{khafif_form}\nOK line 2"
  expect session.say("LINE {ghalib[2]}").ends_with("OK line 3")
  expect session.say("LINE {ghalib[4]}")
    .contains("\n  refrain: the line doesn't end with \"kyaa hai\"\n")
  expect session.say("FIX {ghalib[3].replace("raa=", "ruu=")}")
    .contains("\n  rhyme: \"maajruu\" doesn't rhyme with -aa\n")
  expect session.say("FIX {ghalib[3]}").ends_with("OK line 4")
}

test "the opening lines have to rhyme" {
  var session = session_after(ghalib[..1])
  expect session.say("LINE {ghalib[2]}")
    .contains("\n  rhyme: the opening lines' last words don't rhyme\n")
  expect session.say("FIX {ghalib[1].replace("vaa=", "vii=")}")
    .contains("\n  rhyme: the opening lines need two words that rhyme before \"kyaa hai\"\n")
}

test "a new opening line may change the scheme only if the later couplets keep it" {
  var session = session_after(ghalib[..4])
  place = each(1, 2)
  expect not session.say("WITHDRAW {place}").contains("refrain")

  // These would set the rhymes -avaa and -uaa.
  longer = if place == 1 {
    ghalib[0].replace("hu-aa=", "ha-vaa=")
  } else {
    ghalib[1].replace("da-vaa=", "du-aa=")
  }

  expect session.say("LINE {longer}").contains(" kyaa hai\", which line 4 doesn't keep\n")
  _ = session.say("DROP")
  _ = session.say("WITHDRAW 4")
  expect session.say("LINE {longer}").ends_with("aa\n  refrain: kyaa hai\nOK line {place}")
}

test "a failed line stays under repair until all of its faults are fixed" {
  var session = session_after(ghalib[..3])
  prompt = "\nREPAIR line 4: FIX it or DROP it."
  expect session.say("LINE yaa= i-laa=hii~ ye~ maa=raa= kyuun= hai~").ends_with(prompt)
  expect session.say("FIX 6 maa=j-") == """
      now: yaa= i-laa=hii~ ye~ maa=j-raa= kyuun= hai~
      no.   1     2   3     4     5    6     7   8     9       10
      line  yaa=  i-  laa=  hii~  ye~  maa=  j-  raa=  kyuun=  hai~
      refrain: the line doesn't end with "kyaa hai"{prompt}
    """
  expect session.say("SHOW").ends_with("\"kyaa hai\"{prompt}")
  expect session.say("FIX 9-10 kyaa= hai~").ends_with("\nOK line 4")
  expect session.say("SHOW") == session_after(ghalib[..4]).say("SHOW")
}

test "a FIX with no numbers replaces the whole line, and answers as any FIX does" {
  var session = session_after(ghalib[..1])
  _ = session.say("LINE dil= hai=")
  var by_numbers = copy session
  for text in ["gul= hai~", "'ish=q-", ghalib[1]] {
    answer = session.say("FIX {text}")
    expect answer.starts_with("  now: {text}\n")
    expect answer == by_numbers.say("FIX 1-2 {text}")
  }

  expect session.say("SHOW") == session_after(ghalib[..2]).say("SHOW")
  expect session.say("FIX {each(ghalib[2], "gul")}").starts_with("ERR no_repair ")
}

test "a second space after FIX's numbers begins a new word" {
  var session = session_after(ghalib[..1])
  _ = session.say("LINE da-vaa=kyaa=")
  expect session.say("FIX 3 kyuun= ").starts_with("  now: da-vaa=kyuun=\n")
  expect session.say("FIX 3  kyaa=").starts_with("  now: da-vaa= kyaa=\n")
}

test "a repair also ends if the line is typed again or dropped, or the poem is thrown away" {
  var session = session_after(ghalib[..1])
  _ = session.say("LINE {each("dil=", "dil")}")
  expect session.say("WITHDRAW 1").starts_with("ERR in_repair ")
  expect not session.say(each("FIX {ghalib[1]}", "DROP", "NEW")).starts_with("ERR")
  expect session.say(each("DROP", "FIX 1 gul=")).starts_with("ERR no_repair ")
}

test "during a repair, every LINE is refused and changes nothing" {
  var session = session_after(ghalib[..1])
  _ = session.say("LINE {each("dil=", "dil")}")
  before = session.say("SHOW")
  expect session.say("LINE {each(ghalib[1], "gul=", "gul", "")}")
    == "ERR in_repair A line is under repair. FIX it or DROP it."
  expect session.say("SHOW") == before
}

test "a line with a slip holds the first gap, and has numbers once it's retyped" {
  var session = session_after(ghalib)
  _ = session.say("WITHDRAW 3")
  expect session.say("LINE {"a".repeat(401)}") == """
      notation: A line may have 64 syllables and 400 bytes at most.
    REPAIR line 3: FIX it or DROP it.
    """
  expect session.say("FIX 1 dil=").starts_with("ERR no_syllable ")
  expect session.say("FIX dil=").ends_with("\nREPAIR line 3: FIX it or DROP it.")
  expect session.say("FIX 1 {ghalib[2]}").ends_with("\nOK line 3")
}

test "a FIX that's refused leaves the line under repair as it was" {
  var session = session_after(ghalib[..1])
  _ = session.say("LINE dil= hai=")
  before = session.say("SHOW")
  for range in ["0", "3", "2-1", "1-3", "{Int.max_value()}"] {
    expect session.say("FIX {range} gul=").starts_with("ERR no_syllable ")
  }

  for request in ["FIX", "FIX 1gul=", "FIX 1- gul="] {
    expect session.say(request).starts_with("ERR usage ")
  }

  for request in ["FIX 1 gul", "FIX 1-2", "FIX 1 {"a=".repeat(64)}", "FIX gul", "FIX -1 gul="] {
    expect session.say(request).starts_with("ERR notation ")
  }

  expect session.say("SHOW") == before
}

test "whatever is sent as a FIX, the reply is well formed and only a line that passes gets in" (
  first: u8,
  count: u8,
  replacement: Text,
) {
  var session = session_after(ghalib[..1])
  _ = session.say("LINE aa=khi-r is= dar= kii~ da-vaa= kyaa= hai~")
  from = first % 11
  rows = session.say("FIX {from}-{from + count % 3} {replacement}{each("", "dar=d-")}").lines()
  status = rows[rows.size - 1]
  expect rows.count(row => not row.starts_with("  ")) == 1
  expect session.draft.places.size == if status == "OK line 2" { 2 } else { 1 }
  expect (session.repair is none) == (status == "OK line 2")
}

test "a poem has fifty couplets at most" {
  var session = session_after(List.filled_by(100, i => ghalib[i % 2]))
  expect session.say("LINE {ghalib[0]}").starts_with("ERR poem_full ")
  expect session.say("LINE dil=").starts_with("ERR poem_full ")
  expect session.say("LINE dil").starts_with("ERR notation ")
  expect session.say("DROP").starts_with("ERR no_repair ")
  _ = session.say("WITHDRAW 99")
  expect session.say("LINE {ghalib[0]}").ends_with("OK line 99")
}

// Returns the rows of a repair that name the closest meter, the departures and the notes.
fn findings(answer: Str) -> List<Str> {
  answer.lines()
    .map(row => row.trim())
    .filter(row => row.cut(':').0 is "closest" | "meter" | "note")
}

test "a flexible word at the end of a line isn't the uncounted syllable, but a short one is" {
  var session = session_after([
    "fa-qii=raa=na- aa=e~ sa-daa= kar= cha-le~",
    "mi-yaan= khush= ra-ho~ ham= du-'aa= kar= cha-le~",
  ])
  repair = session.say("LINE jo~ tujh= bin= na- jii=ne~ ko~ kah=te~ the~ ham= bhii~")
  expect repair.ends_with("\nREPAIR line 3: FIX it or DROP it.")
  expect findings(repair) == [
    "closest: mutaqarib-mahzuf",
    "meter: syllable 12, \"bhii\", is extra",
    "note: it fits mutaqarib-salim, which lines 1, 2 ruled out",
  ]

  fixed = session.say("FIX 11-12 mii=r-")
  expect fixed.contains("\n  meters: mutaqarib-mahzuf\n") and fixed.ends_with("\nOK line 3")
}

test "a line that ends with a flexible word rules out the shorter meter, until it's withdrawn" {
  var session = Session(editors_meters())
  expect session.say("LINE si-taa=ron~ se~ aa=ge~ ja-haan= au=r- bhii~ hain~")
    == "  meters: mutaqarib-salim\nOK line 1"
  expect session.say("WITHDRAW 1").lines()[0].contains(" mutaqarib-mahzuf ")
}

test "a flexible word in the middle of a line isn't the uncounted syllable" {
  var session = session_after(["saa=re~ ja-haan= se~ ach=chhaa~ hin=do=s-taan= ha-maa=raa~"])
  text = "ham= bul=bu-len= hain~ is= kii~ bhii~ ye~ gul=si-taan= ha-maa=raa~"
  expect findings(session.say("LINE {text}"))
    == ["closest: muzari-akhrab", "meter: syllable 10, \"gul\", is extra"]
  expect session.say("DROP") == "OK line 2 is next"
  expect session.say("LINE {text.replace(" bhii~", "")}").ends_with("\nOK line 2")
}

test "a repair doesn't blame a syllable's length for a word too many" {
  var session = session_after(ghalib[..1])
  expect findings(session.say("LINE aa=khi-r is= dar=d- kii= ko- da-vaa= kyaa= hai~"))
    == ["closest: khafif", "meter: syllable 8, \"da\", is extra"]
}
