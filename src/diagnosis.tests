import ./meters { Meter }
import ./samples { draft_of, editors_meters, ghalib, table_of }

fn diagnose(earlier: [Text], text: Str, meters: Frozen<List<Meter>> = editors_meters()) -> Text {
  var poem = draft_of(earlier, meters)
  line = verse.parse(text)
  poem.add(line) catch :faulty(faults) { return explain(poem, line, faults).join("\n") }
  panic("the line was taken")
}

test "a line is set beside the closest pattern, and each departure is named" {
  expect diagnose(ghalib[..1], "aa=khi=r is= dar= kii= da-vaa= kyaa= hai~") == """
    closest: khafif
    no.      1    2     3      4        5     6    7     8      9
    line     aa=  khi=  r is=  dar=     kii=  da-  vaa=  kyaa=  hai~
    pattern  =    -     =      =     -  =     -    =     =      =
    departs       ^                  ^
    meter: syllable 2, "khi", should be short
    meter: a short syllable is missing after syllable 4
    """
}

test "a syllable may be extra, or missing at the start" {
  meters = table_of("only - = = =")
  expect diagnose([], "a= b= c=", meters)
    .ends_with("\nmeter: a short syllable is missing at the start")
  expect diagnose([], "a- b= c- d= e=", meters).ends_with("^\nmeter: syllable 3, \"c\", is extra")
}

test "the closest pattern is one that remains, and a meter that was ruled out is only noted" {
  meters = table_of("gone - - -\nkept = = =")
  text = diagnose(["a= b= gul=", "a~ b~ pul~", "a= b= c="], "a- b- kul-", meters)
  expect text.starts_with("closest: kept\n")
  expect text.ends_with("\nnote: it fits gone, which lines 1, 3 ruled out")
}

test "a line that breaks both the meter and the refrain is told of both" {
  text = diagnose(ghalib[..3], "yaa= i-laa=hii~ ye~ maa=j-raa= kyaa=")
  expect text.contains("\nmeter: a long syllable is missing after syllable 9\n")
  expect text.ends_with("\nrefrain: the line doesn't end with \"kyaa hai\"")
}
