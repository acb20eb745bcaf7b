// The tables, lines and drafts that the tests share.
import ./draft { Draft }
import ./meter_table
import ./meters { Meter }
import ./verse

pub const editors_table: [u8] = embed "../meters.txt"

pub fn table_of(text: Str) -> Frozen<List<Meter>> { Frozen.of(meter_table.parse(text)) }

pub fn editors_meters() -> Frozen<List<Meter>> { table_of(editors_table.utf8_lossy()) }

// Fails unless every line is taken.
pub fn draft_of(lines: [Text], meters: Frozen<List<Meter>> = editors_meters()) -> Draft {
  var draft = Draft(meters)
  for line in lines { draft.add(verse.parse(line)) }
  draft
}

// Three couplets by Ghalib, in the meter khafif, with the rhyme "aa" and the refrain "kyaa hai".
// The saved folders in scenes/ hold the first two, so their marks can't change.
pub const ghalib: List<Text> = [
  "di-le~ naa=daan= tu-jhe~ hu-aa= kyaa= hai~",
  "aa=khi-r is= dar=d- kii= da-vaa= kyaa= hai~",
  "ham= hain~ mush=taa=q- au=r- vo~ be=zaa=r-",
  "yaa= i-laa=hii~ ye~ maa=j-raa= kyaa= hai~",
  "main~ bhii~ munh= men~ za-baa=n- rakh=taa~ huun~",
  "kaa=sh- puu=chho~ ki- mud=da-'aa= kyaa= hai~",
]

// The same, with one more for the tests of MOVE.
pub const four_couplets: List<Text> = ghalib + [
  "ham= ne~ maa=naa= ki- kuchh= na-hiin= Ghaa=lib=",
  "muf=t- haa=th aa=e~ to~ bu-raa= kyaa= hai~",
]

// Returns the lines of `four_couplets` that have these numbers, counting from 1. A 0 is a gap.
pub fn in_order(numbers: [Int]) -> List<Text> {
  numbers.map(n => if n == 0 { "(gap)" } else { four_couplets[n - 1] })
}

// Fifty copies of the opening. SUBMIT refuses a repeat, so each has one more n in "naadaan" than
// the last, which changes that word but not the meter or the rhyme.
pub const full_page: List<Text> =
  List.filled_by(100, place => ghalib[place % 2].replace("daan", "daan{"n".repeat(place / 2)}"))

// What the desk says of the form of those lines.
pub const khafif_form = "  meters: khafif\n  rhyme: -aa\n  refrain: kyaa hai"

// Returns the lines as SHOW, READ and STATUS print them.
pub fn numbered(lines: [Text]) -> Text {
  List.filled_by(lines.size, i => "  {i + 1}: {lines[i]}").join("\n")
}
