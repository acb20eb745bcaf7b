// Explains to a poet why a line failed.
import ./draft { Faults, RhymeFault }
import ./rhyme { Scheme }

pub fn explain(faults: Faults) -> List<Text> {
  var details = List<Text>()
  if faults.is_off_meter {
    details.push("meter: the line fits none of the remaining meters")
  }

  if faults.rhyme is some(fault) { details.push(explain_rhyme(fault)) }
  details
}

fn explain_rhyme(fault: RhymeFault) -> Text {
  match fault {
    :unrhymed_opening([]) => "rhyme: the opening lines' last words don't rhyme"
    :unrhymed_opening(refrain) =>
      "rhyme: the opening lines need two words that rhyme before \"{refrain.join(" ")}\""
    :breaks(scheme, :refrain) => "refrain: the line doesn't end with \"{scheme.refrain.join(" ")}\""
    :breaks(scheme, :nothing_to_rhyme) =>
      "rhyme: the refrain needs a word before it that rhymes with -{scheme.rhyme}"
    :breaks(scheme, :rhyme(word)) => "rhyme: \"{word}\" doesn't rhyme with -{scheme.rhyme}"
    :strands(scheme, place) =>
      "rhyme: this opening would set \"{ending(scheme)}\", which line {place + 1} doesn't keep"
  }
}

fn ending(scheme: Scheme) -> Text { "-{scheme.rhyme} {scheme.refrain.join(" ")}".trim_end() }
