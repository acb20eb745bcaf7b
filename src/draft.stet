// A poem in the making, and the rules that each line has to keep. Other modules can't write its
// fields, so a line only gets in through `add`.
import ./meters { Meter }
import ./verse { Line, scans }

pub const max_lines = 100

pub type Draft {
  pub readonly meters: Frozen<List<Meter>>,  // the editor's whole table
  pub readonly lines: List<Line> = [],
}
  // Some meter fits every line.
  claim any meter in @meters.value { scans_all(@lines, meter) }

spec fn scans_all(lines: [Line], meter: Meter) -> Bool {
  every line in lines { scans(line, meter) }
}

pub fn Draft.new(take meters: Frozen<List<Meter>>) -> Draft {
  require not meters.value.is_empty()

  Draft { meters }
}

// Returns whether no line has ruled this meter out.
pub fn Draft.allows(self, meter: Meter) -> Bool {
  claim result == scans_all(@lines, meter)

  @lines.all(line => line.fits(meter))
}

pub fn Draft.remaining(self) -> List<Text> {
  @meters.value.filter(meter => @allows(meter)).map(meter => meter.name)
}

pub type Rejection = full | off_meter

pub fn Draft.add(edit self, take line: Line) {
  if @lines.size >= max_lines { fail Rejection.full }
  if not @meters.value.any(meter => line.fits(meter) and @allows(meter)) {
    fail Rejection.off_meter
  }

  @lines.push(line)
}
