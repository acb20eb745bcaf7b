// A poem in the making, and the rules that each line has to keep. Other modules can't write its
// fields, so a line only gets in through `add`.
//
// A line's place counts from 0. A withdrawn line leaves a gap, so that no other line changes its
// place in its couplet.
import ./meters { Meter }
import ./verse { Line, scans }

pub const max_lines = 100

pub type Draft {
  pub readonly meters: Frozen<List<Meter>>,  // the editor's whole table
  pub readonly places: List<Line?> = [],
}
  // Some meter fits every line.
  claim any meter in @meters.value { is_open(@places, meter) }

spec fn rules_out(held: Line?, meter: Meter) -> Bool {
  held is some(line) and not scans(line, meter)
}

spec fn is_open(places: [Line?], meter: Meter) -> Bool {
  every held in places { not rules_out(held, meter) }
}

pub fn Draft.new(take meters: Frozen<List<Meter>>) -> Draft {
  require not meters.value.is_empty()

  Draft { meters }
}

pub fn Draft.line_at(self, place: Int) -> read Line? { try @places.get(place) }

// Returns whether no line has ruled this meter out.
pub fn Draft.allows(self, meter: Meter) -> Bool {
  claim result == is_open(@places, meter)

  @places.all(held => held is not some(line) or line.fits(meter))
}

pub fn Draft.remaining(self) -> List<Meter> {
  claim every meter: Meter {
    result.has(meter) == (@meters.value.has(meter) and is_open(@places, meter))
  }

  @meters.value.filter(meter => @allows(meter))
}

// A new line fills the first gap, or else goes at the end.
pub fn Draft.next_place(self) -> Size { @places.find_where(held => held is none) else @places.size }

pub type Rejection = full | off_meter

pub fn Draft.add(edit self, take line: Line) {
  place = @next_place()
  if place >= max_lines { fail Rejection.full }
  if not @meters.value.any(meter => line.fits(meter) and @allows(meter)) {
    fail Rejection.off_meter
  }

  if place == @places.size { @places.push(line) } else { @places[place] = line }
}

pub data NoSuchLine {}

// Returns the meters that this restores.
pub fn Draft.withdraw(edit self, place: Int) -> List<Meter> {
  claim succeeds == (0 <= place < old @places.size and (old @places)[place] is not none)
  claim if fails { identical(self, old self) }

  // Only that line goes.
  claim identical(@meters, old @meters) and @places.size == old @places.size
  claim if succeeds {
    every i in 0..@places.size {
      @places[i] == if i == place { none } else { (old @places)[i] }
    }
  }

  // **Withdrawal.** The meters that come back are exactly those that this line alone ruled out.
  claim if succeeds {
    every meter: Meter {
      result.has(meter)
        == (@meters.value.has(meter)
          and every i in 0..@places.size { rules_out((old @places)[i], meter) == (i == place) })
    }
  }

  claim if succeeds {
    every meter in @meters.value {
      is_open(@places, meter) == (is_open(old @places, meter) or result.has(meter))
    }
  }

  if @line_at(place) is none { fail NoSuchLine {} }
  line = @places[place].take() else never
  @meters.value.filter(meter => @allows(meter) and not line.fits(meter))
}
