// A poem in the making, and the rules that each line has to keep. Other modules can't write its
// fields, so a line only gets in through `add`.
//
// A line's place counts from 0, and so does a couplet's. A withdrawn line leaves a gap, so that no
// other line changes its place in its couplet.
import ./meters { Meter }
import ./rhyme { Scheme, is_set_by, keeps }
import ./verse { Line, scans }

pub const max_lines = 100

pub type Draft {
  pub readonly meters: Frozen<List<Meter>>,  // the editor's whole table
  pub readonly places: List<Line?> = [],
  pub readonly scheme: Scheme? = none,
}
  // Some meter fits every line.
  claim any meter in @meters.value { is_open(@places, meter) }

  // The scheme is known just when the opening couplet is whole, and it's the one that that sets.
  claim if @places is [some(first), some(second), ..] {
    @scheme is some(scheme) and is_set_by(scheme, first, second)
  } else {
    @scheme is none
  }

  // Both opening lines and the second line of each later couplet keep it.
  claim if @scheme is some(scheme) { all_keep(@places, scheme) }

pub spec fn is_filled(places: [Line?], place: Int) -> Bool {
  0 <= place < places.size and places[place] is not none
}

// The places, with the line in this one, which may be just past their end.
pub spec fn with_line(places: [Line?], place: Int, line: Line) -> [Line?] {
  require 0 <= place <= places.size

  places[..place] + [some(line)] + places[min(place + 1, places.size)..]
}

spec fn rules_out(held: Line?, meter: Meter) -> Bool {
  held is some(line) and not scans(line, meter)
}

pub spec fn is_open(places: [Line?], meter: Meter) -> Bool {
  every held in places { not rules_out(held, meter) }
}

spec fn all_keep(places: [Line?], scheme: Scheme) -> Bool {
  every i in 0..places.size {
    if (i == 0 or i % 2 == 1) and places[i] is some(line) { keeps(line, scheme) }
  }
}

// The lines share one of the meters, and keep this scheme if their opening couplet is whole.
pub spec fn has_form(places: [Line?], meters: [Meter], scheme: Scheme) -> Bool {
  (any meter in meters { is_open(places, meter) })
    and if places is [some(first), some(second), ..] {
      is_set_by(scheme, first, second) and all_keep(places, scheme)
    }
}

// The line fits none of the meters that remain.
pub spec fn fits_none(draft: Draft, line: Line) -> Bool {
  every meter in draft.meters.value { not (is_open(draft.places, meter) and scans(line, meter)) }
}

pub fn Draft.new(take meters: Frozen<List<Meter>>) -> Draft {
  require not meters.value.is_empty()

  Draft { meters }
}

pub fn Draft.line_at(self, place: Int) -> read Line? { try @places.get(place) }

// Returns whether no line has ruled this meter out.
pub fn Draft.allows(self, meter: Meter) -> Bool {
  claim result == is_open(@places, meter)

  @places.all(held => held is not some(line) or line.fits(meter))
}

pub fn Draft.remaining(self) -> List<Meter> {
  claim every meter: Meter {
    result.has(meter) == (@meters.value.has(meter) and is_open(@places, meter))
  }

  @meters.value.filter(meter => @allows(meter))
}

// A new line fills the first gap, or else goes at the end.
pub fn Draft.next_place(self) -> Size {
  claim result <= @places.size and not is_filled(@places, result)
  claim every earlier in 0..result { is_filled(@places, earlier) }

  @places.find_where(held => held is none) else @places.size
}

pub type RhymeFault =
  | unrhymed_opening(refrain: List<Text>)     // The words before this refrain don't rhyme.
  | breaks(scheme: Scheme, how: rhyme.Break)  // The line doesn't keep the poem's scheme.
  | strands(scheme: Scheme, place: Size)      // It would set a scheme that a later line breaks.

// All that's wrong with a line.
pub data Faults { is_off_meter: Bool, rhyme: RhymeFault? }

pub type Rejection = full | faulty(Faults)

pub fn Draft.add(edit self, line: Line) {
  spec place = old @next_place()
  spec filled = with_line(old @places, place, line)

  // A line is taken exactly when there's room, and the poem keeps its meter and scheme with it.
  claim succeeds
    == (place < max_lines
      and (any meter in @meters.value { is_open(filled, meter) })
      and if filled is [some(first), some(second), ..] {
        rhyme.learn(first, second) is some(scheme) and all_keep(filled, scheme)
      })

  // A line that keeps the poem's form is never refused. This doesn't rest on what `learn` finds.
  claim every scheme: Scheme {
    if place < max_lines and has_form(filled, @meters.value, scheme) { succeeds }
  }

  claim if succeeds { @places == filled } else { identical(self, old self) }
  claim identical(@meters, old @meters)

  claim if fails :faulty(faults) { faults.is_off_meter == fits_none(old self, line) }

  // No line is ever replaced or moved.
  claim every i, held in old @places {
    if held is not none { @places.get(i) == some(held) }
  }

  next = @next_place()
  if next >= max_lines { fail Rejection.full }

  is_off_meter = not @meters.value.any(meter => line.fits(meter) and @allows(meter))
  scheme = @scheme_with(next, line) catch fault {
    fail Rejection.faulty(Faults { is_off_meter, rhyme: fault })
  }

  if is_off_meter { fail Rejection.faulty(Faults { is_off_meter, rhyme: none }) }

  if next == @places.size { @places.push(line) } else { @places[next] = line }
  @scheme = scheme
}

// Returns the scheme that the poem would have, with this line in the first free place, or none if
// its opening would still have a gap.
fn Draft.scheme_with(self, place: Size, line: Line) -> Scheme? {
  if place < 2 {
    // One opening line sets no scheme, and has nothing to break. It's judged with its partner.
    partner = try @line_at(1 - place)
    return if place == 0 { @open_with(line, partner) } else { @open_with(partner, line) }
  }

  scheme = @scheme else panic("the opening couplet's gaps are filled first")
  if place % 2 == 1 and scheme.break_in(line) is some(how) { fail RhymeFault.breaks(scheme, how) }
  scheme
}

// Returns the scheme that these lines set, if the couplets that are already there keep it.
fn Draft.open_with(self, first: Line, second: Line) -> Scheme {
  scheme = rhyme.learn(first, second)
    else fail RhymeFault.unrhymed_opening(rhyme.shared_ending(first, second))
  for place, held in @places {
    if place % 2 == 1 and held is some(line) and scheme.break_in(line) is not none {
      fail RhymeFault.strands(scheme, place)
    }
  }

  scheme
}

pub data NoSuchLine {}

// Returns the meters that this restores.
pub fn Draft.withdraw(edit self, place: Int) -> List<Meter> {
  claim succeeds == is_filled(old @places, place)
  claim if fails { identical(self, old self) }

  // Only that line goes.
  claim identical(@meters, old @meters) and @places.size == old @places.size
  claim if succeeds {
    every i in 0..@places.size {
      @places[i] == if i == place { none } else { (old @places)[i] }
    }
  }

  // **Withdrawal.** The meters that come back are exactly those that this line alone ruled out.
  claim if succeeds {
    every meter: Meter {
      result.has(meter)
        == (@meters.value.has(meter)
          and every i in 0..@places.size { rules_out((old @places)[i], meter) == (i == place) })
    }
  }

  claim if succeeds {
    every meter in @meters.value {
      is_open(@places, meter) == (is_open(old @places, meter) or result.has(meter))
    }
  }

  if @line_at(place) is none { fail NoSuchLine {} }
  line = @places[place].take() else never
  if place < 2 { @scheme = none }
  @meters.value.filter(meter => @allows(meter) and not line.fits(meter))
}

pub spec fn has_couplets(places: [Line?], one: Int, other: Int) -> Bool {
  0 <= 2 * one < places.size and 0 <= 2 * other < places.size
}

// The places, with couplet `from` taken out and put back as couplet `to`.
pub spec fn with_move(places: [Line?], from: Int, to: Int) -> [Line?] {
  require has_couplets(places, from, to)

  if from == to { return places }
  padded = if 2 * max(from, to) + 1 == places.size { places + [none] } else { places }
  others = padded[..2 * from] + padded[2 * from + 2..]
  others[..2 * to] + padded[2 * from..2 * from + 2] + others[2 * to..]
}

spec fn couplet_at(places: [Line?], n: Int) -> (Line?, Line?) {
  (places.get(2 * n) else none, places.get(2 * n + 1) else none)
}

spec fn renumbered(n: Int, from: Int, to: Int) -> Int {
  if n == from { to } else if from < n <= to { n - 1 } else if to <= n < from { n + 1 } else { n }
}

// Says where each line goes.
proof fn places_after_move(places: [Line?], from: Int, to: Int) {
  require has_couplets(places, from, to)

  spec moved = with_move(places, from, to)
  claim every i in 0..places.size {
    spec place = 2 * renumbered(i / 2, from, to) + i % 2
    0 <= place < moved.size and place % 2 == i % 2 and moved[place] == places[i]
  }
}

// The couplet and any place in the fault are counted in the poem's present order.
pub type MoveFault = no_couplet | bad_opening(couplet: Size, fault: RhymeFault)

// Couplet `from` becomes couplet `to`, and the others close up around it.
pub fn Draft.move_couplet(edit self, from: Int, to: Int) {
  spec is_on_page = has_couplets(old @places, from, to)
  claim (fails :no_couplet) == not is_on_page
  claim if succeeds { is_on_page and @places == with_move(old @places, from, to) }
  claim if fails or from == to { identical(self, old self) }
  claim identical(@meters, old @meters)

  // A move that leaves the poem with a form is never refused.
  claim every scheme: Scheme {
    if is_on_page and has_form(with_move(old @places, from, to), @meters.value, scheme) { succeeds }
  }

  claim if is_on_page and from > 0 and to > 0 { succeeds and @scheme == old @scheme }

  // **Moving.** No line is added, lost or reworded, and each couplet stays whole and in order.
  claim every line: Line {
    @places.count(held => held == some(line)) == (old @places).count(held => held == some(line))
  }

  claim if succeeds {
    every n: Int {
      couplet_at(@places, renumbered(n, from, to)) == couplet_at(old @places, n)
    }
  }

  count = @places.size.ceil_div(2)
  if not (0 <= from < count and 0 <= to < count) { fail MoveFault.no_couplet }
  if from == to { return }

  // This couplet opens the poem after the move, but is counted as they stand now. It's the one that
  // moves to the front, or the next one if the opening moves away, or else the same opening.
  opening = if to == 0 { from } else if from == 0 { 1 } else { 0 }
  proof places_after_move(@places, from, to)
  scheme = @scheme_set_by(opening) catch fault { fail MoveFault.bad_opening(opening, fault) }

  if @places.size % 2 == 1 and max(from, to) == count - 1 { @places.push(none) }
  second = @places.remove(2 * from + 1)
  first = @places.remove(2 * from)
  @places.insert(2 * to, first)
  @places.insert(2 * to + 1, second)
  @scheme = scheme
}

// These lines set the scheme, and every couplet's second line keeps it.
spec fn can_open(places: [Line?], first: Line, second: Line, scheme: Scheme) -> Bool {
  is_set_by(scheme, first, second) and every i in 0..places.size {
    if i % 2 == 1 and places[i] is some(line) { keeps(line, scheme) }
  }
}

// Returns the scheme that the poem would have if this couplet opened it, or none if it has a gap.
fn Draft.scheme_set_by(self, couplet: Size) -> Scheme? {
  claim if couplet_at(@places, couplet) is (some(first), some(second)) {
    (if succeeds {
      result is some(scheme) and can_open(@places, first, second, scheme)
    })
      and every scheme: Scheme {
        if can_open(@places, first, second, scheme) { succeeds and result == scheme }
      }
  } else {
    succeeds and result is none
  }

  // A gap isn't a fault. The couplet is judged when that's filled, as if it were typed there.
  @open_with(try @line_at(2 * couplet), try @line_at(2 * couplet + 1))
}
