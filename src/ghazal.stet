// A poem that the desk accepts. Only `finish` can make one, and the inbox takes nothing else.
import ./draft { Draft, is_filled }
import ./meters { Meter }
import ./rhyme { Scheme, is_set_by, keeps }
import ./verse { Line, have_same_words, scans, written }

pub data Couplet { first: Line, second: Line }

spec fn are_alike(one: Couplet, other: Couplet) -> Bool {
  have_same_words(one.first, other.first) and have_same_words(one.second, other.second)
}

spec fn all_differ(couplets: [Couplet]) -> Bool {
  every later in 0..couplets.size {
    every earlier in 0..later { not are_alike(couplets[later], couplets[earlier]) }
  }
}

pub type Ghazal {
  pub readonly couplets: List<Couplet>,
  pub readonly meters: List<Meter>,
  pub readonly scheme: Scheme,
}
  // **Meter.** It has at least one meter, and each of them fits every line.
  claim not @meters.is_empty()
  claim every meter in @meters {
    every couplet in @couplets { scans(couplet.first, meter) and scans(couplet.second, meter) }
  }

  // **Refrain.** The rhyme and any refrain end both opening lines, and the second line of each
  // later couplet.
  claim not @couplets.is_empty() and keeps(@couplets[0].first, @scheme)
  claim every couplet in @couplets { keeps(couplet.second, @scheme) }

  // They're the whole refrain and the longest rhyme that the opening lines share.
  claim not @couplets.is_empty() and is_set_by(@scheme, @couplets[0].first, @couplets[0].second)

  // **Repeats.** It never has the same couplet twice.
  claim all_differ(@couplets)

pub data MissingLine { place: Size }

// These count the draft's couplets from 0, including any that are nothing but gaps.
pub data Repeat { later: Size, earlier: Size }

spec fn is_whole(places: [Line?]) -> Bool {
  is_filled(places, 0)
    and every n in 0..places.size { is_filled(places, 2 * n) == is_filled(places, 2 * n + 1) }
}

spec fn whole_couplet(places: [Line?], n: Int) -> Couplet? {
  Couplet {
    first: try (places.get(2 * n) else none),
    second: try (places.get(2 * n + 1) else none),
  }
}

spec fn repeats(places: [Line?], later: Int, earlier: Int) -> Bool {
  earlier < later
    and whole_couplet(places, later) is some(one)
    and whole_couplet(places, earlier) is some(other)
    and are_alike(one, other)
}

spec fn has_no_repeat_before(places: [Line?], end: Int) -> Bool {
  every later in 0..end {
    every earlier in 0..later { not repeats(places, later, earlier) }
  }
}

// A later couplet is left out if both of its lines were withdrawn.
pub fn finish(poem: Draft) -> Ghazal {
  claim succeeds == (is_whole(poem.places) and has_no_repeat_before(poem.places, poem.places.size))
  claim (fails MissingLine { .. }) == not is_whole(poem.places)

  // It's the page's first repeat that's named.
  claim if fails Repeat { later, earlier } {
    repeats(poem.places, later, earlier) and has_no_repeat_before(poem.places, later)
  }

  // It has the draft's lines, in their order, and the meters that remain.
  claim if succeeds {
    result.couplets.flat_map(couplet => [couplet.first, couplet.second])
      == poem.places.filter_map(held => held)
  }

  claim if succeeds {
    result.meters == poem.remaining() and poem.scheme == result.scheme
  }

  scheme = poem.scheme else fail MissingLine { place: poem.next_place() }
  var couplets = List<Couplet>()
  for n in 0..poem.places.size.ceil_div(2) {
    invariant if n == 0 {
      couplets.is_empty()
    } else {
      not couplets.is_empty() and is_set_by(scheme, couplets[0].first, couplets[0].second)
    }

    invariant couplets.flat_map(couplet => [couplet.first, couplet.second])
      == poem.places[..min(2 * n, poem.places.size)].filter_map(held => held)

    invariant every couplet in couplets {
      any k in 0..n { whole_couplet(poem.places, k) == couplet }
    }

    invariant if has_no_repeat_before(poem.places, poem.places.size) { all_differ(couplets) }

    match (poem.line_at(2 * n), poem.line_at(2 * n + 1)) {
      (some(first), some(second)) => couplets.push(Couplet { first, second })
      (some(_), none) => fail MissingLine { place: 2 * n + 1 }
      (none, some(_)) => fail MissingLine { place: 2 * n }
      (none, none) => {}
    }
  }

  if first_repeat(poem) is some(repeat) { fail repeat }
  Ghazal { couplets, meters: poem.remaining(), scheme }
}

fn first_repeat(poem: Draft) -> Repeat? {
  claim if result is some(Repeat { later, earlier }) {
    repeats(poem.places, later, earlier) and has_no_repeat_before(poem.places, later)
  } else {
    has_no_repeat_before(poem.places, poem.places.size)
  }

  for later in 0..poem.places.size / 2 {
    for earlier in 0..later {
      invariant every tried in 0..earlier { not repeats(poem.places, later, tried) }

      if lines_match(poem, 2 * later, 2 * earlier)
          and lines_match(poem, 2 * later + 1, 2 * earlier + 1) {
        return Repeat { later, earlier }
      }
    }
  }

  none
}

fn lines_match(poem: Draft, place: Int, other_place: Int) -> Bool {
  poem.line_at(place) is some(line)
    and poem.line_at(other_place) is some(other)
    and line.has_words_of(other)
}

pub fn Ghazal.lines(self) -> List<Text> {
  claim result.size == 2 * @couplets.size
  claim every n, couplet in @couplets {
    result[2 * n] == written(couplet.first.syllables)
      and result[2 * n + 1] == written(couplet.second.syllables)
  }

  @couplets.flat_map(couplet => [couplet.first.marked(), couplet.second.marked()])
}
