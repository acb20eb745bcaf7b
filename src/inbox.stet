// The accepted poems, which are saved until an editor has dealt with them.
import codec
import sha256
import server/saved_state
import server/store
import ./editor { Editor }
import ./ghazal { Ghazal }
import ./poet_key { Digest, PoetKey }
import ./rhyme { Scheme }

const max_waiting = 10_000

// How the editor is to know the poet, in any script. It's safe to print on a terminal.
pub type Poet = Text where 1 <= it.size <= 200 and not it.chars.any(c => c.is_unsafe_to_print())

pub data Submission {
  poet: Poet,
  received: Moment,
  lines: List<Text>,   // with their marks
  meters: List<Text>,  // by name, as the table stood at the time
  scheme: Scheme,
  owner: Digest? = none,  // of the key that it was sent with
}

data Indexes { fingerprint: store.Index<[u8; 32]> }

Indexes is store.Indexes<Int, Submission> {
  fn add_keys(edit self, _receipt: Int, submission: Submission) {
    @fingerprint.add_unique(fingerprint(submission.poet, submission.owner, submission.lines))
  }
}

fn fingerprint(poet: Poet, owner: Digest?, lines: [Text]) -> [u8; 32] {
  key = owner.map(digest => codec.hex(digest)) else ""
  sha256.sha256("{poet}\n{key}\n{lines.join("\n")}")
}

// The poems are private to this module, and each method that shows or removes one takes an Editor.
pub type Inbox {
  poems: store.Table<Int, Submission, store.InMemory, Indexes> = store.Table(max_rows: max_waiting),
  last_receipt: Int = 0,

  // Who made the latest removal, by its receipt. It's how the rules tell that an editor asked.
  last_removal: store.Table<Int, Editor, store.Unsaved> = store.Table(),
}

pub Inbox is store.Tables

pub const database = saved_state.Database<Inbox>.new()

pub Inbox is saved_state.Stored {
  // These are proved for every change. They also run after each one, and nothing is saved if a
  // rule is broken.
  fn rules(before: Inbox, after: Inbox, edit tx: saved_state.Tx) {
    are_fixed = after.poems.all_changes(before.poems, (_, was, now) => was is none or now is none)
    kept_fixed = tx.keeps_rule("a saved poem is never edited", are_fixed)
    proved require kept_fixed

    are_kept = after.poems.all_changes(before.poems, (receipt, _, now) => {
      now is not none or after.last_removal.has(receipt)
    })

    kept_waiting = tx.keeps_rule("only an editor removes a poem", are_kept)
    proved require kept_waiting

    are_fresh = after.last_receipt >= before.last_receipt
      and after.poems.all_changes(before.poems, (receipt, was, _) => {
        was is not none or before.last_receipt < receipt <= after.last_receipt
      })

    kept_fresh = tx.keeps_rule("a receipt is never used twice", are_fresh)
    proved require kept_fresh
  }
}

// A poem is waiting under this receipt, with this poet's name and key, and these lines.
pub spec fn Inbox.holds(self, receipt: Int, poet: Poet, key: PoetKey?, lines: [Text]) -> Bool {
  @poems.row(receipt) is some(saved)
    and saved.poet == poet
    and saved.owner == key?.digest
    and saved.lines == lines
}

// Returns the poem's receipt, or none if there's no room for it. A poet whose reply was lost can
// send the poem again, and gets the same receipt.
pub fn Inbox.file(edit self, poet: Poet, key: PoetKey?, poem: Ghazal, now: Moment) -> Int? {
  spec is_waiting = any receipt: Int { (old self).holds(receipt, poet, key, poem.lines()) }

  // The receipt names this poem, and only a full inbox refuses one.
  claim if result is some(receipt) { @holds(receipt, poet, key, poem.lines()) }
  claim (result is none) == (not is_waiting and old @poems.size() >= max_waiting)

  // A poem that's already waiting isn't filed again.
  claim every receipt: Int {
    if (old self).holds(receipt, poet, key, poem.lines()) { result == receipt }
  }

  claim if result is none or is_waiting { identical(self, old self) }

  // Any other gets the next receipt, and is saved with its meters and scheme. No other poem
  // changes.
  claim if result is some(receipt) and not is_waiting {
    receipt == old @last_receipt + 1
      and @last_receipt == receipt
      and (old @poems).row(receipt) is none
      and @poems.differs_only_at(old @poems, receipt)
      and @poems.row(receipt) is some(saved)
      and saved.meters == poem.meters.map(meter => meter.name)
      and saved.scheme == poem.scheme
      and saved.received == now
  }

  // The fingerprint only finds the poem. If another had the same one, the store would refuse this.
  lines = poem.lines()
  owner = key?.digest
  if @poems.find(it => it.fingerprint, fingerprint(poet, owner, lines)) is some((receipt, saved))
      and saved.poet == poet
      and saved.owner == owner
      and saved.lines == lines {
    return receipt
  }

  if @poems.size() >= max_waiting { return none }
  @last_receipt += 1
  meters = poem.meters.map(meter => meter.name)
  @poems.insert(@last_receipt, Submission {
    poet,
    received: now,
    lines,
    meters,
    scheme: poem.scheme,
    owner,
  })

  @last_receipt
}

// Two inboxes look the same to a poet who submits these lines under this name and key. That's when
// both have that poem under one receipt, or neither has it and both are full, or neither has it and
// both have room and the same next receipt.
spec fn look_the_same(one: Inbox, other: Inbox, poet: Poet, key: PoetKey?, lines: [Text]) -> Bool {
  if any receipt: Int {
    one.holds(receipt, poet, key, lines) or other.holds(receipt, poet, key, lines)
  } {
    any receipt: Int {
      one.holds(receipt, poet, key, lines) and other.holds(receipt, poet, key, lines)
    }
  } else if one.poems.size() >= max_waiting {
    other.poems.size() >= max_waiting
  } else {
    other.poems.size() < max_waiting and one.last_receipt == other.last_receipt
  }
}

// **Privacy.** A poet gets the same answer from any two inboxes that look the same, whatever else
// is in them. Nothing calls this: it's here for its claim.
pub fn tells_no_more(
  edit one: Inbox,
  edit other: Inbox,
  poet: Poet,
  key: PoetKey?,
  poem: Ghazal,
  now: Moment,
) -> ProofOnly<Bool> fails nothing {
  claim result

  lines = poem.lines()
  spec is_same = look_the_same(one, other, poet, key, lines)
  first = one.file(poet, key, poem, now)
  second = other.file(poet, key, poem, now)
  proof_only(if is_same { first == second })
}

// Returns false if there's no such poem.
pub fn Inbox.remove(edit self, editor: Editor, receipt: Int) -> Bool {
  claim result == ((old @poems).row(receipt) is not none)
  claim @poems.row(receipt) is none
  claim every other: Int {
    other == receipt or @poems.row(other) == (old @poems).row(other)
  }

  if not @poems.has(receipt) { return false }
  @poems.remove(receipt)
  @last_removal.clear()
  @last_removal.put(receipt, editor)
  true
}

pub fn Inbox.poem(self, _reader: Editor, receipt: Int) -> Submission? {
  claim result == @poems.row(receipt)

  @poems.get(receipt)
}

pub fn Inbox.waiting_count(self, _reader: Editor) -> Size { @poems.size() }

// Calls `visit` with the first `limit` poems after this receipt.
pub fn Inbox.visit_after(
  self,
  _reader: Editor,
  after: Int,
  limit: Size,
  visit: fn(Int, Submission),
) {
  for row in @poems.all().after(after).limit(limit) { visit(row.key(), row.value()) }
}
