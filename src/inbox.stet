// The accepted poems and their answers, which are kept until an editor removes them.
import codec
import sha256
import server/saved_state
import server/store
import ./answer { Answer }
import ./editor { Editor }
import ./ghazal { Ghazal }
import ./poet_key { Digest, PoetKey }
import ./printable { is_printable }
import ./reply { Refusal }
import ./rhyme { Scheme }

const max_kept = 10_000
const poems_per_page = 100

// How the editor is to know the poet.
pub type Poet = Text where 1 <= it.size <= 200 and is_printable(it)

pub data Submission {
  poet: Poet,
  received: Moment,
  lines: List<Text>,   // with their marks
  meters: List<Text>,  // by name, as the table stood at the time
  scheme: Scheme,
  owner: Digest? = none,   // of the key that it was sent with
  answer: Answer? = none,  // The poem is waiting until it has one.

  // These are receipts, whose poems may since have been removed.
  revises: Int? = none,
  revised_as: Int? = none,
}

pub fn Submission.status(self) -> Text {
  if @revised_as is not none { return "revised" }
  if @answer is some(answer) { answer.verdict.name } else { "waiting" }
}

pub fn Submission.awaits_revision(self) -> Bool {
  claim result == (@status() == "returned")

  @answer?.verdict == :returned and @revised_as is none
}

// A poem is answered once, and revised once if it was returned. Nothing else about it ever changes.
fn Submission.may_become(self, next: Submission) -> Bool {
  // A poet never finds their poem reworded or given away, or its answer or revision taken back.
  claim if result {
    next.lines == @lines
      and next.owner == @owner
      and (@answer is none or next.answer == @answer)
      and (@revised_as is none or next.revised_as == @revised_as)
  }

  (@answer is none and next == Submission { ..self, answer: next.answer })
    or (@awaits_revision() and next == Submission { ..self, revised_as: next.revised_as })
}

// The keys of the index `pile`.
const waiting = 0
const answered = 1

data Indexes {
  fingerprint: store.Index<[u8; 32]>,  // of a waiting poem
  pile: store.Index<Int>,
  owner: store.Index<Digest>,
}

Indexes is store.Indexes<Int, Submission> {
  fn add_keys(edit self, _receipt: Int, submission: Submission) {
    if submission.owner is some(owner) { @owner.add(owner) }
    if submission.answer is none {
      @fingerprint.add_unique(fingerprint(submission.poet, submission.owner, submission.lines))
      @pile.add(waiting)
    } else {
      @pile.add(answered)
    }
  }
}

fn fingerprint(poet: Poet, owner: Digest?, lines: [Text]) -> [u8; 32] {
  key = owner.map(digest => codec.hex(digest)) else ""
  sha256.sha256("{poet}\n{key}\n{lines.join("\n")}")
}

// The poems are private to this module. Each method that answers or removes one takes an Editor,
// and each that shows one takes an Editor or its poet's key.
pub type Inbox {
  poems: store.Table<Int, Submission, store.InMemory, Indexes> = store.Table(max_rows: max_kept),
  last_receipt: Int = 0,

  // Who made the latest removal, by its receipt. It's how the rules tell that an editor asked.
  last_removal: store.Table<Int, Editor, store.Unsaved> = store.Table(),
}

pub Inbox is store.Tables

pub const database = saved_state.Database<Inbox>.new()

pub Inbox is saved_state.Stored {
  // These are proved for every change. They also run after each one, and nothing is saved if a
  // rule is broken.
  fn rules(before: Inbox, after: Inbox, edit tx: saved_state.Tx) {
    are_fixed = after.poems.all_changes(before.poems, (_, was, now) => {
      was is not some(earlier) or now is not some(later) or earlier.may_become(later)
    })

    kept_fixed = tx.keeps_rule("a poem only changes by one answer and one revision", are_fixed)
    proved require kept_fixed

    are_kept = after.poems.all_changes(before.poems, (receipt, _, now) => {
      now is not none or after.last_removal.has(receipt)
    })

    kept_poems = tx.keeps_rule("only an editor removes a poem", are_kept)
    proved require kept_poems

    are_fresh = after.last_receipt >= before.last_receipt
      and after.poems.all_changes(before.poems, (receipt, was, _) => {
        was is not none or before.last_receipt < receipt <= after.last_receipt
      })

    kept_fresh = tx.keeps_rule("a receipt is never used twice", are_fresh)
    proved require kept_fresh

    are_linked = after.poems.all_changes(before.poems, (receipt, was, now) => {
      now is not some(poem) or after.has_new_links(receipt, was, poem)
    })

    kept_linked = tx.keeps_rule("a revision and its original are linked in one step", are_linked)
    proved require kept_linked
  }
}

// If the poem has just come to name its original or its revision, that one names it back, and has
// the same key.
fn Inbox.has_new_links(self, receipt: Int, was: Submission?, poem: Submission) -> Bool {
  if was is none and poem.revises is some(earlier) {
    original = @poems.get(earlier) else return false
    if original.revised_as != receipt or original.owner != poem.owner { return false }
  }

  if was?.revised_as is none and poem.revised_as is some(later) {
    revision = @poems.get(later) else return false
    if revision.revises != receipt or revision.owner != poem.owner { return false }
  }

  true
}

// A poem is waiting under this receipt, with this poet's name and key, and these lines.
pub spec fn Inbox.holds(self, receipt: Int, poet: Poet, key: PoetKey?, lines: [Text]) -> Bool {
  @poems.row(receipt) is some(saved)
    and saved.answer is none
    and saved.poet == poet
    and saved.owner == key?.digest
    and saved.lines == lines
}

// Returns the poem's receipt, or none if there's no room for it. A poet whose reply was lost can
// send the poem again, and gets the same receipt. If `revises` isn't a returned poem of this key's
// any longer, the new one is filed as an ordinary poem.
pub fn Inbox.file(
  edit self,
  poet: Poet,
  key: PoetKey?,
  poem: Ghazal,
  now: Moment,
  revises: Int? = none,
) -> Int? {
  spec is_waiting = any receipt: Int { (old self).holds(receipt, poet, key, poem.lines()) }

  // The receipt names this poem, and only a full inbox refuses one.
  claim if result is some(receipt) { @holds(receipt, poet, key, poem.lines()) }
  claim (result is none) == (not is_waiting and old @poems.size() >= max_kept)

  // A poem that's already waiting isn't filed again.
  claim every receipt: Int {
    if (old self).holds(receipt, poet, key, poem.lines()) { result == receipt }
  }

  claim if result is none or is_waiting { identical(self, old self) }

  // Any other gets the next receipt, and is saved with its meters and scheme.
  claim if result is some(receipt) and not is_waiting {
    receipt == old @last_receipt + 1
      and @last_receipt == receipt
      and (old @poems).row(receipt) is none
      and @poems.row(receipt) is some(saved)
      and saved.meters == poem.meters.map(meter => meter.name)
      and saved.scheme == poem.scheme
      and saved.received == now
      and saved.revised_as is none
  }

  // If it revises a returned poem of the same key, each now names the other. No other poem changes.
  claim if result is some(receipt) and not is_waiting {
    if revises is some(earlier)
        and key is some(held)
        and (old self).seen_by(held, earlier) is some(original)
        and original.awaits_revision() {
      @poems.row(receipt)?.revises == earlier
        and @poems.row(earlier) == Submission { ..original, revised_as: receipt }
        and every other: Int {
          other == receipt or other == earlier or @poems.row(other) == (old @poems).row(other)
        }
    } else {
      @poems.row(receipt)?.revises is none and @poems.differs_only_at(old @poems, receipt)
    }
  }

  // The fingerprint only finds the poem. If another had the same one, the store would refuse this.
  lines = poem.lines()
  owner = key?.digest
  if @poems.find(it => it.fingerprint, fingerprint(poet, owner, lines)) is some((receipt, saved))
      and saved.poet == poet
      and saved.owner == owner
      and saved.lines == lines {
    return receipt
  }

  if @poems.size() >= max_kept { return none }
  @last_receipt += 1
  meters = poem.meters.map(meter => meter.name)
  var filed = Submission { poet, received: now, lines, meters, scheme: poem.scheme, owner }
  if revises is some(earlier)
      and key is some(held)
      and @own_poem(held, earlier) is some(original)
      and original.awaits_revision() {
    filed.revises = earlier
    @poems.put(earlier, Submission { ..original, revised_as: @last_receipt })
  }

  @poems.insert(@last_receipt, filed)
  @last_receipt
}

// Two inboxes look the same to a poet who submits these lines under this name and key. That's when
// both have that poem under one receipt, or neither has it and both are full, or neither has it and
// both have room and the same next receipt.
spec fn look_the_same(one: Inbox, other: Inbox, poet: Poet, key: PoetKey?, lines: [Text]) -> Bool {
  if any receipt: Int {
    one.holds(receipt, poet, key, lines) or other.holds(receipt, poet, key, lines)
  } {
    any receipt: Int {
      one.holds(receipt, poet, key, lines) and other.holds(receipt, poet, key, lines)
    }
  } else if one.poems.size() >= max_kept {
    other.poems.size() >= max_kept
  } else {
    other.poems.size() < max_kept and one.last_receipt == other.last_receipt
  }
}

// **Privacy.** A poet gets the same answer from any two inboxes that look the same, whatever else
// is in them. Nothing calls this: it's here for its claim.
pub fn tells_no_more(
  edit one: Inbox,
  edit other: Inbox,
  poet: Poet,
  key: PoetKey?,
  poem: Ghazal,
  now: Moment,
  revises: Int?,
) -> ProofOnly<Bool> fails nothing {
  claim result

  lines = poem.lines()
  spec is_same = look_the_same(one, other, poet, key, lines)
  first = one.file(poet, key, poem, now, revises)
  second = other.file(poet, key, poem, now, revises)
  proof_only(if is_same { first == second })
}

// Returns why the answer can't be given, or none if the poem now has it. An editor whose reply was
// lost can give the same answer again.
pub fn Inbox.answer(edit self, _editor: Editor, receipt: Int, given: Answer) -> Refusal? {
  spec was = (old @poems).row(receipt)

  claim result
    == if was is not some(saved) {
      some(Refusal.no_poem)
    } else if saved.answer is some(earlier) {
      if earlier == given { none } else { some(Refusal.answered) }
    } else if given.verdict is :returned and saved.owner is none {
      some(Refusal.keyless_poem)
    } else {
      none
    }

  // The poem has this answer and is otherwise as it was. No other poem changes.
  claim if result is none {
    was is some(saved) and @poems.row(receipt) == Submission { ..saved, answer: given }
  }

  claim @poems.differs_only_at(old @poems, receipt)
  claim if result is not none or was?.answer is not none { identical(self, old self) }

  saved = @poems.get(receipt) else return :no_poem
  if saved.answer == given { return none }
  if saved.answer is not none { return :answered }
  if given.verdict is :returned and saved.owner is none { return :keyless_poem }
  @poems.put(receipt, Submission { ..saved, answer: given })
  none
}

// Returns false if there's no such poem.
pub fn Inbox.remove(edit self, editor: Editor, receipt: Int) -> Bool {
  claim result == ((old @poems).row(receipt) is not none)
  claim @poems.row(receipt) is none
  claim every other: Int {
    other == receipt or @poems.row(other) == (old @poems).row(other)
  }

  if not @poems.has(receipt) { return false }
  @poems.remove(receipt)
  @last_removal.clear()
  @last_removal.put(receipt, editor)
  true
}

pub fn Inbox.poem(self, _reader: Editor, receipt: Int) -> Submission? {
  claim result == @poems.row(receipt)

  @poems.get(receipt)
}

// A poem's row in a list. It leaves out the lines, so that a page stays small.
pub data Entry { receipt: Int, status: Text, couplets: Size, poet: Poet }

// Some of the poems in a list, and how many the whole list has.
pub data Page { entries: List<Entry>, total: Int }

fn entry_for(receipt: Int, saved: Submission) -> Entry {
  Entry { receipt, status: saved.status(), couplets: saved.lines.size / 2, poet: saved.poet }
}

fn Inbox.entries(self, receipts: [Int]) -> List<Entry> {
  receipts.map(receipt => {
    @poems.read(receipt, saved => entry_for(receipt, saved))
      else panic("an index only has saved poems")
  })
}

fn Inbox.page_of_pile(self, pile: Int, after: Int) -> Page {
  receipts = @poems.all_with_key(it => it.pile, pile).after(after).limit(poems_per_page).keys()
  Page { entries: @entries(receipts), total: @poems.count_by(it => it.pile, pile) }
}

pub fn Inbox.waiting_after(self, _reader: Editor, after: Int) -> Page {
  @page_of_pile(waiting, after)
}

pub fn Inbox.answered_after(self, _reader: Editor, after: Int) -> Page {
  @page_of_pile(answered, after)
}

// The poem with this receipt, if it belongs to this key.
pub spec fn Inbox.seen_by(self, key: PoetKey, receipt: Int) -> Submission? {
  if @poems.row(receipt) is some(saved) and saved.owner == key.digest { saved } else { none }
}

pub fn Inbox.own_poem(self, key: PoetKey, receipt: Int) -> Submission? {
  claim result == @seen_by(key, receipt)

  // Someone else's poem isn't copied, so its size doesn't show in how long the reply takes.
  is_own = try @poems.read(receipt, saved => saved.owner == key.digest)
  if is_own { @poems.get(receipt) } else { none }
}

pub fn Inbox.own_after(self, key: PoetKey, after: Int) -> Page {
  // It lists nobody else's poem.
  claim every entry in result.entries {
    @seen_by(key, entry.receipt) is some(saved) and entry == entry_for(entry.receipt, saved)
  }

  own = @poems.all_with_key(it => it.owner, key.digest)
  receipts = own.after(after).limit(poems_per_page).keys()
  Page { entries: @entries(receipts), total: @poems.count_by(it => it.owner, key.digest) }
}
