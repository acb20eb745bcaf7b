// What a poet can do with the saved poems that belong to their key. Nothing here changes one.
import ./inbox { Inbox }
import ./poet_key { PoetKey }
import ./protocol { KeyCommand }
import ./reply { Refusal, Reply }
import ./report
import ./session { Session }

pub fn run(edit session: Session, inbox: Inbox, held: PoetKey?, command: KeyCommand) -> Reply {
  claim if held is none { fails :no_key }

  // Anyone else's poem is treated just as one that doesn't exist.
  claim if held is some(key) and command is :status(receipt) | :revise(receipt) {
    if inbox.seen_by(key, receipt) is none { fails :no_poem }
  }

  // Only a REVISE that's taken touches the page, and it gives a blank one the lines of a returned
  // poem of this key's.
  claim if command is :revise(receipt) and succeeds {
    held is some(key)
      and inbox.seen_by(key, receipt) is some(poem)
      and poem.awaits_revision()
      and (old session).is_blank()
      and session.has_begun_revising(receipt, poem.lines)
  } else {
    identical(session, old session)
  }

  key = held else fail Refusal.no_key
  match command {
    :mine(after) => report.list(inbox.own_after(key, after), :yours)
    :status(receipt) => {
      poem = inbox.own_poem(key, receipt) else fail Refusal.no_poem
      report.poem(receipt, poem)
    }
    :revise(receipt) => {
      poem = inbox.own_poem(key, receipt) else fail Refusal.no_poem
      if not poem.awaits_revision() { fail Refusal.not_returned }
      session.revise(receipt, poem.lines)
    }
  }
}
