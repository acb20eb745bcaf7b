// SUBMIT, which is the only code that adds a poem to the inbox.
import server/rate
import server/rules
import server/saved_state
import ./inbox { Inbox, Poet, database }
import ./key_state { KeyState }
import ./reply { Refusal, Reply }
import ./session { Session }

const submissions = rate.Rate { name: "submissions", n: 200, per: 1h }  // for each address

// The receipt is only given once the poem is on disk. Until then, the poet keeps their draft.
pub fn submit(edit session: Session, poet: Poet, key: KeyState, address: u64) -> Reply {
  claim if fails {
    identical(session, old session)
  } else {
    session.is_blank() and session.revises is none
  }

  // What's filed is this poet's poem, under their key, in one change at most.
  claim before Inbox.file(_, name, owner, sent, _, revises) {
    name == poet
      and identical(owner, key.held)
      and sent == (old session).finished()
      and revises == old session.revises
      and (revises is not none or not key.was_refused)
  }

  claim never uses saved_state.Store except [saved_state.Database.change]
  claim saved_state.Database.change.calls.size <= 1

  // A receipt, or the news that the inbox is full, is what `file` answered in a change that was
  // saved. Any other reply is made before the store is asked, or says only that the change failed.
  claim if succeeds {
    any saved_state.Database<Inbox>.change<Int?>(_, _, _) returned answer {
      Inbox.file returned answer
        and answer is some(receipt)
        and result.details.is_empty()
        and result.status == "OK receipt {receipt}"
    }
  }

  claim if fails :inbox_full {
    saved_state.Database<Inbox>.change<Int?>(_, _, _) returned none and Inbox.file returned none
  }

  claim if fails refusal and refusal is not :inbox_full {
    saved_state.Database.change never called
      or (refusal is :not_saved and saved_state.Database.change failed _)
  }

  poem = session.finished()
  if key.was_refused and session.revises is none { fail Refusal.key_refused }
  if not rate.spend(submissions, "{address}", 1) { fail Refusal.poem_quota }

  filed = database.change(
    rules.no_caller(),
    (state, tx) => state.file(poet, key.held, poem, tx.now, session.revises),
  ) catch e {
    Log.line("can't save a poem: {e}")
    fail Refusal.not_saved
  }

  receipt = filed else fail Refusal.inbox_full
  session.clear()
  Reply { status: "OK receipt {receipt}" }
}
