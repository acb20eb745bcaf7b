// An editor's side of the dialogue. It's the only code that answers or removes a saved poem.
import net
import server/auth_throttle
import server/config
import server/rules
import server/saved_state
import ./answer { Verdict }
import ./inbox { Inbox, database }
import ./protocol { EditorCommand }
import ./reply { Refusal, Reply }
import ./report

// Only `sign_in` can make one.
pub type Editor { name: Text }

pub fn sign_in(socket: net.Conn, token: Str, tokens: config.Tokens) -> Editor? {
  claim (result is not none) == auth_throttle.verify_token_text(_, token, tokens) returned :valid(_)

  match auth_throttle.verify_token_text(socket, token, tokens) {
    :valid(name) => Editor { name }
    :invalid | :try_later => none
  }
}

pub fn Editor.run(self, command: EditorCommand) -> Reply {
  // Only REMOVE removes a poem, and only the one that it names.
  claim before Inbox.remove(_, _, receipt) { command == :remove(receipt) }

  // Only SELECT, DECLINE or RETURN answers a poem, and only with what the editor sent.
  claim before Inbox.answer(_, _, receipt, given) {
    command is :answer(named, verdict, note)
      and named == receipt
      and given.verdict == verdict
      and (given.note else "") == note
  }

  match command {
    :inbox(after) => report.list(database.state().waiting_after(self, after), :waiting)
    :answered(after) => report.list(database.state().answered_after(self, after), :answered)
    :read(receipt) => @read_poem(receipt)
    :answer(receipt, verdict, note) => @answer_poem(receipt, verdict, note)
    :remove(receipt) => @remove_poem(receipt)
  }
}

fn Editor.read_poem(self, receipt: Int) -> Reply {
  poem = database.state().poem(self, receipt) else fail Refusal.no_poem
  report.poem(receipt, poem)
}

fn Editor.answer_poem(self, receipt: Int, verdict: Verdict, note: Str) -> Reply {
  // The OK only comes once the inbox has taken the answer, in a change that was saved.
  claim if succeeds {
    saved_state.Database<Inbox>.change<Refusal?>(_, _, _) returned none
      and Inbox.answer returned none
  }

  given = answer.with_note(verdict, note) else fail Refusal.bad_note
  refused = database.change(
    rules.no_caller(),
    (state, _) => state.answer(self, receipt, given),
  ) catch e {
    Log.line("can't save an answer: {e}")
    fail Refusal.not_saved
  }

  if refused is some(refusal) { fail refusal }
  Reply { status: "OK poem {receipt} {verdict.name}" }
}

fn Editor.remove_poem(self, receipt: Int) -> Reply {
  was_there = database.change(rules.no_caller(), (state, tx) => {
    tx.allow_when_full()  // This is how an editor makes room.
    state.remove(self, receipt)
  }) catch e {
    Log.line("can't remove a poem: {e}")
    fail Refusal.not_saved
  }

  if not was_there { fail Refusal.no_poem }

  Log.line("{@name} removed poem {receipt}")
  Reply { status: "OK removed poem {receipt}" }
}
