// An editor's side of the dialogue. It's the only code that shows or removes a saved poem.
import net
import server/auth_throttle
import server/config
import server/rules
import ./inbox { Inbox, database }
import ./protocol { EditorCommand }
import ./reply { Refusal, Reply }

const poems_per_page = 100

// Only `sign_in` can make one.
pub type Editor { name: Text }

pub fn sign_in(socket: net.Conn, token: Str, tokens: config.Tokens) -> Editor? {
  claim (result is not none) == auth_throttle.verify_token_text(_, token, tokens) returned :valid(_)

  match auth_throttle.verify_token_text(socket, token, tokens) {
    :valid(name) => Editor { name }
    :invalid | :try_later => none
  }
}

pub fn Editor.run(self, command: EditorCommand) -> Reply {
  // Only REMOVE removes a poem, and only the one that it names.
  claim before Inbox.remove(_, _, receipt) { command == :remove(receipt) }

  match command {
    :inbox(after) => @list_poems(after)
    :read(receipt) => @read_poem(receipt)
    :remove(receipt) => @remove_poem(receipt)
  }
}

fn Editor.list_poems(self, after: Int) -> Reply {
  state = database.state()
  var details = List<Text>()
  state.visit_after(self, after, poems_per_page, (receipt, poem) => {
    size = (poem.lines.size / 2).with_noun("couplet", "couplets")
    details.push("{receipt}: {size} by {poem.poet}")
  })

  Reply { details, status: "OK {details.size} of {state.waiting_count(self)} waiting" }
}

fn Editor.read_poem(self, receipt: Int) -> Reply {
  poem = database.state().poem(self, receipt) else return Refusal.no_poem.reply()
  var details: List<Text> = [
    "poet: {poem.poet}",
    "received: {poem.received}",
    "key: {if poem.owner is none { "no" } else { "yes" }}",
    "meters: {poem.meters.join(" ")}",
  ]
  details.append(poem.scheme.described())
  for place, line in poem.lines { details.push("{place + 1}: {line}") }
  Reply { details, status: "OK poem {receipt}" }
}

fn Editor.remove_poem(self, receipt: Int) -> Reply {
  was_there = database.change(rules.no_caller(), (state, tx) => {
    tx.allow_when_full()  // This is how an editor makes room.
    state.remove(self, receipt)
  }) catch e {
    Log.line("can't remove a poem: {e}")
    return Refusal.not_saved.reply()
  }

  if not was_there { return Refusal.no_poem.reply() }

  Log.line("{@name} removed poem {receipt}")
  Reply { status: "OK removed poem {receipt}" }
}
