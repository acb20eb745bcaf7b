// An editor's side of the dialogue. It's the only code that shows or removes a saved poem.
import net
import server/auth_throttle
import server/config
import server/rules
import ./inbox { database }
import ./protocol { EditorCommand }
import ./reply { Refusal, Reply }

const poems_per_page = 100

// Only `sign_in` can make one.
pub type Editor { name: Text }

pub fn sign_in(socket: net.Conn, token: Str, tokens: config.Tokens) -> Editor? {
  match auth_throttle.verify_token_text(socket, token, tokens) {
    :valid(name) => Editor { name }
    :invalid | :try_later => none
  }
}

pub fn Editor.run(self, command: EditorCommand) -> Reply {
  match command {
    :inbox(after) => list_poems(after)
    :read(receipt) => read_poem(receipt)
    :remove(receipt) => @remove_poem(receipt)
  }
}

fn list_poems(after: Int) -> Reply {
  state = database.state()
  var details = List<Text>()
  for row in state.poems.all().after(after).limit(poems_per_page) {
    poem = row.value()
    size = (poem.lines.size / 2).with_noun("couplet", "couplets")
    details.push("{row.key()}: {size} by {poem.poet}")
  }

  Reply { details, status: "OK {details.size} of {state.poems.size()} waiting" }
}

fn read_poem(receipt: Int) -> Reply {
  poem = database.state().poems.get(receipt) else return Refusal.no_poem.reply()
  var details: List<Text> = [
    "poet: {poem.poet}",
    "received: {poem.received}",
    "meters: {poem.meters.join(" ")}",
  ]
  details.append(poem.scheme.described())
  for place, line in poem.lines { details.push("{place + 1}: {line}") }
  Reply { details, status: "OK poem {receipt}" }
}

fn Editor.remove_poem(self, receipt: Int) -> Reply {
  was_there = database.change(rules.no_caller(), (state, tx) => {
    tx.allow_when_full()  // This is how an editor makes room.
    state.remove(receipt)
  }) catch e {
    Log.line("can't remove a poem: {e}")
    return Refusal.not_saved.reply()
  }

  if not was_there { return Refusal.no_poem.reply() }

  Log.line("{@name} removed poem {receipt}")
  Reply { status: "OK removed poem {receipt}" }
}
