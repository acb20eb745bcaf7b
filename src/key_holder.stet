// What a poet can do with the saved poems that belong to their key. Nothing here changes one.
import ./inbox { Inbox }
import ./poet_key { PoetKey }
import ./protocol { KeyCommand }
import ./reply { Refusal, Reply }
import ./report

pub fn run(inbox: Inbox, held: PoetKey?, command: KeyCommand) -> Reply {
  claim if held is none { result == Refusal.no_key.reply() }

  // Anyone else's poem is treated just as one that doesn't exist.
  claim if held is some(key)
      and command is :status(receipt)
      and inbox.seen_by(key, receipt) is none {
    result == Refusal.no_poem.reply()
  }

  key = held else return Refusal.no_key.reply()
  match command {
    :mine(after) => report.list(inbox.own_after(key, after), :yours)
    :status(receipt) => {
      poem = inbox.own_poem(key, receipt) else return Refusal.no_poem.reply()
      report.poem(receipt, poem)
    }
  }
}
