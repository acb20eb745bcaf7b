// Handles one connection: it reads each request, carries it out, and sends the reply.
import net
import tasks
import server/config
import server/listener
import server/rate
import server/rules
import server/saved_state
import ./draft { max_lines }
import ./editor { Editor }
import ./inbox { Inbox, Poet, database }
import ./key_holder
import ./meters { Meter }
import ./poet_key { PoetKey }
import ./protocol
import ./reply { Refusal, Reply }
import ./session { Session }
import ./verse { has_text }

// These are for each address.
const submissions = rate.Rate { name: "submissions", n: 200, per: 1h }
const keys_set = rate.Rate { name: "keys", n: 200, per: 1h }

// A connection that runs out of memory loses its poem, and how much it needs depends on the table.
// The longest replies have a row for each meter, with its notation or with the numbers of all the
// lines that ruled it out.
pub fn options_for(meters: [Meter]) -> listener.Options {
  listing_size = meters.sum(meter => meter.name.size + meter.notation.size + 5 * max_lines)
  listener.Options {
    idle_timeout: 30m,  // A poet may think for a long time about one line.
    request_read_timeout: 5m,
    shutdown_timeout: 4s,
    files_per_connection: 0,

    // The largest poem takes about 1.2 MB. A few copies of a reply are held while it's sent, and
    // more while it's built.
    memory_per_connection: 1_500_000 + 4 * listing_size,
    limits: tasks.Limits { cpu: :per_slice(10s), memory: (8 << 20) + 16 * listing_size },
  }
}

// What a connection's KEY commands have left it with.
type KeyState {
  held: PoetKey? = none,      // A refused KEY leaves this set, for MINE, STATUS and REVISE.
  was_refused: Bool = false,  // The last KEY was refused.
}

// A KEY whose secret isn't allowed never reaches `set_key`, and no key is the one that it asked
// for.
spec fn is_as_last_asked(key: PoetKey?) -> Bool {
  (after protocol.parse(_) failed :bad_key { set_key called })
    and ((set_key never called and key is none)
      or (last set_key(new_key: asked) returned _ and identical(key, asked)))
}

pub fn handle_connection(
  edit connection: listener.Connection,
  meters: Frozen<List<Meter>>,
  editors: config.Tokens,
) {
  // An editor's command is only run after a sign-in on this same connection.
  claim before Editor.run(_, _) { editor.sign_in returned some(_) }

  // **Keys.** Apart from a revision, a poem is only filed as the connection's last KEY asked, or
  // with no key if there was no KEY. `submit` claims to file nothing else after a refused one.
  claim before submit(_, _, state, _) { state.was_refused or is_as_last_asked(state.held) }

  connection.send("OK Ghazal submission desk. HELP lists the commands.\n")
  var session = Session(meters), key = KeyState {}, signed_in: Editor? = none, is_stranger = true
  loop {
    invariant key.was_refused or is_as_last_asked(key.held)

    connection.mark_idle()  // A shutdown doesn't wait for a connection that is between requests.
    request = read_request(edit connection, edit session) catch Refusal(refusal) {
      if refusal is :bad_key { key.was_refused = true }
      connection.send(refusal.on_wire())

      // A stranger may be speaking some other protocol, so its later lines mustn't run as commands.
      // But once a poet has begun, a slip of the finger doesn't cost them their work.
      if is_stranger and refusal is :unknown | :too_long { return }
      if refusal is :too_long { connection.skip_line() }
      continue
    }

    is_stranger = false
    answer = match request {
      :command(command) => session.run(command)
      :submit(poet) => {
        connection.flush()  // Earlier replies needn't wait for the disk.
        submit(edit session, poet, key, connection.source())
      }
      :set_key(new_key) => set_key(edit key, new_key, session, connection.source())
      :for_key_holder(command) => run_with_key(edit session, key.held, command)
      :sign_in(token) => {
        signed_in = editor.sign_in(connection.socket, token, editors)
        if signed_in is none { return connection.send("BYE That token wasn't accepted.\n") }
        Reply { status: "OK Welcome." }
      }
      :for_editor(command) => {
        connection.flush()
        who = signed_in else fail Refusal.not_editor
        who.run(command)
      }
      :help => Reply { details: protocol.help(), status: "OK" }
      :quit => return connection.send("BYE Khuda hafiz.\n")
    } catch Refusal(refusal) {
      connection.send(refusal.on_wire())
      continue
    }

    connection.send(answer.on_wire())
  }
}

fn read_request(edit connection: listener.Connection, edit session: Session) -> protocol.Request {
  // A row holds back SUBMIT just when it's too long, isn't UTF-8, or has text but no command.
  claim session.has_left_out
    == (old session.has_left_out
      or fails Refusal(:too_long)
      or any listener.Connection.read_line(_, _) returned row {
        row.utf8() is none or (fails Refusal(:unknown) and has_text(row))
      })

  row = connection.read_line(protocol.max_request_size) catch :too_long {
    session.leave_out()
    fail Refusal.too_long
  }

  if row.utf8() is none { session.leave_out() }
  protocol.parse(row) catch :unknown {
    if row.words().count() > 0 { session.leave_out() }
    fail Refusal.unknown
  }
}

// It doesn't look at the inbox, so its reply can't tell whether the key is known.
fn set_key(edit key: KeyState, new_key: PoetKey?, session: Session, address: u64) -> Reply {
  claim identical(key.held, if fails { old key.held } else { new_key })
  claim key.was_refused == fails
  claim if session.revises is not none { fails }

  // Outside a revision, a poet can always go on without a key.
  claim if session.revises is none and new_key is none { succeeds }

  key.was_refused = true  // until it's taken
  if session.revises is not none { fail Refusal.revising }
  if new_key is not none and not rate.spend(keys_set, "{address}", 1) { fail Refusal.key_quota }

  key = KeyState { held: new_key }
  Reply { status: if new_key is none { "OK no key" } else { "OK key set" } }
}

fn run_with_key(edit session: Session, key: PoetKey?, command: protocol.KeyCommand) -> Reply {
  claim never uses saved_state.Store except [saved_state.Database.state]

  key_holder.run(edit session, database.state().value, key, command)
}

// The receipt is only given once the poem is on disk. Until then, the poet keeps their draft.
fn submit(edit session: Session, poet: Poet, key: KeyState, address: u64) -> Reply {
  claim if fails {
    identical(session, old session)
  } else {
    session.is_blank() and session.revises is none
  }

  // What's filed is this poet's poem, under their key, in one change at most.
  claim before Inbox.file(_, name, owner, sent, _, revises) {
    name == poet
      and identical(owner, key.held)
      and sent == (old session).finished()
      and revises == old session.revises
      and (revises is not none or not key.was_refused)
  }

  claim never uses saved_state.Store except [saved_state.Database.change]
  claim saved_state.Database.change.calls.size <= 1

  // A receipt, or the news that the inbox is full, is what `file` answered in a change that was
  // saved. Any other reply is made before the store is asked, or says only that the change failed.
  claim if succeeds {
    any saved_state.Database<Inbox>.change<Int?>(_, _, _) returned answer {
      Inbox.file returned answer
        and answer is some(receipt)
        and result.details.is_empty()
        and result.status == "OK receipt {receipt}"
    }
  }

  claim if fails :inbox_full {
    saved_state.Database<Inbox>.change<Int?>(_, _, _) returned none and Inbox.file returned none
  }

  claim if fails refusal and refusal is not :inbox_full {
    saved_state.Database.change never called
      or (refusal is :not_saved and saved_state.Database.change failed _)
  }

  poem = session.finished()
  if key.was_refused and session.revises is none { fail Refusal.key_refused }
  if not rate.spend(submissions, "{address}", 1) { fail Refusal.poem_quota }

  filed = database.change(
    rules.no_caller(),
    (state, tx) => state.file(poet, key.held, poem, tx.now, session.revises),
  ) catch e {
    Log.line("can't save a poem: {e}")
    fail Refusal.not_saved
  }

  receipt = filed else fail Refusal.inbox_full
  session.clear()
  Reply { status: "OK receipt {receipt}" }
}

// The listener calls this whenever a connection ends, unless handle_connection returned normally.
pub fn send_goodbye(socket: net.Conn, reason: listener.EndReason) {
  match reason {
    :full => _ = Net.write(socket, "BYE The desk is busy. Try again later.\n")
    :draining => _ = Net.write(socket, "BYE The desk is closing.\n")
    :idle => _ = Net.write(socket, "BYE The desk has waited too long.\n")
    :too_long | :stopped(_) | :closed | :aborted => {}
  }
}
