// Handles one connection: it reads each request, carries it out, and sends the reply.
import net
import server/config
import server/listener
import server/saved_state
import ./editor { Editor }
import ./filing { submit }
import ./inbox { database }
import ./key_holder
import ./key_state { KeyState }
import ./meters { Meter }
import ./poet_key { PoetKey }
import ./protocol
import ./reply { Refusal, Reply }
import ./session { Session }
import ./verse { has_text }

// A KEY whose secret isn't allowed never reaches `KeyState.set`, and no key is the one that it
// asked for.
spec fn is_as_last_asked(key: PoetKey?) -> Bool {
  (after protocol.parse(_) failed :bad_key { KeyState.set called })
    and ((KeyState.set never called and key is none)
      or (last KeyState.set(new_key: asked) returned _ and identical(key, asked)))
}

pub fn handle_connection(
  edit connection: listener.Connection,
  meters: Frozen<List<Meter>>,
  editors: config.Tokens,
) {
  // An editor's command is only run after a sign-in on this same connection.
  claim before Editor.run(_, _) { editor.sign_in returned some(_) }

  // **Keys.** Apart from a revision, a poem is only filed as the connection's last KEY asked, or
  // with no key if there was no KEY. `submit` claims to file nothing else after a refused one.
  claim before submit(_, _, state, _) { state.was_refused or is_as_last_asked(state.held) }

  connection.send("OK Ghazal submission desk. HELP lists the commands.\n")
  var session = Session(meters), key = KeyState(), signed_in: Editor? = none, is_stranger = true
  loop {
    invariant key.was_refused or is_as_last_asked(key.held)

    connection.mark_idle()  // A shutdown doesn't wait for a connection that is between requests.
    request = read_request(edit connection, edit session) catch Refusal(refusal) {
      if refusal is :bad_key { key.mark_refused() }
      connection.send(refusal.on_wire())

      // A stranger may be speaking some other protocol, so its later lines mustn't run as commands.
      // But once a poet has begun, a slip of the finger doesn't cost them their work.
      if is_stranger and refusal is :unknown | :too_long { return }
      if refusal is :too_long { connection.skip_line() }
      continue
    }

    is_stranger = false
    answer = match request {
      :command(command) => session.run(command)
      :submit(poet) => {
        connection.flush()  // Earlier replies needn't wait for the disk.
        submit(edit session, poet, key, connection.source())
      }
      :set_key(new_key) => key.set(new_key, session, connection.source())
      :for_key_holder(command) => run_with_key(edit session, key.held, command)
      :sign_in(token) => {
        signed_in = editor.sign_in(connection.socket, token, editors)
        if signed_in is none { return connection.send("BYE That token wasn't accepted.\n") }
        Reply { status: "OK Welcome." }
      }
      :for_editor(command) => {
        connection.flush()
        who = signed_in else fail Refusal.not_editor
        who.run(command)
      }
      :help => Reply { details: protocol.help(), status: "OK" }
      :quit => return connection.send("BYE Khuda hafiz.\n")
    } catch Refusal(refusal) {
      connection.send(refusal.on_wire())
      continue
    }

    connection.send(answer.on_wire())
  }
}

fn read_request(edit connection: listener.Connection, edit session: Session) -> protocol.Request {
  // A row holds back SUBMIT just when it's too long, isn't UTF-8, or has text but no command.
  claim session.has_left_out
    == (old session.has_left_out
      or fails Refusal(:too_long)
      or any listener.Connection.read_line(_, _) returned row {
        row.utf8() is none or (fails Refusal(:unknown) and has_text(row))
      })

  row = connection.read_line(protocol.max_request_size) catch :too_long {
    session.leave_out()
    fail Refusal.too_long
  }

  if row.utf8() is none { session.leave_out() }
  protocol.parse(row) catch :unknown {
    if row.words().count() > 0 { session.leave_out() }
    fail Refusal.unknown
  }
}

fn run_with_key(edit session: Session, key: PoetKey?, command: protocol.KeyCommand) -> Reply {
  claim never uses saved_state.Store except [saved_state.Database.state]

  key_holder.run(edit session, database.state().value, key, command)
}

// The listener calls this whenever a connection ends, unless handle_connection returned normally.
pub fn send_goodbye(socket: net.Conn, reason: listener.EndReason) {
  match reason {
    :full => _ = Net.write(socket, "BYE The desk is busy. Try again later.\n")
    :draining => _ = Net.write(socket, "BYE The desk is closing.\n")
    :idle => _ = Net.write(socket, "BYE The desk has waited too long.\n")
    :too_long | :stopped(_) | :closed | :aborted => {}
  }
}
