// Handles one connection: it reads each request, carries it out, and sends the reply.
import net
import server/config
import server/listener
import server/saved_state
import ./editor { Editor }
import ./filing { submit }
import ./inbox { database }
import ./key_holder
import ./key_state { KeyState }
import ./meters { Meter }
import ./poet_key { PoetKey }
import ./protocol
import ./refused_row { RefusedRow }
import ./reply { Refusal, Reply }
import ./session { Session }
import ./verse { has_text }

// A KEY whose secret isn't allowed never reaches `KeyState.set`, and no key is the one that it
// asked for.
spec fn is_as_last_asked(key: PoetKey?) -> Bool {
  (after protocol.parse(_) failed row { row.refusal is not :bad_key or KeyState.set called })
    and ((KeyState.set never called and key is none)
      or (last KeyState.set(new_key: asked) returned _ and identical(key, asked)))
}

pub fn handle_connection(
  edit connection: listener.Connection,
  meters: Frozen<List<Meter>>,
  editors: config.Tokens,
) {
  // An editor's command is only run after a sign-in on this same connection.
  claim before Editor.run(_, _) { editor.sign_in returned some(_) }

  // **Keys.** Apart from a revision, a poem is only filed as the connection's last KEY asked, or
  // with no key if there was no KEY. `submit` claims to file nothing else after a refused one.
  claim before submit(_, _, state, _) { state.was_refused or is_as_last_asked(state.held) }

  // No row that's refused as it's read goes unrecorded.
  claim after read_request(_) failed RefusedRow(row) { RefusedRow.record(row) called }

  connection.send("OK Ghazal submission desk. HELP lists the commands.\n")
  var session = Session(meters), key = KeyState(), signed_in: Editor? = none, is_stranger = true
  loop {
    invariant key.was_refused or is_as_last_asked(key.held)

    connection.mark_idle()  // A shutdown doesn't wait for a connection that is between requests.
    answer = {
      request = read_request(edit connection)
      is_stranger = false
      match request {
        :command(command) => session.run(command)
        :submit(poet) => {
          connection.flush()  // Earlier replies needn't wait for the disk.
          submit(edit session, poet, key, connection.source())
        }
        :set_key(new_key) => key.set(new_key, session, connection.source())
        :for_key_holder(command) => run_with_key(edit session, key.held, command)
        :sign_in(token) => {
          signed_in = editor.sign_in(connection.socket, token, editors)
          if signed_in is none { return connection.send("BYE That token wasn't accepted.\n") }
          Reply { status: "OK Welcome." }
        }
        :for_editor(command) => {
          connection.flush()
          who = signed_in else fail Refusal.not_editor
          who.run(command)
        }
        :help => Reply { details: protocol.help(), status: "OK" }
        :quit => return connection.send("BYE Khuda hafiz.\n")
      }
    } catch failure {
      match failure {
        Refusal(refusal) => connection.send(refusal.on_wire())
        RefusedRow(row) => {
          row.record(edit session, edit key)
          connection.send(row.refusal.on_wire())
          if is_stranger and row.closes_stranger { return }
          if row is :too_long { connection.skip_line() }
        }
        listener.EndReason(reason) => fail reason
      }

      continue
    }

    connection.send(answer.on_wire())
  }
}

fn read_request(edit connection: listener.Connection) -> protocol.Request {
  // A row holds back SUBMIT just when it's too long, isn't UTF-8, or has text but no command.
  claim (fails RefusedRow(refused) and refused.is_left_out)
    == (fails RefusedRow(:too_long) or any listener.Connection.read_line(_, _) returned row {
      row.utf8() is none or (fails RefusedRow(:blank | :unknown) and has_text(row))
    })

  row = connection.read_line(protocol.max_request_size) catch :too_long { fail RefusedRow.too_long }
  protocol.parse(row)
}

fn run_with_key(edit session: Session, key: PoetKey?, command: protocol.KeyCommand) -> Reply {
  claim never uses saved_state.Store except [saved_state.Database.state]

  key_holder.run(edit session, database.state().value, key, command)
}

// The listener calls this whenever a connection ends, unless handle_connection returned normally.
pub fn send_goodbye(socket: net.Conn, reason: listener.EndReason) {
  match reason {
    :full => _ = Net.write(socket, "BYE The desk is busy. Try again later.\n")
    :draining => _ = Net.write(socket, "BYE The desk is closing.\n")
    :idle => _ = Net.write(socket, "BYE The desk has waited too long.\n")
    :too_long | :stopped(_) | :closed | :aborted => {}
  }
}
