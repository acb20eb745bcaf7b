// What a row does to its connection, when it's refused as it's read or is a KEY that isn't taken.
// Other refusals leave the connection as it was, apart from a LINE that finds the poem full, which
// the session leaves out itself.
import ./key_state { KeyState }
import ./reply { Refusal }
import ./session { Session }

// A row that's left out holds back SUBMIT until the page is shown, and a refused KEY does so until
// another is taken.
//
// A stranger is a client that hasn't yet sent a row that parses. It may be speaking some other
// protocol, so its later rows mustn't run as commands. But once a poet has begun, a slip of the
// finger doesn't cost them their work.
pub table RefusedRow | refusal: Refusal | is_left_out: Bool | is_key: Bool | closes_stranger: Bool {
  blank              | :unknown         | false             | false        | true
  unknown            | :unknown         | true              | false        | true
  too_long           | :too_long        | true              | false        | true
  not_utf8           | :usage           | true              | false        | false
  usage              | :usage           | false             | false        | false
  bad_name           | :bad_name        | false             | false        | false
  key_not_utf8       | :bad_key         | true              | true         | false
  bad_key            | :bad_key         | false             | true         | false
  key_in_revision    | :revising        | false             | true         | false
  key_over_quota     | :key_quota       | false             | true         | false
}

pub fn RefusedRow.record(self, edit session: Session, edit key: KeyState) {
  claim session.has_left_out == (old session.has_left_out or @is_left_out)
  claim key.was_refused == (old key.was_refused or @is_key) and identical(key.held, old key.held)

  if @is_left_out { session.leave_out() }
  if @is_key { key.mark_refused() }
}
