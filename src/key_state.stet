// What a connection's KEY commands have left it with.
import server/rate
import ./poet_key { PoetKey }
import ./refused_row { RefusedRow }
import ./reply { Reply }
import ./session { Session }

const keys_set = rate.Rate { name: "keys", n: 200, per: 1h }  // for each address

pub type KeyState {
  pub readonly held: PoetKey? = none,      // A refused KEY leaves it, for MINE, STATUS and REVISE.
  pub readonly was_refused: Bool = false,  // The last KEY was refused.
}

pub fn KeyState.new() -> KeyState { KeyState {} }

pub fn KeyState.mark_refused(edit self) { @was_refused = true }

// It doesn't look at the inbox, so its reply can't tell whether the key is known.
pub fn KeyState.set(edit self, new_key: PoetKey?, session: Session, address: u64) -> Reply {
  claim if succeeds { identical(@held, new_key) and not @was_refused }
  claim if fails row {
    row.is_key and not row.is_left_out and identical(self, old self)
  }

  claim if session.revises is not none { fails }

  // Outside a revision, a poet can always go on without a key.
  claim if session.revises is none and new_key is none { succeeds }

  if session.revises is not none { fail RefusedRow.key_in_revision }
  if new_key is not none and not rate.spend(keys_set, "{address}", 1) {
    fail RefusedRow.key_over_quota
  }

  self = KeyState { held: new_key }
  Reply { status: if new_key is none { "OK no key" } else { "OK key set" } }
}
