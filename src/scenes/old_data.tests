// Data folders that earlier builds of the desk wrote still open.
import server/scenarios
import ../main { with_server_on }
import ../samples { ghalib, khafif_form, numbered }
import ./client { as_editor, key_a, send, set_key, status_of, statuses, submit }

with scenarios

// The desk wrote these before it had keys. Asad and Mir each sent the same four lines, and an
// editor removed Mir's.
const before_keys = embed "before_keys/"

test "a poem that was saved before there were keys is waiting, and has none" {
  with_server_on(before_keys, () => {
    expect as_editor("READ 1") == """
        poet: Asad
        received: 2027-01-08T04:49:03.080Z
        key: no
        status: waiting
      {khafif_form}
      {numbered(ghalib[..4])}
      OK poem 1
      """
    expect as_editor("INBOX") == "  1: 2 couplets by Asad\nOK 1 of 1 waiting"
    expect submit("poet", ghalib[..4]) == "OK receipt 1"
    set_key("poet", key_a)
    expect submit("poet", ghalib[..4]) == "OK receipt 3"
    expect statuses(as_editor("RETURN 1 Again.\nSELECT 1")) == ["ERR no_key", "OK poem 1"]
  })
}

// The desk wrote these before it refused repeats. Asad had sent four lines twice, with key A.
const doubled = embed "doubled/"

test "a poem that was saved doubled stays as it is, and can be revised" {
  with_server_on(doubled, () => {
    lines = ghalib[..4].repeat(2)
    expect as_editor("RETURN 1 It's doubled.") == "OK poem 1 returned"
    set_key("poet", key_a)
    expect send("poet", "REVISE 1").starts_with("  revises: 1\n{numbered(lines)}\n")
    expect send("poet", "SUBMIT Asad").starts_with("ERR repeated Couplet 3 repeats couplet 1.")

    for n in 5..=8 { _ = send("poet", "WITHDRAW {n}") }
    expect send("poet", "SUBMIT Asad") == "OK receipt 2"
    expect status_of("poet", 1).ends_with("  revised as: 2\n{khafif_form}\n{numbered(lines)}")
  })
}
