// A scene runs the real main, with the table in meters.txt, on a simulated network, disk and clock.
// Those here are about starting, stopping and connections. The rest are in scenes/, by subject.
import net
import server/scenarios { checkpoint, run_command, send_sigterm, wait, write_bytes }
import ./samples { editors_table, ghalib }
import ./scenes/client {
  as_editor, greeting, line_commands, receive, send, statuses, token, type_in,
}

with scenarios

pub fn with_server(scenario: fn()) { with_server_on([], scenario) }

pub fn with_server_on(saved: [(Str, [u8])], scenario: fn()) {
  scenarios.run(
    main,
    settings: ["EDITORS=hali:{token}", "--listen", "127.0.0.1:8090", "--meters", "meters.txt"],
    files: [("meters.txt", editors_table)] + saved,
    scenario,
  )
}

test "a poet is greeted, reads the editor's table and leaves" {
  with_server(() => {
    expect receive("poet") == greeting

    listing = send("poet", "meters")
    expect listing.contains("\n  * khafif               (=|-) - = = / - = - = / (=|- -) = (|-)\n")
    expect listing.ends_with("\nOK 24 of 24 remain, marked *")
    expect send("poet", "HELP").contains("  QUIT ")

    goodbye = write_bytes("poet", "QUIT\n", 1s)
    expect goodbye.bytes() == "BYE Khuda hafiz.\n"
    expect goodbye.is_closed()
  })
}

test "each connection has a poem of its own" {
  with_server(() => {
    expect send("asad", "LINE {ghalib[0]}") == "  meters: khafif\nOK line 1"
    expect send("mir", "SHOW").ends_with("OK line 1 is next")
    expect send("asad", "SHOW").ends_with("OK line 2 is next")
  })
}

test "a bad table stops the server from starting" {
  scenarios.run(main, autostart: false, files: [("bad.txt", "one = =\ntwo = x\n")], () => {
    ended = run_command("--listen 127.0.0.1:8090 --meters bad.txt")
    expect ended.exit_code == 2
    expect ended.stderr.contains("line 2: a pattern is made of")
  })
}

test "a first line that isn't a command closes the connection, and the next isn't run" {
  with_server(() => {
    reply = write_bytes("stranger", "EHLO example.com\nMETERS\n", 1s)
    expect reply.bytes() == "{greeting}ERR unknown That isn't a command. Try HELP.\n"
    expect reply.is_closed()
  })
}

test "a row that isn't a command closes the connection, until one has had good arguments" {
  (first, refusal, stays_open) = each(
    (concat(["LINE dil", [0xa0]]), "ERR usage", false),
    (concat(["KEY short"]), "ERR bad_key", false),
    (concat(["MOVE 2"]), "ERR usage", false),
    (concat(["MINE"]), "ERR no_key", true),
  )
  with_server(() => {
    expect statuses(send("poet", first)) == [refusal]
    reply = write_bytes("poet", "HLEP\n", 1s)
    expect reply.bytes() == "ERR unknown That isn't a command. Try HELP.\n"
    expect reply.is_closed() == not stays_open
  })
}

test "a first row that's empty or too long closes the connection" {
  (row, refusal) = each((Text(""), "ERR unknown"), ("a".repeat(501), "ERR too_long"))
  with_server(() => {
    reply = write_bytes("stranger", "{row}\nMETERS\n", 1s)
    expect statuses(reply.bytes().utf8_lossy().trim_prefix(greeting)) == [refusal]
    expect reply.is_closed()
  })
}

test "a later slip is refused, and the dialogue goes on" {
  with_server(() => {
    expect send("poet", "SUBMIT").starts_with("ERR bad_name ")
    expect send("poet", "HELP").ends_with("OK")
    expect send("poet", "HLEP").starts_with("ERR unknown ")
    expect send("poet", "QUIT now").starts_with("ERR usage ")
    expect send("poet", "QUIT".pad_start(501))
      == "ERR too_long A command may have 500 bytes at most."
    expect send("poet", "QUIT".pad_start(500)) == "BYE Khuda hafiz."
  })
}

// These are refused before they reach the session, so its claims don't cover them.
test "a request that can't be read, or is for editors, leaves the draft and its repair alone" {
  with_server(() => {
    type_in("poet", ghalib[..3])
    expect send("poet", "LINE dil=").contains("\nREPAIR ")
    before = send("poet", "SHOW")
    for request in [
      "",
      "HLEP",
      "WITHDRAW two",
      "MOVE 2",
      "NEW poem",
      "SUBMIT",
      "NEW".pad_end(501),
      "READ 1",
    ] {
      expect send("poet", request).starts_with("ERR ")
      expect send("poet", "SHOW") == before
    }
  })
}

test "a row with no newline isn't run, even when its sender has finished" {
  with_server(() => {
    socket = net.connect("127.0.0.1", 8090)
    expect Net.write(socket, "{line_commands(ghalib[..2])}\nSUBMIT Asad") is :sent
    Net.shutdown(socket)

    var replies = List<u8>()
    while Net.read(socket, edit replies, 4096) is :ok(_) {}
    expect replies.ends_with("\nOK line 2\n")
    expect as_editor("INBOX") == "OK 0 of 0 waiting"
  })
}

test "a poet may think for half an hour" {
  with_server(() => {
    _ = send("poet", "HELP")
    wait(29m)
    expect send("poet", "HELP").ends_with("OK")
    wait(31m)
    expect receive("poet") == "BYE The desk has waited too long.\n"
  })
}

test "a command that has begun has five minutes to arrive" {
  with_server(() => {
    _ = send("poet", "HELP")
    _ = write_bytes("poet", "LINE dil", 1s)
    wait(4m)
    expect receive("poet") == ""
    wait(2m)
    expect receive("poet") == "BYE The desk has waited too long.\n"
  })
}

test "a shutdown doesn't wait for an idle poet" {
  with_server(() => {
    _ = send("poet", "HELP")
    since = checkpoint()
    send_sigterm()
    expect since.exit_codes() == [0]
    expect checkpoint().at - since.at < 1000
    expect receive("poet") == "BYE The desk is closing.\n"
  })
}
