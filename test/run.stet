// Runs the built server over real sockets, with the largest table, the largest poem and many poets
// at once. Tests of behavior, races and failures are in src/.
//
// It starts in an empty folder, with the program's path in PROGRAM and a free port in PORT.
import exec
import io
import net
import settings
import tasks
import unix
import server/listener

const token: Literal = "0123456789abcdef0123456789abcdef"
const key = "k".repeat(64)

// One meter of 64 syllables and 4,096 patterns, which differ only near the end.
fn largest_table() -> Text { "largest {"=".repeat(52)}{"(=|-)".repeat(12)}\n" }

// Meters with the longest names, and `gap` spaces after each of their 64 syllables. The first is
// all long syllables, and the others all short.
fn table_of(meter_count: Size, gap: Size) -> Text {
  List
    .filled_by(meter_count, n => {
      syllable = "{if n == 0 { "=" } else { "-" }}{" ".repeat(gap)}"
      "m{n.zero_pad(39)} {syllable.repeat(64)}\n"
    })
    .join("")
}

// A line of 64 words and 400 bytes. With the mark "-", it fits only the table's last pattern.
// Couplets differ only in their very last word, so they take the longest to tell apart.
fn largest_line(place: Int, mark: Str) -> Text {
  number = if place % 2 == 0 { 0 } else { place }
  stem = number.to_radix(2, 19).replace("0", "g").replace("1", "p")
  "abab= ".repeat(52) + "abab{mark} ".repeat(11) + "{stem}ul{mark}"
}

fn read_reply(edit client: listener.Connection) -> Text {
  var reply = ""
  loop {
    line = client.read_line(4 << 20).utf8_lossy()
    reply.add(line)
    if not line.starts_with(" ") { return reply }
    reply.add("\n")
  }
}

fn ask(edit client: listener.Connection, request: Str, wanted: Str) -> Text {
  client.send("{request}\n")
  reply = read_reply(edit client)
  if not reply.contains(wanted) { panic("wanted {wanted}, but got {reply}") }
  reply
}

fn with_client<E>(port: net.Port, talk: fn(edit listener.Connection) fails E) {
  socket = net.connect("127.0.0.1", port)
  var client = listener.wrap_outgoing(socket.id(), 60s)
  _ = read_reply(edit client)
  talk(edit client)
}

fn type_in(edit client: listener.Connection, line_count: Int, mark: Str) {
  for place in 0..line_count {
    _ = ask(edit client, "LINE {largest_line(place, mark)}", "OK line {place + 1}")
  }
}

fn with_server<E>(port: net.Port, work: fn() fails E) {
  program = Env.get("PROGRAM") else panic("PROGRAM isn't set")
  command = exec.any_program(program, ["--listen", "127.0.0.1:{port}", "--meters", "meters.txt"])
  editors = exec.EnvVar { name: "EDITORS", value: "hali:{token}" }
  how = exec.Start { output: :pipe, error: :inherit, settings: [editors] }
  :started(server) = exec.start(command, how) else panic("the server didn't start")
  if Exec.stream(server, :output)?.next() is none { panic("the server didn't start") }

  work()

  // On Windows, :term is a kill.
  stopped = exec.stop(server, :term, 10s)
  if stopped is not :exited(0) and Process.system() is not :windows {
    panic("the server didn't stop cleanly")
  }
}

// Submits the page, has it returned with the longest note, and files it again as a revision. It
// needs a key and an editor's sign-in. `shown` is a part of the poem that each reply has to
// include.
fn submit_and_revise(edit client: listener.Connection, poet: Str, shown: Str) {
  receipt = ask(edit client, "SUBMIT {poet}", "OK receipt ").trim_prefix("OK receipt ")
  _ = ask(edit client, "RETURN {receipt} {"n".repeat(400)}", "OK poem {receipt} returned")
  for verb in ["READ", "STATUS", "REVISE"] { _ = ask(edit client, "{verb} {receipt}", shown) }
  revision = ask(edit client, "SUBMIT {poet}", "OK receipt ").trim_prefix("OK receipt ")
  _ = ask(edit client, "STATUS {receipt}", "\n  revised as: {revision}\n")
}

// Gives each command when its reply is at its longest. Each has to be answered in full, and the
// poet's draft has to last until it's filed.
fn try_longest_replies(edit client: listener.Connection, meter_count: Size, poet: Str) {
  _ = ask(edit client, "KEY {key}", "OK key set")
  _ = ask(edit client, "EDITOR {token}", "OK Welcome.")

  // This line fits every meter but the first, and each of the 99 before it ruled them all out.
  type_in(edit client, 99, "=")
  for request in ["LINE {largest_line(99, "-").replace("=", "-")}", "FIX 1 a-", "SHOW"] {
    repair = ask(edit client, request, "\nREPAIR line 100")
    if repair.count(", 98, 99 ruled out\n") != meter_count - 1 { panic("a note is missing") }
  }

  listing = ask(edit client, "METERS", "\nOK 1 of {meter_count} remain")
  if listing.count("\n") != meter_count { panic("a meter is missing") }
  _ = ask(edit client, "FIX {largest_line(99, "=")}", "\nOK line 100")
  _ = ask(edit client, "MOVE 50 1", "\nOK line 101 is next")
  submit_and_revise(edit client, poet, "  100: {largest_line(97, "=")}\n")

  // The withdrawal restores every meter, and this poem keeps them all.
  last_meter = "m{(meter_count - 1).zero_pad(39)}"
  type_in(edit client, 1, "=")
  _ = ask(edit client, "WITHDRAW 1", "{last_meter}\nOK withdrew line 1")
  for place in 0..2 {
    line = largest_line(place, "~").replace("=", "~")
    _ = ask(edit client, "LINE {line}", "{last_meter}\n")
  }

  _ = ask(edit client, "MOVE 1 1", "{last_meter}\n")
  submit_and_revise(edit client, poet, "{last_meter}\n")
}

fn main() {
  port = settings.port("PORT") else panic("PORT isn't set")
  io.save("meters.txt", largest_table())
  if largest_line(0, "-").size != 400 { panic("the line isn't the largest") }

  with_server(port, () => {
    with_client(port, client => {
      type_in(edit client, 100, "-")
      _ = ask(edit client, "SHOW", "  100: abab=")
      _ = ask(edit client, "MOVE 1 50", "  100: abab=")
      _ = ask(edit client, "WITHDRAW 100", "OK withdrew line 100")
      _ = ask(edit client, "LINE {largest_line(99, "-").replace("=", "-")}", "syllable 52, ")
      _ = ask(edit client, "FIX 1-52 {"abab= ".repeat(52)}", "OK line 100")

      // This repeat is the last that's looked for, and the name's marks fill a whole command.
      submit = "SUBMIT {"n".repeat(200)}{"\u{200f}".repeat(97)}\u{61c}"
      for (place, wanted) in [(99, "Couplet 50 repeats couplet 49."), (1, "OK receipt 1")] {
        _ = ask(edit client, "WITHDRAW 100", "OK withdrew line 100")
        _ = ask(edit client, "LINE {largest_line(place, "-")}", "OK line 100")
        _ = ask(edit client, "LINE {"a".repeat(1 << 20)}", "ERR too_long ")
        _ = ask(edit client, submit, "ERR left_out ")
        _ = ask(edit client, "SHOW", "  100: abab=")
        _ = ask(edit client, submit, wanted)
      }
    })

    _ = tasks.map_index(120, i => with_client(port, client => {
      type_in(edit client, 10, "=")
      _ = ask(edit client, "SUBMIT poet {i}", "OK receipt ")
    }))
  })

  with_server(port, () => with_client(port, client => {
    _ = ask(edit client, "EDITOR {token}", "OK Welcome.")
    _ = ask(edit client, "INBOX", "OK 100 of 121 waiting")
    _ = ask(edit client, "READ 1", "  100: {largest_line(1, "-")}\n")
    _ = ask(edit client, "REMOVE 1", "OK removed poem 1")

    // This fills a page of each list with the largest poems.
    _ = ask(edit client, "KEY {key}", "OK key set")
    type_in(edit client, 100, "=")
    for receipt in 122..222 {
      _ = ask(edit client, "SUBMIT {"n".repeat(200)}", "OK receipt {receipt}")
      _ = ask(edit client, "RETURN {receipt} Again.", "OK poem ")
      _ = ask(edit client, "REVISE {receipt}", "\nOK line 101 is next")
    }

    _ = ask(edit client, "MINE", "\nOK 100 of 100 yours")
    _ = ask(edit client, "ANSWERED", "\nOK 100 of 100 answered")
  }))

  // A table can be large by its number of meters, by the width of its rows, or by both.
  for (meter_count, gap) in [(2, 0), (2, 30_000), (256, 250), (4_096, 0), (4_096, 7)] {
    io.save("meters.txt", table_of(meter_count, gap))
    with_server(port, () => with_client(port, client => {
      try_longest_replies(edit client, meter_count, "poet of {meter_count} by {gap}")
    }))
  }
}
