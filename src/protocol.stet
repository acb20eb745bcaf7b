// Parses what a client sends into a request.
import ./reply { Refusal }

pub const max_request_size = 500

// The names are the protocol's, and HELP lists the rows.
table Verb | arguments: Str | purpose: Str {
  meters   | ""             | "list the editor's meters"
  help     | ""             | "list the commands"
  quit     | ""             | "leave"
}

pub type Request = meters | help | quit

pub fn parse(bytes: [u8]) -> Request {
  (word, rest) = bytes.trim().cut(' ')
  verb = Verb.from_name(word.utf8_lossy().lower_ascii()) else fail Refusal.unknown
  argument = (rest else []).trim().utf8() else fail Refusal.usage
  if verb.arguments.is_empty() and not argument.is_empty() { fail Refusal.usage }

  match verb {
    :meters => :meters
    :help => :help
    :quit => :quit
  }
}

pub fn help() -> List<Text> {
  Verb.all.map(verb => "{verb.name.upper_ascii()} {verb.arguments}".pad_end(22) + verb.purpose)
}
