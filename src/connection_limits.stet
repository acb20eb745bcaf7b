// The time and the memory that each connection is allowed.
import tasks
import server/listener
import ./draft { max_lines }
import ./meters { Meter }

// A connection that runs out of memory loses its poem, and how much it needs depends on the table.
// The longest replies have a row for each meter, with its notation or with the numbers of all the
// lines that ruled it out.
pub fn options_for(meters: [Meter]) -> listener.Options {
  listing_size = meters.sum(meter => meter.name.size + meter.notation.size + 5 * max_lines)
  listener.Options {
    idle_timeout: 30m,  // A poet may think for a long time about one line.
    request_read_timeout: 5m,
    shutdown_timeout: 4s,
    files_per_connection: 0,

    // The largest poem takes about 1.2 MB. A few copies of a reply are held while it's sent, and
    // more while it's built.
    memory_per_connection: 1_500_000 + 4 * listing_size,
    limits: tasks.Limits { cpu: :per_slice(10s), memory: (8 << 20) + 16 * listing_size },
  }
}
