// airport-queue [--policy FILE] [EVENTS]
//
// Exits with 1 if any event was rejected, and with 2 if the options or a file can't be used.
import airport { Policy, Queue }
import cli
import io
import json
import ./protocol

// Runs an airport's driver queue. Reads one JSON event a line, and prints offers and notices.
data Options {
  events: cli.File?,  // the events, if they aren't on standard input
  policy: cli.File?,  // the queue policy, as JSON
}

Options is cli.Cli { events as "EVENTS" }

fn read_policy(file: cli.File?) -> Policy {
  named = file else return Policy {}
  json.decode_strict<Policy>(io.read(named.path()))
}

fn main() -> u8 {
  options = cli.read<Options>("airport-queue") catch e { return cli.report(e) }
  policy = read_policy(options.policy) catch e { return io.report(2, "airport-queue: policy: {e}") }

  var queue = Queue(policy), line_number = 0, rejected = 0
  io.reader_or_stdin(options.events?.path()).each_line(line => {
    line_number += 1
    if line.trim().is_empty() { return }
    if not protocol.handle(edit queue, line, line_number, reply => Console.print(reply)) {
      rejected += 1
    }
  }) catch e {
    return io.report(2, "airport-queue: {e}")
  }

  if rejected == 0 { 0 } else { io.report(1, "airport-queue: events rejected: {rejected}") }
}
