// reminders INSTRUCTIONS [--from DATE] [--until DATE | --days N]

import cli
import io
import system
import time { Date }
import zone
import extra/mbox
import ./book { Book }
import ./inbox { Inbox }
import ./orders { Horizon }
import ./report

const default_days = 365

// Expands the standing orders in an mbox of instruction emails into dated reminders.
data Options {
  instructions: cli.File,
  first: Date?,  // the first day to cover (default: today)
  last: Date?,   // the last day to cover
  days: Days?,   // how many days to cover, in place of --until (default: 365)
} where last is none or days is none, "give --until or --days, and not both"

Options is cli.Cli {
  instructions as "INSTRUCTIONS", first as "--from DATE", last as "--until DATE"
}

type Days = Int where it >= 1, "must be at least 1"

type Failure = rejected(inbox.Rejected) | cannot_start(Text) | cannot_write(Text)

fn main() -> u8 {
  options = cli.read<Options>("reminders") catch e { return cli.report(e) }
  run(options) catch failure { return explain(failure) }
  0
}

fn run(options: Options) {
  local_zone = zone.local(system.time_zone()) catch e { fail Failure.cannot_start("{e}") }
  horizon = choose_horizon(options, local_zone.to_local(Clock.now()).date)
  all_orders = read_book(options.instructions).orders()

  io.with_stdout(add => add(report.table_of(all_orders, horizon))) catch e {
    fail Failure.cannot_write("the table is incomplete: {e.reason}")
  }
}

fn choose_horizon(options: Options, today: Date) -> Horizon {
  first = options.first else today
  last = options.last
    else first.plus_days((options.days else default_days) - 1)
    else fail Failure.cannot_start("the horizon runs past the year 9999")
  if last < first {
    fail Failure.cannot_start("--until is before the first day, {first}")
  }

  Horizon { first, last }
}

fn read_book(file: cli.File) -> Book {
  saved = read_inbox(file.path()) catch e {
    fail Failure.cannot_start(match e {
      io.Error(cause) => "{file.text()}: {cause.reason}"
      else => "{file.text()}: {e}"
    })
  }

  saved.book() catch rejected { fail Failure.rejected(rejected) }
}

fn read_inbox(path: Path) -> Inbox {
  var saved = Inbox()
  for_each_message(path, message => saved.add(message))
  saved
}

// Holds one email at a time, since they may have large attachments.
fn for_each_message<E>(path: Path, handle: fn(take mbox.Message) fails E) {
  var file = io.reader(path), reader = mbox.Reader.new()
  reader.max_message_bytes = system.no_limit
  while reader.next(() => file.next()) is some(message) { handle(message) }
}

// Prints the failure, and returns the exit code.
fn explain(failure: Failure) -> u8 {
  match failure {
    :rejected(rejected) => {
      for complaint in rejected.complaints { complain("{complaint}") }
      complain("nothing was written: correct or delete those emails, and run this again")
      1
    }
    :cannot_start(message) => {
      complain(message)
      2
    }
    :cannot_write(message) => {
      complain(message)
      3
    }
  }
}

fn complain(message: Str) { Log.line("reminders: {system.unquoted_line(message)}") }
