// reminders INSTRUCTIONS --out FILE [--from DATE] [--until DATE | --days N]
//           [--notice N] [--closed FILE]

import cli
import io
import system
import time { Date }
import zone
import extra/mbox
import ./book { Book }
import ./inbox { Inbox }
import ./letters
import ./listings { Listing, Policy }
import ./marks
import ./notice { NoticeDays }
import ./orders { Horizon }
import ./report
import ./workdays { Workdays }

const default_days = 365

// Expands the standing orders in an mbox of instruction emails into dated reminders.
data Options {
  instructions: cli.File,
  out: cli.File,        // the mbox of reminders to write, which replaces the last run's
  first: Date?,         // the first day to cover (default: today)
  last: Date?,          // the last day to cover
  days: Days?,          // how many days to cover, in place of --until (default: 365)
  notice: NoticeDays?,  // how many working days ahead to remind, unless an order gives its own
  closed: cli.File?,    // the days on which the office is closed, a date or a range on each line
} where last is none or days is none, "give --until or --days, and not both"

Options is cli.Cli {
  instructions as "INSTRUCTIONS",
  out as "-o --out FILE",
  first as "--from DATE",
  last as "--until DATE",
  closed as "--closed FILE"
}

type Days = Int where it >= 1, "must be at least 1"

type Failure = rejected(inbox.Rejected) | cannot_start(Text) | cannot_write(Text)

fn main() -> u8 {
  options = cli.read<Options>("reminders") catch e { return cli.report(e) }
  run(options) catch failure { return explain(failure) }
  0
}

fn run(options: Options) {
  claim before io.save_with(path, _, _) {
    read_book returned _ and check_replaceable(path) returned _
  }

  // The file is checked again once the reminders have been worded, however long that took.
  claim after letters.write_mbox returned _ { check_replaceable called }

  claim never uses files except [files.read, io.save_with]

  local_zone = zone.local(system.time_zone()) catch e { fail Failure.cannot_start("{e}") }
  horizon = choose_horizon(options, local_zone.to_local(Clock.now()).date)
  policy = choose_policy(options)
  all_orders = read_book(options.instructions).orders()
  listings = all_orders.map(order => Listing(order, horizon, policy)) catch e {
    fail Failure.cannot_start("the reminder for {e.due} would be dated before the year 0")
  }

  out = options.out.path()
  {
    check_replaceable(out)
    io.save_with(out, add => {
      letters.write_mbox(listings, local_zone, add)
      check_replaceable(out)  // Mail may have been delivered in the meantime.
    })
  } catch e {
    fail Failure.cannot_write(match e {
      io.Error(cause) => "{options.out.text()}: {cause.reason}"
      else => "{options.out.text()} holds something other than reminders, so it wasn't replaced"
    })
  }

  io.with_stdout(add => add(report.table_of(listings, horizon))) catch e {
    fail Failure.cannot_write("the table is incomplete: {e.reason}")
  }
}

fn choose_horizon(options: Options, today: Date) -> Horizon {
  first = options.first else today
  last = options.last
    else first.plus_days((options.days else default_days) - 1)
    else fail Failure.cannot_start("the horizon runs past the year 9999")
  if last < first {
    fail Failure.cannot_start("--until is before the first day, {first}")
  }

  Horizon { first, last }
}

fn choose_policy(options: Options) -> Policy {
  file = options.closed else return Policy { notice: options.notice }
  workdays = Workdays.parse(io.reader(file.path()).read_all()) catch e {
    fail Failure.cannot_start(match e {
      io.Error(cause) => "{file.text()}: {cause.reason}"
      else => "{file.text()}: {e}"
    })
  }

  Policy { workdays, notice: options.notice else 0 }
}

fn read_book(file: cli.File) -> Book {
  claim if succeeds { last Inbox.book returned book and identical(result, book) }

  saved = read_inbox(file.path()) catch e {
    fail Failure.cannot_start(match e {
      io.Error(cause) => "{file.text()}: {cause.reason}"
      else => "{file.text()}: {e}"
    })
  }

  saved.book() catch rejected { fail Failure.rejected(rejected) }
}

fn read_inbox(path: Path) -> Inbox {
  var saved = Inbox()
  for_each_message(path, message => saved.add(message))
  saved
}

type OtherMail {}

// A slip in --out could otherwise wipe out the instructions, or somebody's inbox.
fn check_replaceable(path: Path) {
  if io.stat(path)?.kind is not some(:file) { return }
  for_each_message(path, message => {
    if not (letters.is_reminder(message) or marks.kind_of(message) is :folder_data) {
      fail OtherMail {}
    }
  })
}

// Holds one email at a time, since they may have large attachments.
fn for_each_message<E>(path: Path, handle: fn(mbox.Message) fails E) {
  var file = io.reader(path), reader = mbox.Reader.new()
  reader.max_message_bytes = system.no_limit
  while reader.next(() => file.next()) is some(message) { handle(message) }
}

// Prints the failure, and returns the exit code.
fn explain(failure: Failure) -> u8 {
  match failure {
    :rejected(rejected) => {
      for complaint in rejected.complaints { complain("{complaint}") }
      complain("nothing was written: correct or delete those emails, and run this again")
      1
    }
    :cannot_start(message) => {
      complain(message)
      2
    }
    :cannot_write(message) => {
      complain(message)
      3
    }
  }
}

fn complain(message: Str) { Log.line("reminders: {system.unquoted_line(message)}") }
