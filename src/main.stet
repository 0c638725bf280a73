// safe-offline SITE COMMAND
//
// Reads the command line, and turns each command's outcome into a message and an exit code.
import cli
import error
import exec
import io
import time
import ./commands
import ./grants
import ./ledger
import ./outcomes { Exit, Refused }
import ./programs
import ./report { tell }
import ./requests { Request }
import ./site
import ./store { Store }
import ./ties { Tie }
import ./trackers { Tracker }
import ./turns

// A script only starts once the outage that its command line asks for has been granted and saved.
claim before programs.run_script(script, turn, start_by) {
  last cli.read<Options> returned options
    and options.command is :run(collector, words, given)
    and words == script
    and collector == turn.collector
    and any grants.grant(folder, request, _) returned grant {
      folder == options.site.path()
        and request.collector == collector
        and request.duration == given.duration
        and request.booking == given.booking
        and request.may_be_early == given.early
        and start_by == grant.start_by
    }
}

// What's run as a collector's check is its entry in this site's map.
claim before programs.run_check(folder, turn, entry) {
  last site.read_map(from) returned map
    and from == folder
    and map.collectors.get(turn.collector) == entry
}

// A run's own check waits for its script to succeed. Other runs are kept off by `turns.take_turn`.
claim before programs.run_check {
  programs.run_script never called or last programs.run_script returned :succeeded
}

claim before programs.run_check(_, turn, _) { was_taken(turn) }
claim before programs.run_script(_, turn, _) { was_taken(turn) }

spec fn was_taken(turn: turns.Turn) -> Bool {
  any turns.take_turn(_, collector) returned _ { collector == turn.collector }
}

claim never uses io.remove_tree except [programs.run_script, commands.release]

claim never uses programs except [
  programs.expect_runnable,
  programs.run_script,
  programs.run_check,
  programs.start_copy,
  programs.outlives,
  programs.run_detached,
  Exec.standard_stream,
  Exec.pipe,
]

// The ledger is always that of the site on the command line, and so is the check.
claim before store.lock(folder) { is_site(folder) }
claim before programs.run_check(folder, _, _) { is_site(folder) }

spec fn is_site(folder: Path) -> Bool {
  last cli.read<Options> returned options and folder == options.site.path()
}

// The site stays locked from a load to its save. The first case is `init`, which has found that
// there's no ledger yet.
claim before Store.save(saving, _) {
  (last Store.has_ledger(looking) returned false and looking.is_same_hold(saving))
    or (last Store.load(loading) returned _ and loading.is_same_hold(saving))
}

// No command drops an outage, unless that collector has just passed its check.
claim before Store.save(_, saved) {
  (last Store.has_ledger returned false)
    or (last Store.load returned loaded and every name, _ in loaded.outages {
      saved.outages.has(name)
        or (last programs.run_check(_, turn, _) returned :succeeded and turn.collector == name)
    })
}

// A tie is only removed if it isn't broken, or once its collector's outage has been saved.
claim before ties.untie(untying, tie) {
  (last ties.find_broken(looking) returned broken
      and looking.is_same_hold(untying)
      and not broken.has(tie))
    or (last Store.save(saving, saved) returned _
      and saving.is_same_hold(untying)
      and saved.outages.has(tie.collector))
}

// No command drops a booking, unless its command line cancels or uses it, or it's past its end.
claim before Store.save(_, saved) {
  (last Store.has_ledger returned false)
    or (last Store.load returned loaded and every number, booking in loaded.bookings {
      saved.bookings.get(number) == booking
        or (last ledger.Ledger.end_booking(_, ended) returned _ and ended == number)
        or any Clock.now returned now { booking.slot.window.until <= now }
    })
}

claim before ledger.Ledger.end_booking(_, number) {
  last cli.read<Options> returned options and match options.command {
    :cancel(cancelled) => cancelled == number
    :run(_, _, given) => given.booking == number
    else => false
  }
}

claim never uses ledger.Ledger.book except [commands.book]

// Times are printed to the second, so a new slot has no fraction that its team wouldn't see.
claim before ledger.Ledger.book(_, booking, now) {
  if now >= Moment.epoch() {
    booking.slot.window.from.micros() % 1_000_000 == 0
      and booking.slot.window.until.micros() % 1_000_000 == 0
  }
}

// A run starts one script at most, so a booking does.
claim before programs.run_script { programs.run_script never called }

// No revision is used twice, so a check can tell that a fault has been reported since it began.
// Nor is a booking's number.
claim before Store.save(_, saved) {
  (last Store.has_ledger returned false)
    or (last Store.load returned loaded and saved.follows(loaded))
}

// Nothing else can change the ledger, or give up a lock while it still has the value that holds it.
claim never uses io.save except [Store.save]

claim never uses files except [
  files.read,
  io.save,
  io.lock,
  io.open,
  io.File.lock,
  io.make_folders,
  io.remove_tree,
  ties.untie,
  exec.run,
  exec.start_detached,
]

claim before io.remove_tree(removed, _) {
  last turns.script_path returned folder and folder == removed
}

// Takes a collector offline only while every substation keeps enough coverage.
data Options {
  site: cli.File,  // the folder that has coverage.json and power-cuts.json
  command: Command,
}

type Command =
  | run(collector: Text, script: Script, RunOptions)  // run a script that takes a collector offline
  | ask(collector: Text, AskOptions)  // say whether a collector could be taken offline now
  | book(collector: Text, Wish)  // book a slot in which to run a script
  | cancel(number: Int)  // end a booking
  | check(collector: Text)  // run a collector's health check, and record what it finds
  | down(collector: Text, Fault)  // record that a collector has failed
  | release(collector: Text, pids: Pids)  // say that a script left only these daemons
  | status(Forecast)  // list the outages and bookings, and warn of shortages
  | init  // start the record of outages, for a new site or after it was lost
  | witness(collector: Text, Tracker)  // only for this program's own use
  | detach(check: Script)  // only for this program's own use

data AskOptions {
  duration: Length,  // how long the script and the health check may take, such as 45m
}

data RunOptions {
  duration: Length,  // how long the script and the health check may take, such as 45m
  booking: Int?,     // wait for this booking's slot, and run in it
  early: Bool,       // start before that slot, as soon as the collector can be taken offline
} where not early or booking is not none, "--early needs --booking"

data Wish {
  duration: Length,       // how long the slot is, such as 2h
  reason: Text,           // what it's for, for status to show
  from: time.Timestamp?,  // its earliest start, such as 2027-03-01T17:00:00+02:00, or else now
  within: Leeway = 0s,    // how much later than that it may start
}

data Fault {
  reason: Text,  // what is wrong, for status to show
}

data Forecast {
  ahead: Length = 24h,  // how far ahead to look for power cuts
}

type Script = List<Text> where it.size > 0, "has to name a program"
type Pids = List<Int> where it.size > 0, "has to name a process"
type Length = Duration where it > 0s, "has to be longer than 0s"
type Leeway = Duration where it >= 0s, "can't be negative"

Options is cli.Cli { site as "SITE", command as "COMMAND" }
AskOptions is cli.Cli { duration as "--for DURATION" }

RunOptions is cli.Cli { duration as "--for DURATION", booking as "--booking NUMBER" }

Wish is cli.Cli {
  duration as "--for DURATION",
  reason as "--reason TEXT",
  from as "--from TIME",
  within as "--within DURATION"
}

Fault is cli.Cli { reason as "--reason TEXT" }
Forecast is cli.Cli { ahead as "--ahead DURATION" }

// A Moment has no nanoseconds, and dropping them would keep `--from` from being rounded up.
fn first_moment_from(given: time.Timestamp) -> Moment {
  moment = given.moment()
  if time.Timestamp.of(moment) < given { moment + 1us } else { moment }
}

fn perform(options: Options) -> u8 {
  folder = options.site.path()
  exit: Exit = match options.command {
    :run(collector, script, RunOptions { duration, booking, early }) =>
      commands.run(folder, Request { collector, duration, booking, may_be_early: early }, script)
    :ask(collector, AskOptions { duration }) =>
      commands.ask(folder, Request { collector, duration })
    :book(collector, wish) => {
      from = wish.from.map(given => first_moment_from(given))
      commands.book(folder, collector, wish.duration, wish.reason, from, wish.within)
    }
    :cancel(number) => commands.cancel(folder, number)
    :check(collector) => commands.check(folder, collector)
    :down(collector, fault) => commands.mark_down(folder, collector, fault.reason)
    :release(collector, pids) => commands.release(folder, collector, pids)
    :status(forecast) => commands.status(folder, forecast.ahead)
    :init => commands.init(folder)
    :witness(collector, tracker) => ties.witness(folder, Tie { collector, tracker })
    :detach(check) => return programs.run_detached(check)
  }

  exit.code
}

pub fn main() -> u8 {
  options = cli.read<Options>("safe-offline", reject_repeats: true) catch e { return cli.report(e) }
  perform(options) catch e {
    exit: Exit = match e {
      Refused(refused) => {
        for reason in refused.reasons { tell("refused: {reason}") }
        :refused
      }
      io.Error(cause) => {
        tell("{cause}")
        :error
      }
      error.Error(cause) => {
        tell("{cause}")
        :error
      }
    }

    exit.code
  }
}
