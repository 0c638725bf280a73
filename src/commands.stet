// What each command does. They fail if the site's files can't be read or saved.
//
// Printing may block, so nothing is printed while the site is locked.
import error
import ./booking_numbers
import ./coverage { Window }
import ./grants { Grant, approve, grant, take_turn_or_refuse }
import ./health { check_health, has_recorded, record, record_dead_script }
import ./ledger { Booking, Slot }
import ./outcomes { Exit, Refused, refusal }
import ./overview
import ./programs
import ./report { tell }
import ./requests { Request, expect_acceptable, no_booking }
import ./search
import ./site
import ./slots
import ./store { Store }
import ./survey { expect_known_bookings, read_facts }
import ./ties
import ./turns { Busy }
import ./waiting { grant_booked }

pub fn init(folder: Path) -> Exit {
  map = site.read_map(folder)
  _ = site.read_power_cuts(folder, map)
  created = store.create(folder, map.collectors.keys())
  if not created.outages.is_empty() {
    tell("this site's record was lost, so each collector counts as down until it passes its check")
  }

  if created.last_booking > 0 {
    tell("any bookings were lost with it, and have to be made again")
  }

  :ok
}

pub fn ask(folder: Path, request: Request) -> Exit {
  claim if fails Refused(_) { approve failed Refused(_) }

  // It saves nothing. All that it may make is the empty folders that are locks.
  claim never uses files except [
    files.read,
    store.lock,
    turns.take_turn,
    turns.is_taken,
    ties.find_broken,
  ]

  locked = store.lock(folder)
  approval = approve(folder, locked, request)
  _ = take approval
  _ = take locked
  tell("{request.collector} could be taken offline now, but nothing is reserved")
  :ok
}

pub fn run(folder: Path, request: Request, script: [Text]) -> Exit {
  claim if fails Refused(_) { approve failed Refused(_) or grant_booked failed Refused(_) }

  programs.expect_runnable(script)

  // Only the script's name is recorded, since its arguments may be secret.
  name = script[0]
  collector = request.collector
  Grant { turn, is_early, start_by } = if request.booking is none {
    grant(folder, request, name)
  } else {
    grant_booked(folder, request, script)
  }

  ties.renew(folder, turn)
  early = if is_early { "starts early, and " } else { "" }
  tell("granted: {collector} {early}counts as down until it passes its check")
  :failed(how) = programs.run_script(script, turn, start_by) else return check_health(folder, turn)

  // There's no check here. A script that died may have set off a reboot that is still to come.
  record(folder, collector, :script_failed(name, how))
  tell("{collector} stays down until it passes its check, since {name} {how}")
  :script_failed
}

// No slot reaches past the last whole second that a Moment can hold.
const end_of_time = Moment.from_seconds(576_460_752_303)

pub fn book(
  folder: Path,
  collector: Str,
  duration: Duration,
  reason: Str,
  from: Moment?,
  within: Duration,
) -> Exit {
  require duration > 0s and within >= 0s
  claim if succeeds { Store.save returned _ }

  // The one new booking is what was asked for, and is acceptable by facts that were read under the
  // same hold of this site's lock.
  claim before Store.save(saving, saved) {
    last read_facts(read_from, reading) returned facts
      and read_from == folder
      and reading.is_same_hold(saving)
      and saved.bookings.get(facts.ledger.last_booking + 1) is some(added)
      and (every number, _ in saved.bookings { number <= facts.ledger.last_booking + 1 })
      and added.slot.collector == collector
      and added.slot.window.until
        == min(added.slot.window.from + duration.round_up(1s), end_of_time)
      and facts.now <= (from else facts.now)
      and is_within(
        added.slot.window.from,
        from?.round_up(1s) else facts.now.round_down(1s),
        within,
      )
      and slots.is_acceptable(facts, added.slot)
  }

  locked = store.lock(folder)
  facts = read_facts(folder, locked)
  facts.map.expect_collector(collector, "the command")
  expect_known_bookings(facts)
  if (from else facts.now) < facts.now { fail error.other("--from is in the past") }
  first = from?.round_up(1s) else facts.now.round_down(1s)
  last = min(first + within, end_of_time - 1s)
  length = duration.round_up(1s)

  // If there's no slot to be had, judging the first one says why.
  start = search.earliest_start(facts, collector, length, first, last, 1s) else first
  slot = Slot { collector, window: Window { from: start, until: min(start + length, end_of_time) } }
  expect_acceptable(facts, slot)
  var recorded = take facts.ledger
  number = recorded.book(Booking { slot, reason }, facts.now)
  booking_numbers.record(locked, number)
  locked.save(recorded)
  _ = take locked
  report.print("{number} {report.format_time(start)} {report.format_time(slot.window.until)}")
  :ok
}

spec fn is_within(start: Moment, first: Moment, within: Duration) -> Bool {
  first <= start <= first + within
}

// It doesn't read the map, which the booking's collector may have left.
pub fn cancel(folder: Path, number: Int) -> Exit {
  claim if succeeds {
    last Store.save(_, saved) returned _ and not saved.bookings.has(number)
  }

  locked = store.lock(folder)
  var recorded = locked.load()
  if not (recorded.bookings.get(number) is some(booking) and booking.is_current(Clock.now())) {
    fail no_booking(number)
  }

  recorded.end_booking(number)
  locked.save(recorded)
  :ok
}

// Records an outage that nobody asked for. It has happened already, so it's never refused.
pub fn mark_down(folder: Path, collector: Str, reason: Str) -> Exit {
  claim if succeeds { has_recorded(collector) }

  site.read_map(folder).expect_collector(collector, "the command")
  record(folder, collector, :reported(reason))
  tell("{collector} counts as down until it passes its check")
  :ok
}

// Lets a collector be checked, although its script has left these processes running.
pub fn release(folder: Path, collector: Str, daemons: [Int]) -> Exit {
  site.read_map(folder).expect_collector(collector, "the command")
  turns.release(store.lock(folder), collector, daemons) catch Busy(busy) {
    fail refusal(collector, busy)
  }

  tell("{collector} can be checked now")
  :ok
}

pub fn check(folder: Path, collector: Str) -> Exit {
  site.read_map(folder).expect_collector(collector, "the command")
  locked = store.lock(folder)
  turn = take_turn_or_refuse(locked, collector)
  record_dead_script(locked, collector)
  _ = take locked
  ties.renew(folder, turn)
  check_health(folder, turn)
}

pub fn status(folder: Path, ahead: Duration) -> Exit {
  // It saves nothing. All that it may make is the empty folders that are locks.
  claim never uses files except [files.read, store.lock, turns.is_taken, ties.find_broken]

  for line in overview.status_lines(folder, ahead) { report.print(line) }
  :ok
}
