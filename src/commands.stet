// What each command does. They fail if the site's files can't be read or saved.
//
// Printing may block, so nothing is printed while the site is locked.
import error
import tasks
import ./coverage { PowerCuts, Window }
import ./ledger { Booking, Cause, Ledger, Slot }
import ./programs
import ./report { tell }
import ./search
import ./site { CoverageMap }
import ./slots { Facts }
import ./store { Busy, Store, Tie, Turn }
import ./trackers

pub table Exit  | code: u8 {
  ok            | 0
  script_failed | 1
  error         | 2
  refused       | 3
  check_failed  | 4
}

// A request to take a collector offline, for this long from when it's granted. With a booking,
// that's in the booking's slot, or sooner if it may be early.
pub data Request {
  collector: Text,
  duration: Duration,
  booking: Int? = none,
  may_be_early: Bool = false,
}

fn Request.slot_from(self, now: Moment) -> Slot {
  Slot { collector: @collector, window: Window { from: now, until: now + @duration } }
}

// A request that can't be granted now, but may be later.
pub data Refused { reasons: List<Text> }

fn read_facts(folder: Path, locked: Store, ahead: site.Schedule? = none) -> Facts {
  // Each fact is read afresh, during this call, which borrows the lock throughout.
  claim if succeeds {
    (any site.read_map(from) returned map { from == folder and identical(map, result.map) })
      and (any site.read_power_cuts(from, _) returned cuts {
        from == folder and identical(cuts, result.cuts)
      })
      and (last Store.load(loading) returned loaded
        and loading.is_same_hold(locked)
        and identical(loaded, result.ledger))
      and (any Clock.now returned now { now == result.now })
  }

  claim if succeeds {
    (every name, _ in result.cuts { result.map.collectors.has(name) })
      and (every name, _ in result.ledger.outages { result.map.collectors.has(name) })
  }

  map = site.read_map(folder)
  cuts = site.read_power_cuts(folder, map, ahead)
  gather_facts(map, cuts, locked)
}

// Adds the ledger and the time to a map and a schedule. Finding out which scripts are running takes
// a while, and a booked run that's in its slot can do without that.
fn gather_facts(
  take map: CoverageMap,
  take cuts: PowerCuts,
  locked: Store,
  finds_scripts: Bool = true,
) -> Facts {
  recorded = locked.load()

  // Otherwise, renaming a collector that's down would make it count as available.
  for name, _ in recorded.outages { map.expect_collector(name, "outages.json") }

  running = if finds_scripts { running_scripts(recorded, locked) } else { Set<Text>() }
  Facts { map, cuts, ledger: recorded, running, now: Clock.now() }
}

fn running_scripts(recorded: Ledger, locked: Store) -> Set<Text> {
  var running = Set<Text>()
  for name, outage in recorded.outages {
    if outage.granted_until() is not none and locked.is_taken(name) { running.add(name) }
  }

  running
}

// Otherwise, renaming a collector would let other teams take its slots.
fn expect_known_bookings(facts: Facts) {
  for number, booking in facts.ledger.bookings {
    name = booking.slot.collector
    if booking.is_current(facts.now) and not facts.map.collectors.has(name) {
      fail error.other("booking {number} names {name}, which isn't a collector in the coverage map")
    }
  }
}

// Which right a request has to its time.
type Basis = unbooked | early(booking: Int) | in_slot(booking: Int, booked: Window)

// Fails unless the collector can be spared from now, by the rule for that kind of request.
fn judge(take facts: Facts, request: Request) -> Basis {
  slot = request.slot_from(facts.now)
  number = request.booking else {
    expect_known_bookings(facts)
    expect_acceptable(facts, slot)
    return :unbooked
  }

  // Before its slot, a booked run has no more right to the time than an unbooked one, except that
  // its own booking isn't in its way.
  booked = booked_window(facts.ledger, number, request.collector)
  if request.may_be_early and facts.now < booked.from {
    // That wouldn't end a booked run, so this one goes on waiting.
    expect_known_bookings(facts) catch e { fail Refused { reasons: ["{e}"] } }
    expect_acceptable(facts.without_booking(number), slot)
    return :early(number)
  }

  // In its slot, it's judged without regard to any bookings.
  var down = facts.ledger.down()
  down.add(request.collector)
  expect_coverage(facts, down, request.collector, slot.window)
  :in_slot(number, booked)
}

fn expect_acceptable(facts: Facts, slot: Slot) {
  claim if succeeds { slots.is_acceptable(facts, slot) }
  claim if fails { not slots.is_acceptable(facts, slot) }

  obstacles = facts.obstacles(slot)
  if obstacles.is_empty() { return }

  fail Refused {
    reasons: obstacles.map(obstacle => report.describe_obstacle(obstacle, slot, facts)),
  }
}

// Fails unless the collector's substations keep enough coverage, with these collectors down.
fn expect_coverage(facts: Facts, down: Set<Text>, collector: Str, window: Window) {
  claim if succeeds {
    coverage.is_safe(collector, facts.map.substations, down, facts.cuts, window)
  }

  claim if fails Refused(_) {
    not coverage.is_safe(collector, facts.map.substations, down, facts.cuts, window)
  }

  shortages = coverage.shortages_around(collector, facts.map.substations, down, facts.cuts, window)
  if shortages.is_empty() { return }

  reasons = shortages.map(shortage => {
    substation = facts.map.substations[shortage.substation]
    "it would leave {report.describe_shortage(shortage, substation, collector, down, facts.cuts)}"
  })

  fail Refused { reasons }
}

fn take_turn(locked: Store, collector: Str) -> Turn {
  locked.take_turn(collector) catch Busy(busy) { fail refusal(collector, busy) }
}

fn refusal(collector: Str, busy: Busy) -> Refused {
  Refused { reasons: [report.describe_busy(collector, busy)] }
}

pub fn init(folder: Path) -> Exit {
  map = site.read_map(folder)
  _ = site.read_power_cuts(folder, map)
  created = store.create(folder, map.collectors.keys())
  if not created.outages.is_empty() {
    tell("this site's record was lost, so each collector counts as down until it passes its check")
  }

  if created.last_booking > 0 {
    tell("any bookings were lost with it, and have to be made again")
  }

  :ok
}

// A request that can be granted, with the collector's turn, and the ledger without the booking that
// it uses. It borrows the lock, so it can't keep the turn from other requests once the site is open
// to them.
data Approval { locked: read Store, turn: Turn, recorded: Ledger, is_early: Bool, window: Window }

// Decides a request, and fails unless it can be granted.
fn approve(
  folder: Path,
  locked: Store,
  request: Request,
  ahead: site.Schedule? = none,
) -> Approval {
  // Nothing stricter than the request is judged, so a refusal is about this request.
  claim before expect_coverage(known, judged, asked, during) {
    (last read_facts(from, _) returned read and from == folder and identical(read, known))
      and asked == request.collector
      and during.from == known.now
      and during.until == known.now + request.duration
      and every name in judged { name == request.collector or known.ledger.outages.has(name) }
  }

  claim before expect_acceptable(known, slot) {
    last read_facts(from, _) returned read
      and from == folder
      and match request.booking {
        some(number) => request.may_be_early
          and read.ledger.bookings.get(number) is some(used)
          and read.now < used.slot.window.from
          and identical(read.without_booking(number), known)
        none => identical(read, known)
      }
      and is_slot(slot, request.collector, known.now, request.duration)
  }

  // There's no other reason to refuse it.
  claim if fails Refused(_) {
    expect_coverage failed Refused(_)
      or Store.take_turn failed Busy(_)
      or expect_acceptable failed Refused(_)
      or (request.booking is not none
        and last booked_window returned booked
        and last read_facts returned facts
        and if request.may_be_early and facts.now < booked.from {
          expect_known_bookings failed _
        } else {
          facts.now < booked.from or booked.until < facts.now + request.duration
        })
  }

  facts = read_facts(folder, locked, ahead)
  facts.map.expect_collector(request.collector, "the command")
  turn = take_turn(locked, request.collector)
  window = request.slot_from(facts.now).window
  var recorded = copy facts.ledger
  basis = judge(facts, request)
  match basis {
    :unbooked => {}
    :early(number) => recorded.end_booking(number)
    :in_slot(number, booked) => {
      if window.from < booked.from or booked.until < window.until {
        fail Refused { reasons: [report.describe_misfit(number, booked)] }
      }

      recorded.end_booking(number)
    }
  }

  Approval { locked, turn, recorded, is_early: basis is :early(_), window }
}

spec fn is_slot(slot: Slot, collector: Str, start: Moment, duration: Duration) -> Bool {
  slot.collector == collector
    and slot.window.from == start
    and slot.window.until == start + duration
}

// The booking may be past its end.
fn booked_window(recorded: Ledger, number: Int, collector: Str) -> Window {
  booking = recorded.bookings.get(number) else fail no_booking(number)
  if booking.slot.collector != collector {
    fail error.other("booking {number} is for {booking.slot.collector}, and not {collector}")
  }

  booking.slot.window
}

fn no_booking(number: Int) -> error.Error { error.other("there's no current booking {number}") }

pub fn ask(folder: Path, request: Request) -> Exit {
  claim if fails Refused(_) { approve failed Refused(_) }

  // It saves nothing. All that it may make is the empty folders that are locks.
  claim never uses files except [
    files.read,
    store.lock,
    Store.take_turn,
    Store.is_taken,
    Store.broken_ties,
  ]

  locked = store.lock(folder)
  approval = approve(folder, locked, request)
  _ = take approval
  _ = take locked
  tell("{request.collector} could be taken offline now, but nothing is reserved")
  :ok
}

// A script starts this soon after its grant, or never.
const max_start_delay = 5s

data Grant { turn: Turn, is_early: Bool, start_by: Moment }

// Decides a request and records its outage under one hold of the lock, so that the next request
// is judged with this collector down.
fn grant(folder: Path, request: Request, script: Str) -> Grant {
  claim if succeeds {
    Store.save returned _ and result.turn.collector == request.collector
  }

  claim store.lock.calls.size <= 1
  claim if fails Refused(_) { Store.save never called }
  claim if fails { Store.save never called or Store.save failed _ }

  // The script's chance to start ends with the time that was judged, or five seconds from a moment
  // before the save.
  claim after Store.save returned _ { Clock.now never called }
  claim if succeeds {
    (last read_facts returned facts and result.start_by <= facts.now + request.duration)
      and (last Clock.now returned now and result.start_by <= now + 5s)
  }

  // It's called early just if its booking hadn't begun.
  claim if succeeds {
    last read_facts returned facts
      and result.is_early
        == (request.booking is some(number)
          and facts.ledger.bookings.get(number) is some(used)
          and facts.now < used.slot.window.from)
  }

  // What's saved is what was loaded, plus this collector.
  claim before Store.save(saving, saved) {
    last Store.load(loading) returned loaded and loading.is_same_hold(saving) and every name: Text {
      saved.outages.has(name) == (loaded.outages.has(name) or name == request.collector)
    }
  }

  // Every name that the decision rests on is a collector in the map.
  claim before Store.save(_, saved) {
    last read_facts returned facts
      and (every name, _ in saved.outages { facts.map.collectors.has(name) })
      and (every name, _ in facts.cuts { facts.map.collectors.has(name) })
  }

  // It's safe for all of the time that was asked for, by facts that were read under the same hold
  // of this site's lock.
  claim before Store.save(saving, saved) {
    last read_facts(from, reading) returned facts
      and from == folder
      and reading.is_same_hold(saving)
      and saving.is_for(folder)
      and coverage.is_safe(
        request.collector,
        facts.map.substations,
        saved.down(),
        facts.cuts,
        Window { from: facts.now, until: facts.now + request.duration },
      )
  }

  // It's inside its own collector's booking, or else it's acceptable. Only an early run may use a
  // booking that hasn't begun, and is judged without it. That same save uses the booking up.
  claim before Store.save(_, saved) {
    last read_facts returned facts and match request.booking {
      some(number) => facts.ledger.bookings.get(number) is some(used)
        and used.slot.collector == request.collector
        and not saved.bookings.has(number)
        and if used.slot.window.from <= facts.now {
          facts.now + request.duration <= used.slot.window.until
        } else {
          request.may_be_early and slots.is_acceptable(facts.without_booking(number), Slot {
            collector: request.collector,
            window: Window { from: facts.now, until: facts.now + request.duration },
          })
        }
      none => slots.is_acceptable(facts, Slot {
        collector: request.collector,
        window: Window { from: facts.now, until: facts.now + request.duration },
      })
    }
  }

  // Many booked runs may become able to start at once.
  ahead = if request.booking is none { none } else { site.read_ahead(folder) }
  locked = store.lock(folder)
  Approval { turn, recorded, is_early, window, .. } = approve(folder, locked, request, ahead)
  var proposed = recorded
  proposed.record(request.collector, :maintenance(script, window.until), window.from)
  start_by = min(Clock.now() + max_start_delay, window.until)
  locked.save(proposed)
  Grant { turn, is_early, start_by }
}

// How often a waiting run looks again. It has to start within five seconds of becoming able to.
const retry_interval = 2s

// Asks until it's granted, from the start of the booking's slot, or from now if it may be early. It
// holds no lock in between.
fn grant_booked(folder: Path, request: Request, script: [Text]) -> Grant {
  // It only gives up once it no longer fits.
  claim if fails Refused(_) {
    any booked_window returned booked {
      last Clock.now returned now and now > booked.until - request.duration
    }
  }

  // Asking costs nothing. Its only save is the grant, after which it neither waits nor is refused.
  claim before Store.save(_, saved) {
    Store.save never called
      and saved.outages.get(request.collector)?.cause is some(:maintenance(_, _))
  }

  claim if fails { Store.save never called or Store.save failed _ }

  number = request.booking else panic("only a booked run waits")
  site.read_map(folder).expect_collector(request.collector, "the command")
  slot = booked_window(store.lock(folder).load(), number, request.collector)
  if slot.until <= Clock.now() { fail no_booking(number) }
  if request.duration >= slot.until - slot.from {
    fail error.other("--for has to be shorter than the slot of booking {number}")
  }

  last_start = slot.until - request.duration
  var lookout = Lookout {}, has_tried_in_slot = false, reasons = List<Text>()
  loop {
    invariant Store.save never called

    now = Clock.now()
    if now > last_start { break }
    is_in_slot = now >= slot.from
    if is_in_slot or request.may_be_early {
      programs.expect_runnable(script)  // It may have gone during the wait.
      {
        // The first try in its slot usually succeeds, so it isn't judged twice.
        if is_in_slot and not has_tried_in_slot {
          lookout.refuse_if_busy(folder, request.collector)
        } else {
          lookout.refuse_if_hindered(folder, request, is_in_slot)
        }

        return grant(folder, request, script[0])
      } catch Refused(refused) {
        // What kept it from starting early may have no bearing on its slot.
        if is_in_slot {
          has_tried_in_slot = true
          reasons = refused.reasons
        }
      }
    }

    // It wakes on time for the slot's start, and just after its last chance.
    next = if is_in_slot { last_start + 1ms } else { slot.from }
    if tasks.sleep((next - Clock.now()).clamp(0s, retry_interval)) is not :woke {
      fail error.other("the wait for booking {number} was interrupted")
    }

    // It may have been cancelled, or used by another run.
    _ = booked_window(store.lock(folder).load(), number, request.collector)
  }

  reasons.push_unique(report.describe_misfit(number, slot))
  fail Refused { reasons }
}

// Many runs that kept asking `grant` would keep the site locked. So each looks first, and does the
// slow work without the lock, which means that a look can only refuse. This is what it keeps from
// one look to the next.
type Lookout { recent: site.RecentCuts? = none, left_running: List<Int> = [] }

// It doesn't refuse if a file is at fault, or halfway through a change. `grant` will say which.
fn Lookout.refuse_if_hindered(edit self, folder: Path, request: Request, is_in_slot: Bool) {
  map = site.read_map(folder) catch _ { return }
  cuts = site.recent_power_cuts(folder, map, edit @recent) catch _ { return }
  if not map.collectors.has(request.collector) { return }

  locked = store.lock(folder)
  facts = gather_facts(map, cuts, locked, finds_scripts: not is_in_slot) catch error.Error(_) {
    return
  }

  _ = take locked
  _ = judge(facts, request)
  @refuse_if_busy(folder, request.collector)
}

fn Lookout.refuse_if_busy(edit self, folder: Path, collector: Str) {
  store.lock(folder).look_at_turn(collector, edit @left_running) catch Busy(busy) {
    fail refusal(collector, busy)
  }
}

pub fn run(folder: Path, request: Request, script: [Text]) -> Exit {
  claim if fails Refused(_) { approve failed Refused(_) or grant_booked failed Refused(_) }

  programs.expect_runnable(script)

  // Only the script's name is recorded, since its arguments may be secret.
  name = script[0]
  collector = request.collector
  Grant { turn, is_early, start_by } = if request.booking is none {
    grant(folder, request, name)
  } else {
    grant_booked(folder, request, script)
  }

  renew_ties(folder, turn)
  early = if is_early { "starts early, and " } else { "" }
  tell("granted: {collector} {early}counts as down until it passes its check")
  :failed(how) = programs.run_script(script, turn, start_by) else return check_health(folder, turn)

  // There's no check here. A script that died may have set off a reboot that is still to come.
  record(folder, collector, :script_failed(name, how))
  tell("{collector} stays down until it passes its check, since {name} {how}")
  :script_failed
}

// No slot reaches past the last whole second that a Moment can hold.
const end_of_time = Moment.from_seconds(576_460_752_303)

pub fn book(
  folder: Path,
  collector: Str,
  duration: Duration,
  reason: Str,
  from: Moment?,
  within: Duration,
) -> Exit {
  require duration > 0s and within >= 0s
  claim if succeeds { Store.save returned _ }

  // The one new booking is what was asked for, and is acceptable by facts that were read under the
  // same hold of this site's lock.
  claim before Store.save(saving, saved) {
    last read_facts(read_from, reading) returned facts
      and read_from == folder
      and reading.is_same_hold(saving)
      and saved.bookings.get(facts.ledger.last_booking + 1) is some(added)
      and (every number, _ in saved.bookings { number <= facts.ledger.last_booking + 1 })
      and added.slot.collector == collector
      and added.slot.window.until
        == min(added.slot.window.from + duration.round_up(1s), end_of_time)
      and facts.now <= (from else facts.now)
      and is_within(
        added.slot.window.from,
        from?.round_up(1s) else facts.now.round_down(1s),
        within,
      )
      and slots.is_acceptable(facts, added.slot)
  }

  locked = store.lock(folder)
  facts = read_facts(folder, locked)
  facts.map.expect_collector(collector, "the command")
  expect_known_bookings(facts)
  if (from else facts.now) < facts.now { fail error.other("--from is in the past") }
  first = from?.round_up(1s) else facts.now.round_down(1s)
  last = min(first + within, end_of_time - 1s)
  length = duration.round_up(1s)

  // If there's no slot to be had, judging the first one says why.
  start = search.earliest_start(facts, collector, length, first, last, 1s) else first
  slot = Slot { collector, window: Window { from: start, until: min(start + length, end_of_time) } }
  expect_acceptable(facts, slot)
  var recorded = take facts.ledger
  number = recorded.book(Booking { slot, reason }, facts.now)
  locked.record_number(number)
  locked.save(recorded)
  _ = take locked
  report.print("{number} {report.format_time(start)} {report.format_time(slot.window.until)}")
  :ok
}

spec fn is_within(start: Moment, first: Moment, within: Duration) -> Bool {
  first <= start <= first + within
}

// It doesn't read the map, which the booking's collector may have left.
pub fn cancel(folder: Path, number: Int) -> Exit {
  claim if succeeds {
    last Store.save(_, saved) returned _ and not saved.bookings.has(number)
  }

  locked = store.lock(folder)
  var recorded = locked.load()
  if not (recorded.bookings.get(number) is some(booking) and booking.is_current(Clock.now())) {
    fail no_booking(number)
  }

  recorded.end_booking(number)
  locked.save(recorded)
  :ok
}

// Records an outage that nobody asked for. It has happened already, so it's never refused.
pub fn mark_down(folder: Path, collector: Str, reason: Str) -> Exit {
  claim if succeeds { has_recorded(collector) }

  site.read_map(folder).expect_collector(collector, "the command")
  record(folder, collector, :reported(reason))
  tell("{collector} counts as down until it passes its check")
  :ok
}

// Lets a collector be checked, although its script has left these processes running.
pub fn release(folder: Path, collector: Str, daemons: [Int]) -> Exit {
  site.read_map(folder).expect_collector(collector, "the command")
  store.lock(folder).release(collector, daemons) catch Busy(busy) { fail refusal(collector, busy) }
  tell("{collector} can be checked now")
  :ok
}

pub fn check(folder: Path, collector: Str) -> Exit {
  site.read_map(folder).expect_collector(collector, "the command")
  locked = store.lock(folder)
  turn = take_turn(locked, collector)

  // A script that's still on record has died. Unless that's saved, this turn would look like its.
  var recorded = locked.load()
  if recorded.outages.get(collector) is some(outage) and outage.granted_until() is not none {
    cause: Cause = match outage.cause {
      :maintenance(script, _) => :script_failed(script, report.died)
      else => outage.cause
    }

    recorded.record(collector, cause, Clock.now())
    locked.save(recorded)
  }

  _ = take locked
  renew_ties(folder, turn)
  check_health(folder, turn)
}

// Call this before working on a collector. Its broken ties give way to a saved outage, and if it's
// down, it's tied to each script that this command is inside.
fn renew_ties(folder: Path, turn: Turn) {
  around = trackers.around_self()
  if around.is_empty() and turn.broken_ties.is_empty() { return }

  locked = store.lock(folder)
  recorded = locked.load()
  if not recorded.outages.has(turn.collector) { return }
  locked.save(recorded)
  for tie in turn.broken_ties { locked.untie(tie) }

  ties = around.map(tracker => Tie { collector: turn.collector, tracker })
  locks = ties.map(tie => locked.tie(tie))
  _ = take locked
  for index, tie in ties {
    if locks[index] is some(held) { programs.start_witness(folder, tie, held) }
  }
}

// It inherits the tie's lock, and keeps it until it ends.
pub fn witness(folder: Path, tie: Tie) -> Exit {
  if not programs.outlives(tie.tracker) { return :script_failed }
  locked = store.lock(folder)
  if locked.broken_ties().has(tie) { fail error.other("only run and check may start a witness") }
  locked.untie(tie)
  :ok
}

// Runs the collector's check, and records what it found.
fn check_health(folder: Path, turn: Turn) -> Exit {
  claim before store.lock(locking) { locking == folder }

  // An outage only ends if it's the very one that was there before the check began.
  claim before programs.run_check { Store.load returned _ }
  claim before Store.save(_, saved) {
    saved.outages.has(turn.collector)
      or every Store.load returned first {
        every Store.load returned second {
          first.revision(turn.collector) == second.revision(turn.collector)
        }
      }
  }

  // The exit code says what was saved, and a failed check is always recorded.
  claim if succeeds and result is :ok {
    programs.run_check returned :succeeded
      and last Store.save(_, saved) returned _
      and not saved.outages.has(turn.collector)
  }

  claim if succeeds {
    programs.run_check returned :succeeded
      or (result is :check_failed and has_recorded(turn.collector))
  }

  name = turn.collector
  map = site.read_map(folder)
  map.expect_collector(name, "the command")
  revision = store.lock(folder).load().revision(name)
  has_terminal = trackers.has_terminal()

  // The result is recorded at once, even if the terminal is slow to show the check's output.
  (exit, verdict) = programs.relay_output(streams => {
    context = programs.CheckContext { has_terminal, streams }
    match programs.run_check(folder, turn, map.collectors[name], context) {
      :succeeded => if has_broken_tie(folder, name) {
        (Exit.check_failed, "stays down, since it may have been stopped along with a script")
      } else if restore(folder, name, revision) {
        (Exit.ok, "passed its check, and counts as available")
      } else {
        (Exit.check_failed, "stays down, since a fault was reported during its check")
      }
      :failed(how) => {
        record(folder, name, :check_failed(how))
        (Exit.check_failed, "counts as down, since its check {how}")
      }
    }
  })

  tell("{name} {verdict}")
  exit
}

fn has_broken_tie(folder: Path, collector: Str) -> Bool {
  store.lock(folder).broken_ties().any(tie => tie.collector == collector)
}

// The latest save has a new outage for this collector.
spec fn has_recorded(collector: Str) -> Bool {
  last Store.save(_, saved) returned _
    and saved.outages.has(collector)
    and last Store.load returned loaded
    and saved.revision(collector) != loaded.revision(collector)
}

fn record(folder: Path, collector: Str, take cause: Cause) {
  locked = store.lock(folder)
  var recorded = locked.load()

  // Any other cause is only recorded once the script has ended.
  due = if cause is :reported(_) { recorded.outages.get(collector)?.granted_until() } else { none }
  recorded.record(collector, cause, Clock.now(), due)
  locked.save(recorded)
}

fn restore(folder: Path, collector: Str, checked: Int?) -> Bool {
  locked = store.lock(folder)
  var recorded = locked.load()
  if not recorded.restore(collector, checked) { return false }
  locked.save(recorded)
  true
}

pub fn status(folder: Path, ahead: Duration) -> Exit {
  // It saves nothing. All that it may make is the empty folders that are locks.
  claim never uses files except [files.read, store.lock, Store.is_taken, Store.broken_ties]

  for line in status_lines(folder, ahead) { report.print(line) }
  :ok
}

fn status_lines(folder: Path, ahead: Duration) -> List<Text> {
  locked = store.lock(folder)
  facts = read_facts(folder, locked)
  expect_known_bookings(facts)
  var lines = List<Text>()
  for name, outage in facts.ledger.outages {
    lines.push(report.describe_outage(name, outage, locked.is_taken(name), facts.now))
  }

  if lines.is_empty() { lines.push("No collector is recorded as down.") }
  _ = take locked  // A long forecast mustn't hold up requests.

  var bookings = facts.ledger.bookings.entry_list()
  bookings.retain(entry => entry.value.is_current(facts.now))
  bookings.sort_by(entry => (entry.value.slot.window.from, entry.key))
  for entry in bookings { lines.push(report.describe_booking(entry.key, entry.value)) }

  down = facts.ledger.down()
  window = Window { from: facts.now, until: facts.now + ahead }
  for name, substation in facts.map.substations {
    at = substation.first_shortage(down, facts.cuts, window) else continue
    shortage = coverage.Shortage { substation: name, at }
    lines.push("Warning: {report.describe_shortage(shortage, substation, none, down, facts.cuts)}")
  }

  for entry in bookings {
    slot = entry.value.slot
    problems = facts.shortages(slot, slot)
      .map(shortage => { report.describe_slot_shortage(shortage, slot, none, facts) })

    if problems.is_empty() { continue }
    lines.push("Warning: booking {entry.key} is no longer safe: {problems.join("; ")}")
  }

  lines
}
