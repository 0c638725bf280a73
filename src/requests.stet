// Judges a request by facts that have been gathered. Nothing here reads, locks or saves.
import error
import ./coverage { Window }
import ./ledger { Ledger, Slot }
import ./outcomes { Refused }
import ./report
import ./slots { Facts }
import ./survey { expect_known_bookings }

// A request to take a collector offline, for this long from when it's granted. With a booking,
// that's in the booking's slot, or sooner if it may be early.
pub data Request {
  collector: Text,
  duration: Duration,
  booking: Int? = none,
  may_be_early: Bool = false,
}

pub fn Request.slot_from(self, now: Moment) -> Slot {
  Slot { collector: @collector, window: Window { from: now, until: now + @duration } }
}

// Which right a request has to its time.
pub type Basis = unbooked | early(booking: Int) | in_slot(booking: Int, booked: Window)

// Fails unless the collector can be spared from now, by the rule for that kind of request.
pub fn judge(take facts: Facts, request: Request) -> Basis {
  // Each of those rules includes the coverage rule.
  claim if succeeds { is_covered(old facts, request) }

  slot = request.slot_from(facts.now)
  number = request.booking else {
    expect_known_bookings(facts)
    expect_acceptable(facts, slot)
    proof safe_slot_is_covered(facts, request, slot)
    return :unbooked
  }

  // Before its slot, a booked run has no more right to the time than an unbooked one, except that
  // its own booking isn't in its way.
  booked = booked_window(facts.ledger, number, request.collector)
  if request.may_be_early and facts.now < booked.from {
    // That wouldn't end a booked run, so this one goes on waiting.
    expect_known_bookings(facts) catch e { fail Refused { reasons: ["{e}"] } }
    rest = facts.without_booking(number)
    expect_acceptable(rest, slot)
    proof safe_slot_is_covered(rest, request, slot)
    return :early(number)
  }

  // In its slot, it's judged without regard to any bookings.
  var down = facts.ledger.down()
  down.add(request.collector)
  expect_coverage(facts, down, request.collector, slot.window)
  :in_slot(number, booked)
}

// It passes the coverage rule, with its own collector down beside those that are recorded.
pub spec fn is_covered(facts: Facts, request: Request) -> Bool {
  window = Window { from: facts.now, until: facts.now + request.duration }
  every down: Set<Text> {
    if slots.is_down_with(down, facts, request.collector) {
      coverage.is_safe(request.collector, facts.map.substations, down, facts.cuts, window)
    }
  }
}

proof fn safe_slot_is_covered(facts: Facts, request: Request, slot: Slot) {
  require slots.is_safe(facts, slot) and slot.collector == request.collector
  require slot.window.from == facts.now and slot.window.until == facts.now + request.duration
  claim is_covered(facts, request)

  prove every down: Set<Text> {
    if slots.is_down_with(down, facts, slot.collector) {
      coverage.is_safe(slot.collector, facts.map.substations, down, facts.cuts, slot.window)
    }
  } by {
    slots.safe_slot_has_coverage(facts, slot, down, slot.window)
  }
}

pub fn expect_acceptable(facts: Facts, slot: Slot) {
  claim if succeeds { slots.is_acceptable(facts, slot) }
  claim if fails { not slots.is_acceptable(facts, slot) }

  obstacles = facts.obstacles(slot)
  if obstacles.is_empty() { return }

  fail Refused {
    reasons: obstacles.map(obstacle => report.describe_obstacle(obstacle, slot, facts)),
  }
}

// Fails unless the collector's substations keep enough coverage, with these collectors down.
fn expect_coverage(facts: Facts, down: Set<Text>, collector: Str, window: Window) {
  claim if succeeds {
    coverage.is_safe(collector, facts.map.substations, down, facts.cuts, window)
  }

  claim if fails Refused(_) {
    not coverage.is_safe(collector, facts.map.substations, down, facts.cuts, window)
  }

  shortages = coverage.shortages_around(collector, facts.map.substations, down, facts.cuts, window)
  if shortages.is_empty() { return }

  reasons = shortages.map(shortage => {
    substation = facts.map.substations[shortage.substation]
    "it would leave {report.describe_shortage(shortage, substation, collector, down, facts.cuts)}"
  })

  fail Refused { reasons }
}

// The booking may be past its end.
pub fn booked_window(recorded: Ledger, number: Int, collector: Str) -> Window {
  booking = recorded.bookings.get(number) else fail no_booking(number)
  if booking.slot.collector != collector {
    fail error.other("booking {number} is for {booking.slot.collector}, and not {collector}")
  }

  booking.slot.window
}

pub fn no_booking(number: Int) -> error.Error { error.other("there's no current booking {number}") }
