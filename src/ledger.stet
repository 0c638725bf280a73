// The record of outages. A collector counts as down for as long as it's listed here, whatever has
// become of the process that listed it.
//
// The bookings are in the same record, so that one save turns a booking into an outage.
import json { Json }
import ./coverage { Window }

// `maintenance` is recorded before its script starts, so it's also what a crash leaves behind.
pub type Cause =
  | maintenance(script: Text, due: Moment)
  | script_failed(script: Text, how: Text)
  | check_failed(how: Text)
  | reported(reason: Text)

// An outage gets a new `revision` whenever it's recorded again. If a fault is reported during
// maintenance, that becomes the cause, and `script_due` keeps the end of the script's time.
pub data Outage { revision: Int, since: Moment, cause: Cause, script_due: Moment? = none }

// The end of the time that a script was granted, unless it's known to have ended.
pub fn Outage.granted_until(self) -> Moment? {
  if @cause is :maintenance(_, due) { due } else { @script_due }
}

pub data Slot { collector: Text, window: Window }
pub data Booking { slot: Slot, reason: Text }

// `bookings` goes by number, and may still have some that are past their end.
pub type Ledger {
  pub readonly outages: Map<Text, Outage>,
  last_revision: Int,
  pub readonly bookings: Map<Int, Booking> = Map(),
  pub readonly last_booking: Int = 0,
}
  claim every _, outage in @outages { outage.revision <= @last_revision }
  claim every number, _ in @bookings { number <= @last_booking }

// Until something is booked, a wrapper from before there were bookings can still read this.
pub Ledger is Json {
  is_saved = true
  omits_defaults = true
}

pub fn Ledger.new(last_booking: Int = 0) -> Ledger {
  Ledger { outages: Map(), last_revision: 0, last_booking }
}

// Each outage is as it was in the earlier ledger, or has a revision that no earlier one had.
// The same goes for each booking and its number, so one that has ended never comes back.
pub spec fn Ledger.follows(self, earlier: Ledger) -> Bool {
  @last_revision >= earlier.last_revision
    and (every name, outage in @outages {
      earlier.outages.get(name) == outage or outage.revision > earlier.last_revision
    })
    and @last_booking >= earlier.last_booking
    and every number, booking in @bookings {
      earlier.bookings.get(number) == booking or number > earlier.last_booking
    }
}

pub fn Ledger.down(self) -> Set<Text> {
  claim every name: Text { result.has(name) == @outages.has(name) }

  var names = Set<Text>()
  for name, _ in @outages { names.add(name) }
  names
}

// Only damage could use up the revisions or the bookings' numbers.
pub fn Ledger.can_record(self) -> Bool {
  @last_revision < Int.max_value() and @last_booking < Int.max_value()
}

// Lists the collector as down. If it's down already, only the cause and the revision change.
pub fn Ledger.record(
  edit self,
  collector: Str,
  take cause: Cause,
  now: Moment,
  script_due: Moment? = none,
) {
  claim every name: Text {
    @outages.has(name) == ((old @outages).has(name) or name == collector)
  }

  claim @outages.has(collector) and @outages[collector].revision > old @last_revision
  claim @follows(old self) and identical(@bookings, old @bookings)

  since = @outages.get(collector)?.since else now
  @last_revision += 1
  @outages[collector] = Outage { revision: @last_revision, since, cause, script_due }
}

pub fn Ledger.revision(self, collector: Str) -> Int? { @outages.get(collector)?.revision }

// Ends an outage after a check has passed. `checked` is its revision from before the check began.
// If a fault has been reported since, the check may have missed it, so this returns false.
pub fn Ledger.restore(edit self, collector: Str, checked: Int?) -> Bool {
  claim @follows(old self) and identical(@bookings, old @bookings)
  claim result == ((old @outages).get(collector)?.revision == checked)
  claim every name: Text {
    @outages.has(name) == ((old @outages).has(name) and not (result and name == collector))
  }

  if @revision(collector) != checked { return false }
  _ = @outages.swap_remove(collector)
  true
}

// Returns the booking's number. Bookings that are past their end are dropped.
pub fn Ledger.book(edit self, take booking: Booking, now: Moment) -> Int {
  claim @follows(old self) and identical(@outages, old @outages)
  claim result == old @last_booking + 1 and @bookings.get(result) == old booking
  claim every number, _ in @bookings { number == result or (old @bookings).has(number) }
  claim every number, earlier in old @bookings {
    @bookings.get(number) == earlier or earlier.slot.window.until <= now
  }

  @bookings.retain((_, earlier) => earlier.is_current(now))
  @last_booking += 1
  @bookings[@last_booking] = booking
  @last_booking
}

pub fn Ledger.end_booking(edit self, number: Int) {
  claim @follows(old self) and identical(@outages, old @outages) and not @bookings.has(number)
  claim every other, booking in old @bookings { other == number or @bookings.get(other) == booking }

  _ = @bookings.swap_remove(number)
}

pub fn Booking.is_current(self, now: Moment) -> Bool { now < @slot.window.until }

test "an outage that's recorded again keeps its start" {
  var ledger = Ledger.new()
  ledger.record("a", :reported("smoke"), Moment.epoch())
  ledger.record("a", :reported("fire"), Moment.epoch() + 1h)
  expect ledger.outages["a"]
    == Outage { revision: 2, since: Moment.epoch(), cause: :reported("fire") }
  expect ledger.down().keys() == ["a"]
}
