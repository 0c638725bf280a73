// Finds the earliest acceptable slot. It only proposes one, and the rule in slots.stet then
// decides.
//
// Trying each start in turn would be too slow, so it works out which starts are ruled out, and
// takes the first that's left.
import ./coverage { Substation, Window }
import ./ledger { Slot }
import ./slots { Facts }

// The shortest time there is.
const tick = 1us

// The starts from `from` until just before `until`, which may be none.
data Starts { from: Moment, until: Moment }

// The starts are the multiples of `step` from `first` to `last`, inclusive. `first` is one of them,
// and may be past, so long as a slot from there hasn't ended.
pub fn earliest_start(
  facts: Facts,
  collector: Str,
  duration: Duration,
  first: Moment,
  last: Moment,
  step: Duration,
) -> Moment? {
  require step > 0s
  claim if result is some(start) { first <= start <= last }
  claim if result is some(start) {
    start == first or any end: Moment { start == end.round_up(step) }
  }

  wanted = Window { from: first, until: last + tick }
  var ruled_out = List<Starts>()
  if facts.busy_until(collector) is some(due) { ruled_out.push(Starts { from: first, until: due }) }

  substations = facts.map.substations.values().filter(one => one.collectors.has(collector))
  for substation in substations {
    ruled_out.append(unsafe_starts(facts, substation, collector, duration, wanted))
  }

  for _, booking in facts.ledger.bookings {
    booked = booking.slot
    if not facts.overlap(booked.window, Window { from: first, until: last + duration }) { continue }
    until = clear_of(facts, substations, collector, booked) else continue
    ruled_out.push(Starts { from: booked.window.from - duration + tick, until })
  }

  var start = first
  for starts in ruled_out.sorted_by(starts => starts.from) {
    if starts.from <= start { start = max(start, starts.until.round_up(step)) }
  }

  if start < wanted.until { start } else { none }
}

// The starts at which a slot would leave this substation short.
fn unsafe_starts(
  facts: Facts,
  substation: Substation,
  collector: Str,
  duration: Duration,
  wanted: Window,
) -> List<Starts> {
  // The same outages and bookings count against every start up to the next of these.
  var ends: List<Moment> = [wanted.until]
  for name in substation.collectors {
    if facts.due_back(name) is some(due) { ends.push(due) }
  }

  for _, booking in facts.ledger.bookings {
    if substation.collectors.has(booking.slot.collector) { ends.push(booking.slot.window.until) }
  }

  var ruled_out = List<Starts>(), from = wanted.from
  for until in ends.sorted() {
    if until <= from or until > wanted.until { continue }

    // So one long slot shows the shortages of them all.
    slot = Slot { collector, window: Window { from, until: until + duration } }
    for spell in short_spells(facts, substation, slot, slot) {
      ruled_out.push(Starts {
        from: max(spell.from - duration + tick, from),
        until: min(spell.until, until),
      })
    }

    from = until
  }

  ruled_out
}

// The time before which a slot that overlaps this booking mustn't start, if there is one.
fn clear_of(facts: Facts, substations: [Substation], collector: Str, booked: Slot) -> Moment? {
  if booked.collector == collector { return booked.window.until }

  var ends = List<Moment>()
  throughout = Slot { collector, window: booked.window }
  for substation in substations {
    if not substation.collectors.has(booked.collector) { continue }
    if not short_spells(facts, substation, booked, booked).is_empty() { return booked.window.until }
    if short_spells(facts, substation, booked, throughout).last() is some(spell) {
      ends.push(spell.until)
    }
  }

  ends.max()
}

// All the times during the slot when the substation is short, in order, if `beside` were booked
// too.
fn short_spells(facts: Facts, substation: Substation, slot: Slot, beside: Slot) -> List<Window> {
  rest = Window { from: max(slot.window.from, facts.now), until: slot.window.until }
  down = facts.down_from(slot.window.from)
  var available = 0, changes: List<(Moment, Int)> = [(rest.until, 0)]
  for name, away in slots.absences(substation, facts.cuts, facts.slots_during(slot, beside), rest) {
    if down.has(name) { continue }
    available += 1

    // Absences that overlap only take the collector away once.
    var back = rest.from
    for window in away.sorted_by(window => window.from) {
      if window.until <= back { continue }
      changes.push((max(window.from, back), -1))
      back = min(window.until, rest.until)
      changes.push((back, 1))
    }
  }

  changes.sort_by_int(((at, _)) => at.micros())
  var spells = List<Window>(), from = rest.from
  for (until, change) in changes {
    if from < until and available < substation.required { spells.push(Window { from, until }) }
    available += change
    from = until
  }

  spells
}
