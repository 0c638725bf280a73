// The rule for slots: whether a collector can be promised a span of time, beside all else that's
// recorded, scheduled or booked.
import ./coverage { PowerCuts, Shortage, Substation, Window }
import ./ledger { Ledger, Slot }
import ./site { CoverageMap }

// All that a decision rests on. It's only true for as long as the site stays locked.
// `running` has the collectors whose granted scripts are still running.
pub data Facts {
  map: CoverageMap,
  cuts: PowerCuts,
  ledger: Ledger,
  running: Set<Text>,
  now: Moment,
}

// Why a slot isn't acceptable.
pub type Obstacle =
  | shortage(Shortage)
  | endangered_booking(number: Int, Shortage)
  | own_booking(number: Int)
  | own_script(due: Moment)

// The claims use these definitions, which share no code with what they judge.
spec fn overlaps(first: Window, second: Window, now: Moment) -> Bool {
  first.from < second.until and second.from < first.until and now < min(first.until, second.until)
}

// The collector's recorded outage counts against a slot with this start.
spec fn is_recorded(facts: Facts, name: Str, start: Moment) -> Bool {
  facts.ledger.outages.get(name) is some(outage)
    and not (outage.cause is :maintenance(_, due)
      and facts.running.has(name)
      and facts.now < due <= start)
}

// The other slot takes this collector away from `slot` at this moment.
spec fn takes_away(other: Slot, name: Str, slot: Slot, now: Moment, at: Moment) -> Bool {
  other.collector == name and overlaps(other.window, slot.window, now) and other.window.from <= at
}

// The collector can be relied on at this moment of the slot, if `beside` were booked too.
spec fn is_left(facts: Facts, name: Str, slot: Slot, beside: Slot, at: Moment) -> Bool {
  name != slot.collector
    and not is_recorded(facts, name, slot.window.from)
    and has_power(facts.cuts, name, at)
    and not takes_away(beside, name, slot, facts.now, at)
    and every _, booking in facts.ledger.bookings {
      not takes_away(booking.slot, name, slot, facts.now, at)
    }
}

spec fn has_power(cuts: PowerCuts, name: Str, at: Moment) -> Bool {
  if cuts.get(name) is some(windows) { is_outside(windows, at) } else { true }
}

spec fn is_outside(windows: [Window], at: Moment) -> Bool {
  every window in windows { at < window.from or window.until <= at }
}

spec fn left(facts: Facts, substation: Substation, slot: Slot, beside: Slot, at: Moment) -> Int {
  substation.collectors.count(name => is_left(facts, name, slot, beside, at))
}

spec fn holds_up(facts: Facts, substation: Substation, slot: Slot, beside: Slot) -> Bool {
  every at: Moment {
    if facts.now <= at and slot.window.from <= at < slot.window.until {
      left(facts, substation, slot, beside, at) >= substation.required
    }
  }
}

// The slot would be safe at the substations that it shares with `beside`, if that were booked too.
spec fn is_safe_beside(facts: Facts, slot: Slot, beside: Slot) -> Bool {
  every _, substation in facts.map.substations {
    if substation.collectors.has(slot.collector) and substation.collectors.has(beside.collector) {
      holds_up(facts, substation, slot, beside)
    }
  }
}

pub spec fn is_safe(facts: Facts, slot: Slot) -> Bool { is_safe_beside(facts, slot, slot) }

spec fn overlaps_own_script(facts: Facts, slot: Slot) -> Bool {
  facts.running.has(slot.collector)
    and facts.ledger.outages.get(slot.collector) is some(outage)
    and if outage.cause is :maintenance(_, due) {
      max(slot.window.from, facts.now) < due
    } else {
      outage.script_due is some(due) and max(slot.window.from, facts.now) < due
    }
}

spec fn leaves_room(facts: Facts, slot: Slot, booked: Slot) -> Bool {
  not overlaps(booked.window, slot.window, facts.now)
    or (booked.collector != slot.collector and is_safe_beside(facts, booked, slot))
}

pub spec fn is_acceptable(facts: Facts, slot: Slot) -> Bool {
  is_safe(facts, slot)
    and not overlaps_own_script(facts, slot)
    and every _, booking in facts.ledger.bookings { leaves_room(facts, slot, booking.slot) }
}

// What an early start is judged by, since it uses this booking up.
pub fn Facts.without_booking(take self, number: Int) -> Facts {
  claim identical(result, Facts { ..old self, ledger: result.ledger })
  claim identical(result.ledger.outages, old @ledger.outages)
  claim every other: Int {
    result.ledger.bookings.get(other)
      == if other == number { none } else { (old @ledger.bookings).get(other) }
  }

  var facts = self
  facts.ledger.end_booking(number)
  facts
}

// Only what remains of a slot counts.
pub fn Facts.overlap(self, first: Window, second: Window) -> Bool {
  max(max(first.from, second.from), @now) < min(first.until, second.until)
}

// The end of the time granted to a script that's still running on this collector.
pub fn Facts.busy_until(self, collector: Str) -> Moment? {
  due = try (try @ledger.outages.get(collector)).granted_until()
  if @running.has(collector) and @now < due { due } else { none }
}

// When this collector's outage should end, if it's that of a script that is running on time.
pub fn Facts.due_back(self, collector: Str) -> Moment? {
  if (try @ledger.outages.get(collector)).cause is :maintenance(_, _) {
    @busy_until(collector)
  } else {
    none
  }
}

// The recorded outages that count against a slot with this start.
pub fn Facts.down_from(self, start: Moment) -> Set<Text> {
  claim every name: Text { result.has(name) == is_recorded(self, name, start) }

  var down = Set<Text>()
  for name, _ in @ledger.outages {
    if not (@due_back(name) is some(due) and due <= start) { down.add(name) }
  }

  down
}

// The slots that count against this one: itself, and any of `beside` and the bookings that overlap.
pub fn Facts.slots_during(self, slot: Slot, beside: Slot) -> List<Slot> {
  claim every other: Slot {
    result.has(other)
      == (other == slot
        or (overlaps(other.window, slot.window, @now)
          and (other == beside or any _, booking in @ledger.bookings { booking.slot == other })))
  }

  var slots: List<Slot> = [slot]
  if @overlap(beside.window, slot.window) { slots.push(beside) }
  for _, booking in @ledger.bookings {
    if @overlap(booking.slot.window, slot.window) { slots.push(booking.slot) }
  }

  slots
}

// When each of the substation's collectors is away during the window, for a cut or for one of the
// slots. A slot's collector stays away, since a started script counts as down until its check
// passes.
pub fn absences(
  substation: Substation,
  cuts: PowerCuts,
  slots: [Slot],
  window: Window,
) -> PowerCuts {
  claim every name in substation.collectors {
    result.get(name) is some(away) and are_absences(away, name, cuts, slots, window)
  }

  var away: PowerCuts = Map()
  for name in substation.collectors { away[name] = absences_of(name, cuts, slots, window) }
  away
}

spec fn are_absences(
  away: [Window],
  name: Str,
  cuts: PowerCuts,
  slots: [Slot],
  window: Window,
) -> Bool {
  every at: Moment {
    if window.from <= at < window.until {
      is_outside(away, at)
        == (has_power(cuts, name, at)
          and every slot in slots { slot.collector != name or at < slot.window.from })
    }
  }
}

fn absences_of(collector: Str, cuts: PowerCuts, slots: [Slot], window: Window) -> List<Window> {
  claim are_absences(result, collector, cuts, slots, window)

  var away = List<Window>()
  if cuts.get(collector) is some(windows) {
    away = windows.filter(cut => cut.from < window.until and window.from < cut.until)
  }

  for slot in slots {
    if slot.collector == collector and slot.window.from < window.until {
      away.push(Window { from: slot.window.from, until: window.until })
    }
  }

  away
}

// The first shortage during the slot of each substation that it shares with `beside`, if that were
// booked too. Beside itself, a slot is judged at all of its substations.
pub fn Facts.shortages(self, slot: Slot, beside: Slot) -> List<Shortage> {
  claim result.is_empty() == is_safe_beside(self, slot, beside)
  claim every shortage in result {
    @map.substations.get(shortage.substation) is some(substation)
      and substation.collectors.has(slot.collector)
      and max(slot.window.from, @now) <= shortage.at < slot.window.until
      and left(self, substation, slot, beside, shortage.at) < substation.required
  }

  var shortages = List<Shortage>()
  if slot.window.until <= @now { return shortages }

  rest = Window { from: max(slot.window.from, @now), until: slot.window.until }
  down = @down_from(slot.window.from)
  slots = @slots_during(slot, beside)
  for name, substation in @map.substations {
    if not substation.collectors.has(slot.collector) { continue }
    if not substation.collectors.has(beside.collector) { continue }
    away = absences(substation, @cuts, slots, rest)
    prove every at: Moment {
      if rest.from <= at < rest.until {
        coverage.working(substation, down, away, at) == left(self, substation, slot, beside, at)
      }
    } by {
      prove every member in substation.collectors {
        coverage.is_working(member, down, away, at) == is_left(self, member, slot, beside, at)
      }
    }

    if substation.first_shortage(down, away, rest) is some(at) {
      shortages.push(Shortage { substation: name, at })
    }
  }

  shortages
}

// A slot is acceptable if it has none.
pub fn Facts.obstacles(self, slot: Slot) -> List<Obstacle> {
  claim result.is_empty() == is_acceptable(self, slot)

  var obstacles = @shortages(slot, slot).map(shortage => Obstacle.shortage(shortage))
  if @busy_until(slot.collector) is some(due) and slot.window.from < due {
    obstacles.push(:own_script(due))
  }

  for number, booking in @ledger.bookings {
    if not @overlap(booking.slot.window, slot.window) { continue }
    if booking.slot.collector == slot.collector {
      obstacles.push(:own_booking(number))
    } else {
      shortages = @shortages(booking.slot, slot)
      obstacles.append(shortages.map(shortage => Obstacle.endangered_booking(number, shortage)))
    }
  }

  obstacles
}

// `down` is what the coverage rule counts as down for this collector's request.
pub spec fn is_down_with(down: Set<Text>, facts: Facts, collector: Str) -> Bool {
  every name: Text {
    down.has(name) == (facts.ledger.outages.has(name) or name == collector)
  }
}

// A safe slot that has begun passes the coverage rule, for any time from now that fits in it.
pub proof fn safe_slot_has_coverage(facts: Facts, slot: Slot, down: Set<Text>, window: Window) {
  require is_safe(facts, slot)
  require slot.window.from <= facts.now
    and facts.now <= window.from
    and window.until <= slot.window.until
  require is_down_with(down, facts, slot.collector)

  claim coverage.is_safe(slot.collector, facts.map.substations, down, facts.cuts, window)
}

// With no bookings, a slot that starts now is acceptable whenever it passes the coverage rule.
pub proof fn coverage_is_enough_without_bookings(facts: Facts, slot: Slot, down: Set<Text>) {
  require facts.ledger.bookings.is_empty() and not facts.running.has(slot.collector)
  require slot.window.from == facts.now
  require is_down_with(down, facts, slot.collector)

  require coverage.is_safe(slot.collector, facts.map.substations, down, facts.cuts, slot.window)
  claim is_acceptable(facts, slot)
}

// The slot has begun, and this collector's script is running on time and is due within it.
spec fn runs_in(facts: Facts, name: Str, slot: Slot) -> Bool {
  name == slot.collector
    and facts.running.has(name)
    and facts.ledger.outages.get(name) is some(outage)
    and outage.cause is :maintenance(_, due)
    and slot.window.from <= facts.now < due <= slot.window.until
}

// Time may have passed, bookings and outages may have ended, and scripts may have started in their
// bookings. `added` may have been booked, or granted to a script. Nothing else has gone down, and
// no script has died or become overdue.
spec fn goes_to_plan(before: Facts, after: Facts, added: Slot, start: Moment) -> Bool {
  identical(before.map, after.map)
    and identical(before.cuts, after.cuts)
    and before.now <= after.now
    and (every number, booking in after.ledger.bookings {
      booking.slot == added or before.ledger.bookings.get(number) == booking
    })
    and every name, _ in after.ledger.outages {
      not is_recorded(after, name, start)
        or is_recorded(before, name, start)
        or runs_in(after, name, added)
        or any _, booking in before.ledger.bookings { runs_in(after, name, booking.slot) }
    }
}

// The harm to a team that has booked: whatever else is accepted, its slot stays safe. With `added`
// as the slot itself, this covers its own booking, and a time in which nothing is accepted.
pub proof fn booking_stays_safe(before: Facts, after: Facts, booked: Slot, added: Slot) {
  require is_safe(before, booked) and goes_to_plan(before, after, added, booked.window.from)
  require added == booked
    or (is_acceptable(before, added)
      and any _, booking in before.ledger.bookings { booking.slot == booked })
  claim is_safe(after, booked)

  prove every _, substation in after.map.substations {
    if substation.collectors.has(booked.collector) { holds_up(after, substation, booked, booked) }
  } by {
    holds_up_beside(before, substation, booked, added)
    still_holds_up(before, after, substation, booked, added)
  }
}

// The same harm, from another team's early start. Its script is `added`, and uses up booking
// `used`.
pub proof fn booking_stays_safe_beside_early_start(
  before: Facts,
  after: Facts,
  number: Int,
  used: Int,
  added: Slot,
) {
  require number != used and before.ledger.bookings.has(number)

  spec booked = before.ledger.bookings[number].slot

  require is_safe(before, booked) and is_acceptable(before.without_booking(used), added)
  require goes_to_plan(before.without_booking(used), after, added, booked.window.from)

  claim is_safe(after, booked)

  // Dropping a booking harms no other.
  booking_stays_safe(before, before.without_booking(used), booked, booked)

  // From there, it's like any other acceptable slot.
  booking_stays_safe(before.without_booking(used), after, booked, added)
}

// A slot that doesn't overlap, or has no collector in the substation, makes no difference to it.
proof fn holds_up_beside(facts: Facts, substation: Substation, booked: Slot, added: Slot) {
  require holds_up(facts, substation, booked, booked)
  require holds_up(facts, substation, booked, added)
    or not substation.collectors.has(added.collector)
    or not overlaps(booked.window, added.window, facts.now)
  claim holds_up(facts, substation, booked, added)
}

// Whatever has gone down since was already counted as down, for its slot.
proof fn still_holds_up(
  before: Facts,
  after: Facts,
  substation: Substation,
  booked: Slot,
  added: Slot,
) {
  require holds_up(before, substation, booked, added)
  require goes_to_plan(before, after, added, booked.window.from)
  claim holds_up(after, substation, booked, booked)

  prove every at: Moment {
    if after.now <= at and booked.window.from <= at < booked.window.until {
      left(after, substation, booked, booked, at) >= left(before, substation, booked, added, at)
    }
  } by {
    prove every name in substation.collectors {
      if is_left(before, name, booked, added, at) { is_left(after, name, booked, booked, at) }
    }
  }
}
