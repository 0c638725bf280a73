// The rule for slots: whether a collector can be promised a span of time, beside all else that's
// recorded, scheduled or booked.
import ./coverage { PowerCuts, Shortage, Substation, Window }
import ./ledger { Ledger, Slot }
import ./site { CoverageMap }

// All that a decision rests on. It's only true for as long as the site stays locked.
// `running` has the collectors whose granted scripts are still running.
pub data Facts {
  map: CoverageMap,
  cuts: PowerCuts,
  ledger: Ledger,
  running: Set<Text>,
  now: Moment,
}

// Why a slot isn't acceptable.
pub type Obstacle =
  | shortage(Shortage)
  | endangered_booking(number: Int, Shortage)
  | own_booking(number: Int)
  | own_script(due: Moment)

// Only what remains of a slot counts.
pub fn Facts.overlap(self, first: Window, second: Window) -> Bool {
  max(max(first.from, second.from), @now) < min(first.until, second.until)
}

// The end of the time granted to a script that's still running on this collector.
pub fn Facts.busy_until(self, collector: Str) -> Moment? {
  due = try (try @ledger.outages.get(collector)).granted_until()
  if @running.has(collector) and @now < due { due } else { none }
}

// When this collector's outage should end, if it's that of a script that is running on time.
pub fn Facts.due_back(self, collector: Str) -> Moment? {
  if (try @ledger.outages.get(collector)).cause is :maintenance(_, _) {
    @busy_until(collector)
  } else {
    none
  }
}

// The recorded outages that count against a slot with this start.
pub fn Facts.down_from(self, start: Moment) -> Set<Text> {
  var down = Set<Text>()
  for name, _ in @ledger.outages {
    if not (@due_back(name) is some(due) and due <= start) { down.add(name) }
  }

  down
}

// The slots that count against this one: itself, and any of `beside` and the bookings that overlap.
pub fn Facts.slots_during(self, slot: Slot, beside: Slot) -> List<Slot> {
  var slots: List<Slot> = [slot]
  if @overlap(beside.window, slot.window) { slots.push(beside) }
  for _, booking in @ledger.bookings {
    if @overlap(booking.slot.window, slot.window) { slots.push(booking.slot) }
  }

  slots
}

// When each of the substation's collectors is away during the window, for a cut or for one of the
// slots. A slot's collector stays away, since a started script counts as down until its check
// passes.
pub fn absences(
  substation: Substation,
  cuts: PowerCuts,
  slots: [Slot],
  window: Window,
) -> PowerCuts {
  var away: PowerCuts = Map()
  for name in substation.collectors { away[name] = absences_of(name, cuts, slots, window) }
  away
}

fn absences_of(collector: Str, cuts: PowerCuts, slots: [Slot], window: Window) -> List<Window> {
  var away = List<Window>()
  if cuts.get(collector) is some(windows) {
    away = windows.filter(cut => cut.from < window.until and window.from < cut.until)
  }

  for slot in slots {
    if slot.collector == collector and slot.window.from < window.until {
      away.push(Window { from: slot.window.from, until: window.until })
    }
  }

  away
}

// The first shortage during the slot of each substation that it shares with `beside`, if that were
// booked too. Beside itself, a slot is judged at all of its substations.
pub fn Facts.shortages(self, slot: Slot, beside: Slot) -> List<Shortage> {
  var shortages = List<Shortage>()
  if slot.window.until <= @now { return shortages }

  rest = Window { from: max(slot.window.from, @now), until: slot.window.until }
  down = @down_from(slot.window.from)
  slots = @slots_during(slot, beside)
  for name, substation in @map.substations {
    if not substation.collectors.has(slot.collector) { continue }
    if not substation.collectors.has(beside.collector) { continue }
    away = absences(substation, @cuts, slots, rest)
    if substation.first_shortage(down, away, rest) is some(at) {
      shortages.push(Shortage { substation: name, at })
    }
  }

  shortages
}

// A slot is acceptable if it has none.
pub fn Facts.obstacles(self, slot: Slot) -> List<Obstacle> {
  var obstacles = @shortages(slot, slot).map(shortage => Obstacle.shortage(shortage))
  if @busy_until(slot.collector) is some(due) and slot.window.from < due {
    obstacles.push(:own_script(due))
  }

  for number, booking in @ledger.bookings {
    if not @overlap(booking.slot.window, slot.window) { continue }
    if booking.slot.collector == slot.collector {
      obstacles.push(:own_booking(number))
    } else {
      shortages = @shortages(booking.slot, slot)
      obstacles.append(shortages.map(shortage => Obstacle.endangered_booking(number, shortage)))
    }
  }

  obstacles
}
