// Gathers the facts that a decision rests on, from the site's files and the clock.
import error
import ./coverage { PowerCuts }
import ./ledger { Ledger }
import ./site { CoverageMap }
import ./slots { Facts }
import ./store { Store }
import ./turns

pub fn read_facts(folder: Path, locked: Store, prepared: site.CutsForGrant? = none) -> Facts {
  // Each fact is read afresh, during this call, which borrows the lock throughout.
  claim if succeeds {
    (any site.read_map(from) returned map { from == folder and identical(map, result.map) })
      and (any site.read_power_cuts(from, _) returned cuts {
        from == folder and identical(cuts, result.cuts)
      })
      and (last Store.load(loading) returned loaded
        and loading.is_same_hold(locked)
        and identical(loaded, result.ledger))
      and (any Clock.now returned now { now == result.now })
  }

  claim if succeeds {
    (every name, _ in result.cuts { result.map.collectors.has(name) })
      and (every name, _ in result.ledger.outages { result.map.collectors.has(name) })
  }

  map = site.read_map(folder)
  cuts = site.read_power_cuts(folder, map, prepared)
  gather_facts(map, cuts, locked)
}

// Adds the ledger and the time to a map and a schedule. Finding out which scripts are running takes
// a while, and a booked run that's in its slot can do without that.
pub fn gather_facts(
  take map: CoverageMap,
  take cuts: PowerCuts,
  locked: Store,
  finds_scripts: Bool = true,
) -> Facts {
  recorded = locked.load()

  // Otherwise, renaming a collector that's down would make it count as available.
  for name, _ in recorded.outages { map.expect_collector(name, "outages.json") }

  running = if finds_scripts { running_scripts(recorded, locked) } else { Set<Text>() }
  Facts { map, cuts, ledger: recorded, running, now: Clock.now() }
}

fn running_scripts(recorded: Ledger, locked: Store) -> Set<Text> {
  var running = Set<Text>()
  for name, outage in recorded.outages {
    if outage.granted_until() is not none and turns.is_taken(locked, name) { running.add(name) }
  }

  running
}

// Otherwise, renaming a collector would let other teams take its slots.
pub fn expect_known_bookings(facts: Facts) {
  for number, booking in facts.ledger.bookings {
    name = booking.slot.collector
    if booking.is_current(facts.now) and not facts.map.collectors.has(name) {
      fail error.other("booking {number} names {name}, which isn't a collector in the coverage map")
    }
  }
}
