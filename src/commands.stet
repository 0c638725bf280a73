// What each command does. They fail if the site's files can't be read or saved.
//
// Printing may block, so nothing is printed while the site is locked.
import ./coverage { PowerCuts, Window }
import ./ledger { Ledger }
import ./report { tell }
import ./site { CoverageMap }
import ./store { Store }

pub table Exit | code: u8 {
  ok           | 0
  error        | 2
  refused      | 3
}

// A request that can't be granted now, but may be later.
pub data Refused { reasons: List<Text> }

// All that a decision rests on. It's only true for as long as the site stays locked.
data Facts { map: CoverageMap, cuts: PowerCuts, ledger: Ledger, now: Moment }

fn read_facts(folder: Path, locked: Store) -> Facts {
  map = site.read_map(folder)
  cuts = site.read_power_cuts(folder, map)
  Facts { map, cuts, ledger: locked.load(), now: Clock.now() }
}

// Fails unless the collector may be offline for this window.
fn approve(facts: Facts, collector: Str, window: Window) {
  facts.map.expect_collector(collector, "the command")

  // Otherwise, renaming a collector that's down would make it count as available.
  for name, _ in facts.ledger.outages { facts.map.expect_collector(name, "outages.json") }

  down = facts.ledger.down()
  shortages = coverage.shortages_without(collector, facts.map.substations, down, facts.cuts, window)
  if shortages.is_empty() { return }

  reasons = shortages.map(shortage => {
    substation = facts.map.substations[shortage.substation]
    "it would leave {report.describe_shortage(shortage, substation, collector, down, facts.cuts)}"
  })

  fail Refused { reasons }
}

pub fn init(folder: Path) -> Exit {
  _ = site.read_power_cuts(folder, site.read_map(folder))
  store.create(folder)
  :ok
}

pub fn ask(folder: Path, collector: Str, duration: Duration) -> Exit {
  locked = store.lock(folder)
  facts = read_facts(folder, locked)
  window = Window { from: facts.now, until: facts.now + duration }
  approve(facts, collector, window)
  _ = take locked
  tell("{collector} could be taken offline now, but nothing is reserved")
  :ok
}

// Records an outage that nobody asked for. It has happened already, so it's never refused.
pub fn mark_down(folder: Path, collector: Str, reason: Str) -> Exit {
  locked = store.lock(folder)
  site.read_map(folder).expect_collector(collector, "the command")
  var outages = locked.load()
  outages.record(collector, :reported(reason), Clock.now())
  locked.save(outages)
  _ = take locked
  tell("{collector} counts as down until it passes its check")
  :ok
}

pub fn status(folder: Path, ahead: Duration) -> Exit {
  for line in status_lines(folder, ahead) { report.print(line) }
  :ok
}

fn status_lines(folder: Path, ahead: Duration) -> List<Text> {
  locked = store.lock(folder)
  facts = read_facts(folder, locked)
  var lines = List<Text>()
  for name, outage in facts.ledger.outages { lines.push(report.describe_outage(name, outage)) }
  if lines.is_empty() { lines.push("No collector is recorded as down.") }

  down = facts.ledger.down()
  window = Window { from: facts.now, until: facts.now + ahead }
  for name, substation in facts.map.substations {
    at = substation.first_shortage(down, facts.cuts, window) else continue
    shortage = coverage.Shortage { substation: name, at }
    lines.push("Warning: {report.describe_shortage(shortage, substation, none, down, facts.cuts)}")
  }

  lines
}
