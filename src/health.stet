// Records what becomes of a collector: its faults, and the results of its check.
import ./ledger { Cause }
import ./outcomes { Exit }
import ./programs
import ./report { tell }
import ./site
import ./store { Store }
import ./ties
import ./turns { Turn }

// Runs the collector's check, and records what it found.
pub fn check_health(folder: Path, turn: Turn) -> Exit {
  claim before store.lock(locking) { locking == folder }

  // An outage only ends if it's the very one that was there before the check began.
  claim before programs.run_check { Store.load returned _ }
  claim before Store.save(_, saved) {
    saved.outages.has(turn.collector)
      or every Store.load returned first {
        every Store.load returned second {
          first.revision(turn.collector) == second.revision(turn.collector)
        }
      }
  }

  // The exit code says what was saved, and a failed check is always recorded.
  claim if succeeds and result is :ok {
    programs.run_check returned :succeeded
      and last Store.save(_, saved) returned _
      and not saved.outages.has(turn.collector)
  }

  claim if succeeds {
    programs.run_check returned :succeeded
      or (result is :check_failed and has_recorded(turn.collector))
  }

  name = turn.collector
  map = site.read_map(folder)
  map.expect_collector(name, "the command")
  revision = store.lock(folder).load().revision(name)
  has_terminal = programs.has_terminal()

  // The result is recorded at once, even if the terminal is slow to show the check's output.
  (exit, verdict) = programs.relay_output(streams => {
    context = programs.CheckContext { has_terminal, streams }
    match programs.run_check(folder, turn, map.collectors[name], context) {
      :succeeded => if has_broken_tie(folder, name) {
        (Exit.check_failed, "stays down, since it may have been stopped along with a script")
      } else if restore(folder, name, revision) {
        (Exit.ok, "passed its check, and counts as available")
      } else {
        (Exit.check_failed, "stays down, since a fault was reported during its check")
      }
      :failed(how) => {
        record(folder, name, :check_failed(how))
        (Exit.check_failed, "counts as down, since its check {how}")
      }
    }
  })

  tell("{name} {verdict}")
  exit
}

fn has_broken_tie(folder: Path, collector: Str) -> Bool {
  not ties.find_broken_for(store.lock(folder), collector).is_empty()
}

// The latest save has a new outage for this collector.
pub spec fn has_recorded(collector: Str) -> Bool {
  last Store.save(_, saved) returned _
    and saved.outages.has(collector)
    and last Store.load returned loaded
    and saved.revision(collector) != loaded.revision(collector)
}

pub fn record(folder: Path, collector: Str, take cause: Cause) {
  locked = store.lock(folder)
  var recorded = locked.load()

  // Any other cause is only recorded once the script has ended.
  due = if cause is :reported(_) { recorded.outages.get(collector)?.granted_until() } else { none }
  recorded.record(collector, cause, Clock.now(), due)
  locked.save(recorded)
}

// Call this with the collector's turn. A script that's still on record has then died, and unless
// that's saved, this turn would look like its.
pub fn record_dead_script(locked: Store, collector: Str) {
  var recorded = locked.load()
  if recorded.outages.get(collector) is some(outage) and outage.granted_until() is not none {
    cause: Cause = match outage.cause {
      :maintenance(script, _) => :script_failed(script, report.died)
      else => outage.cause
    }

    recorded.record(collector, cause, Clock.now())
    locked.save(recorded)
  }
}

fn restore(folder: Path, collector: Str, checked: Int?) -> Bool {
  locked = store.lock(folder)
  var recorded = locked.load()
  if not recorded.restore(collector, checked) { return false }
  locked.save(recorded)
  true
}
