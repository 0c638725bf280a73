// Grants a request, or refuses it, under the site's lock.
import ./coverage { Window }
import ./ledger { Ledger, Slot }
import ./outcomes { Refused, refusal }
import ./report
import ./requests { Request, booked_window, expect_acceptable, judge }
import ./site
import ./slots
import ./store { Store }
import ./survey { expect_known_bookings, read_facts }
import ./turns { Busy, Turn }

// A request that can be granted, with the collector's turn, and the ledger without the booking that
// it uses. It borrows the lock, so it can't keep the turn from other requests once the site is open
// to them.
pub data Approval {
  locked: read Store,
  turn: Turn,
  recorded: Ledger,
  is_early: Bool,
  window: Window,
}

// Decides a request, and fails unless it can be granted.
pub fn approve(
  folder: Path,
  locked: Store,
  request: Request,
  prepared: site.CutsForGrant? = none,
) -> Approval {
  // Nothing stricter than the request is judged, so a refusal is about this request.
  claim before requests.expect_coverage(known, judged, asked, during) {
    (last read_facts(from, _) returned read and from == folder and identical(read, known))
      and asked == request.collector
      and during.from == known.now
      and during.until == known.now + request.duration
      and every name in judged { name == request.collector or known.ledger.outages.has(name) }
  }

  claim before expect_acceptable(known, slot) {
    last read_facts(from, _) returned read
      and from == folder
      and match request.booking {
        some(number) => request.may_be_early
          and read.ledger.bookings.get(number) is some(used)
          and read.now < used.slot.window.from
          and identical(read.without_booking(number), known)
        none => identical(read, known)
      }
      and is_slot(slot, request.collector, known.now, request.duration)
  }

  // There's no other reason to refuse it.
  claim if fails Refused(_) {
    requests.expect_coverage failed Refused(_)
      or turns.take_turn failed Busy(_)
      or expect_acceptable failed Refused(_)
      or (request.booking is not none
        and last booked_window returned booked
        and last read_facts returned facts
        and if request.may_be_early and facts.now < booked.from {
          expect_known_bookings failed _
        } else {
          facts.now < booked.from or booked.until < facts.now + request.duration
        })
  }

  facts = read_facts(folder, locked, prepared)
  facts.map.expect_collector(request.collector, "the command")
  turn = take_turn_or_refuse(locked, request.collector)
  window = request.slot_from(facts.now).window
  var recorded = copy facts.ledger
  basis = judge(facts, request)
  match basis {
    :unbooked => {}
    :early(number) => recorded.end_booking(number)
    :in_slot(number, booked) => {
      if window.from < booked.from or booked.until < window.until {
        fail Refused { reasons: [report.describe_misfit(number, booked)] }
      }

      recorded.end_booking(number)
    }
  }

  Approval { locked, turn, recorded, is_early: basis is :early(_), window }
}

spec fn is_slot(slot: Slot, collector: Str, start: Moment, duration: Duration) -> Bool {
  slot.collector == collector
    and slot.window.from == start
    and slot.window.until == start + duration
}

pub fn take_turn_or_refuse(locked: Store, collector: Str) -> Turn {
  turns.take_turn(locked, collector) catch Busy(busy) { fail refusal(collector, busy) }
}

// A script starts this soon after its grant, or never.
const max_start_delay = 5s

pub data Grant { turn: Turn, is_early: Bool, start_by: Moment }

// Decides a request and records its outage under one hold of the lock, so that the next request
// is judged with this collector down.
pub fn grant(folder: Path, request: Request, script: Str) -> Grant {
  claim if succeeds {
    Store.save returned _ and result.turn.collector == request.collector
  }

  claim store.lock.calls.size <= 1
  claim if fails Refused(_) { Store.save never called }
  claim if fails { Store.save never called or Store.save failed _ }

  // The script's chance to start ends with the time that was judged, or five seconds from a moment
  // before the save.
  claim after Store.save returned _ { Clock.now never called }
  claim if succeeds {
    (last read_facts returned facts and result.start_by <= facts.now + request.duration)
      and (last Clock.now returned now and result.start_by <= now + 5s)
  }

  // It's called early just if its booking hadn't begun.
  claim if succeeds {
    last read_facts returned facts
      and result.is_early
        == (request.booking is some(number)
          and facts.ledger.bookings.get(number) is some(used)
          and facts.now < used.slot.window.from)
  }

  // What's saved is what was loaded, plus this collector.
  claim before Store.save(saving, saved) {
    last Store.load(loading) returned loaded and loading.is_same_hold(saving) and every name: Text {
      saved.outages.has(name) == (loaded.outages.has(name) or name == request.collector)
    }
  }

  // Every name that the decision rests on is a collector in the map.
  claim before Store.save(_, saved) {
    last read_facts returned facts
      and (every name, _ in saved.outages { facts.map.collectors.has(name) })
      and (every name, _ in facts.cuts { facts.map.collectors.has(name) })
  }

  // It's safe for all of the time that was asked for, by facts that were read under the same hold
  // of this site's lock.
  claim before Store.save(saving, saved) {
    last read_facts(from, reading) returned facts
      and from == folder
      and reading.is_same_hold(saving)
      and saving.is_for(folder)
      and every down: Set<Text> {
        if is_down_in(down, saved) {
          coverage.is_safe(request.collector, facts.map.substations, down, facts.cuts, Window {
            from: facts.now,
            until: facts.now + request.duration,
          })
        }
      }
  }

  // It's inside its own collector's booking, or else it's acceptable. Only an early run may use a
  // booking that hasn't begun, and is judged without it. That same save uses the booking up.
  claim before Store.save(_, saved) {
    last read_facts returned facts and match request.booking {
      some(number) => facts.ledger.bookings.get(number) is some(used)
        and used.slot.collector == request.collector
        and not saved.bookings.has(number)
        and if used.slot.window.from <= facts.now {
          facts.now + request.duration <= used.slot.window.until
        } else {
          request.may_be_early and slots.is_acceptable(facts.without_booking(number), Slot {
            collector: request.collector,
            window: Window { from: facts.now, until: facts.now + request.duration },
          })
        }
      none => slots.is_acceptable(facts, Slot {
        collector: request.collector,
        window: Window { from: facts.now, until: facts.now + request.duration },
      })
    }
  }

  // Many booked runs may become able to start at once.
  prepared = if request.booking is none { none } else { site.prepare_cuts(folder) }
  locked = store.lock(folder)
  Approval { turn, recorded, is_early, window, .. } = approve(folder, locked, request, prepared)
  var proposed = recorded
  proposed.record(request.collector, :maintenance(script, window.until), window.from)
  start_by = min(Clock.now() + max_start_delay, window.until)
  locked.save(proposed)
  Grant { turn, is_early, start_by }
}

// The set has just the collectors that this ledger lists as down.
spec fn is_down_in(down: Set<Text>, saved: Ledger) -> Bool {
  every name: Text { down.has(name) == saved.outages.has(name) }
}
