// Has a booked run wait until it can be granted, without holding up anyone else.
import error
import file_details
import io
import system
import tasks
import ./coverage { PowerCuts }
import ./grants { Grant, grant }
import ./outcomes { Refused, refusal }
import ./programs
import ./report
import ./requests { Request, booked_window, judge, no_booking }
import ./site { CoverageMap }
import ./store { Store }
import ./survey { gather_facts }
import ./turns { Busy }

// How often a waiting run looks again. It has to start within five seconds of becoming able to.
const retry_interval = 2s

// Asks until it's granted, from the start of the booking's slot, or from now if it may be early. It
// holds no lock in between.
pub fn grant_booked(folder: Path, request: Request, script: [Text]) -> Grant {
  require request.booking is not none

  // It only gives up once it no longer fits.
  claim if fails Refused(_) {
    any booked_window returned booked {
      last Clock.now returned now and now > booked.until - request.duration
    }
  }

  // Asking costs nothing. Its only save is the grant, after which it neither waits nor is refused.
  claim before Store.save(_, saved) {
    Store.save never called
      and saved.outages.get(request.collector)?.cause is some(:maintenance(_, _))
  }

  claim if fails { Store.save never called or Store.save failed _ }

  number = request.booking else panic("only a booked run waits")
  site.read_map(folder).expect_collector(request.collector, "the command")
  slot = booked_window(store.lock(folder).load(), number, request.collector)
  if slot.until <= Clock.now() { fail no_booking(number) }
  if request.duration >= slot.until - slot.from {
    fail error.other("--for has to be shorter than the slot of booking {number}")
  }

  last_start = slot.until - request.duration
  var lookout = Lookout {}, has_tried_in_slot = false, reasons = List<Text>()
  loop {
    invariant Store.save never called

    now = Clock.now()
    if now > last_start { break }
    is_in_slot = now >= slot.from
    if is_in_slot or request.may_be_early {
      programs.expect_runnable(script)  // It may have gone during the wait.
      {
        // The first try in its slot usually succeeds, so it isn't judged twice.
        if is_in_slot and not has_tried_in_slot {
          lookout.refuse_if_busy(folder, request.collector)
        } else {
          lookout.refuse_if_hindered(folder, request, is_in_slot)
        }

        return grant(folder, request, script[0])
      } catch Refused(refused) {
        // What kept it from starting early may have no bearing on its slot.
        if is_in_slot {
          has_tried_in_slot = true
          reasons = refused.reasons
        }
      }
    }

    // It wakes on time for the slot's start, and just after its last chance.
    next = if is_in_slot { last_start + 1ms } else { slot.from }
    if tasks.sleep((next - Clock.now()).clamp(0s, retry_interval)) is not :woke {
      fail error.other("the wait for booking {number} was interrupted")
    }

    // It may have been cancelled, or used by another run.
    _ = booked_window(store.lock(folder).load(), number, request.collector)
  }

  reasons.push_unique(report.describe_misfit(number, slot))
  fail Refused { reasons }
}

// Many runs that kept asking `grant` would keep the site locked. So each looks first, and does the
// slow work without the lock, which means that a look can only refuse. This is what it keeps from
// one look to the next.
type Lookout { kept_cuts: CutsForRefusal? = none, left_running: List<Int> = [] }

// It doesn't refuse if a file is at fault, or halfway through a change. `grant` will say which.
fn Lookout.refuse_if_hindered(edit self, folder: Path, request: Request, is_in_slot: Bool) {
  map = site.read_map(folder) catch _ { return }
  cuts = @cuts_for_refusal(folder, map) catch _ { return }
  if not map.collectors.has(request.collector) { return }

  locked = store.lock(folder)
  facts = gather_facts(map, cuts, locked, finds_scripts: not is_in_slot) catch error.Error(_) {
    return
  }

  _ = take locked
  _ = judge(facts, request)
  @refuse_if_busy(folder, request.collector)
}

fn Lookout.refuse_if_busy(edit self, folder: Path, collector: Str) {
  turns.expect_free(store.lock(folder), collector, edit @left_running) catch Busy(busy) {
    fail refusal(collector, busy)
  }
}

// The schedule as a look last read it. Only the file's details say that it hasn't changed, which is
// enough to go on waiting, but never for a grant.
type CutsForRefusal { inode: Int, changed: system.FileTime, cuts: PowerCuts }

// A disk's clock may tick this slowly, and two changes in one tick look alike.
const disk_tick = 2s

// Like `site.read_power_cuts`, but only reads the file if it seems to have changed.
fn Lookout.cuts_for_refusal(edit self, folder: Path, map: CoverageMap) -> PowerCuts {
  now = Clock.now()
  file = file_details.metadata_of(io.open(site.schedule_path(folder)))
  if @kept_cuts is some(kept)
      and kept.inode == file.inode
      and kept.changed == file.changed
      and kept.cuts.all((name, _) => map.collectors.has(name)) {
    return kept.cuts
  }

  cuts = site.read_power_cuts(folder, map)
  if file.changed.moment() + disk_tick < now {
    @kept_cuts = CutsForRefusal { inode: file.inode, changed: file.changed, cuts }
  }

  cuts
}
