// Generated teams and series of commands, against the promise of a booking and a plain model.
import exec { Script }
import json
import tasks
import time
import server/scenarios { move_clock, power_loss, remove_file, start_command, wait, write_file }
import ../coverage
import ./helpers { book, edit_map, tool, with_site }

with scenarios

type Name = a | b | c | d

// Times are in tens of seconds. A team that books may start its run `late` in its slot, or else ask
// to start `early`.
type Tens = Int where 0 <= it <= 3

data Team {
  name: Name,
  arrives: Tens,
  works: Tens,
  books: Bool,
  from: Tens,
  late: Tens,
  early: Bool,
}

// Returns the exit code of its booked run, which has too little time to spare for a second try.
fn Team.act(self) -> Int? {
  wait(10s * @arrives)
  seconds = 10 * @works + 5
  run = "run {@name} --for {seconds}s"
  if not @books {
    expect tool("{run} -- work{@works}").exit_code is 0 | 3
    return none
  }

  slot = "--for {seconds + 10 * @late + 1}s --from {Clock.now() + 10s * @from + 1s} --within 1h"
  booked = tool("book {@name} --reason kernel {slot}").stdout.words().map(word => copy word)
  [number, start, _] = booked else panic("there's always a slot within the hour")
  if @early {
    return tool("{run} --booking {number} --early -- work{@works}").exit_code
  }

  if @late > 0 {
    wait((time.parse(start) else panic("it's a time")) + 10s * @late - Clock.now())
  }

  tool("{run} --booking {number} -- work{@works}").exit_code
}

test "if scripts keep to their time, no booked run is refused, whatever other teams ask for" (
  teams: [Team; 5],
  cuts: [(Name, Tens); 2],
) {
  run_as_written()
  with_site(() => {
    edit_map(`"required": 2`, `"required": 1`)
    var schedule: coverage.PowerCuts = Map()
    for (name, tens) in cuts {
      from = Clock.now() + 20s * tens
      schedule.get_or_insert(name.name, []).push(coverage.Window { from, until: from + 20s })
    }

    write_file("site/power-cuts.json", json.encode(schedule))
    for tens in 0..=3 {
      Exec.register("work{tens}", Script { steps: [:sleep(10s * tens + 4s)] })
    }

    for code in tasks.map_index(teams.size, index => teams[index].act()) {
      expect code is none | some(0)
    }
  })
}

type Hours = Int where 1 <= it <= 3
type Outcome = works | dies | breaks_collector

type Step =
  | run(Name, Hours, Outcome)
  | ask(Name, Hours)
  | check(Name, is_healthy: Bool)
  | down(Name)
  | cut(Name, in_hour: Hours)
  | book(Name, in_hours: Hours, Hours)
  | cancel(number: Hours)
  | run_booked
  | run_early(Hours)
  | hour_passes
  | reboot
  | record_is_lost

type Steps = List<Step> where it.size <= 12

data Hold { name: Name, from: Int, until: Int }

// Commands run in an hour's first minute, and a cut is the second half of an hour, which `cuts`
// numbers. A request stops a minute short of its hours, so it doesn't reach the next booking.
data Model {
  down: List<Name> = [],
  cuts: List<(Name, Int)> = [],
  bookings: Map<Int, Hold> = Map(),
  last_number: Int = 0,
  hour: Int = 0,
}

// Whether the substations that it shares with another collector hold up beside these bookings.
fn Model.is_safe(self, slot: Hold, booked: [Hold], shared_with: Name) -> Bool {
  both = [slot.name, shared_with]
  for hour in max(slot.from, @hour)..slot.until {
    working = Name.all.filter(name => {
      name != slot.name
        and not @down.has(name)
        and not @cuts.has((name, hour))
        and not booked.any(
          other => other.name == name and @overlap(other, slot) and other.from <= hour
        )
    })

    if both.all(name => name is :a | :b) and not working.any(name => name is :a | :b) {
      return false
    }

    if not both.has(:a) and working.count(name => name != :a) < 2 { return false }
  }

  true
}

fn Model.overlap(self, first: Hold, second: Hold) -> Bool {
  max(@hour, max(first.from, second.from)) < min(first.until, second.until)
}

fn Model.accepts(self, slot: Hold) -> Bool {
  booked = @bookings.values()
  @is_safe(slot, booked, slot.name) and booked.all(other => {
    not @overlap(other, slot)
      or (other.name != slot.name and @is_safe(other, booked + [slot], slot.name))
  })
}

fn Model.allows(self, name: Name, hours: Int) -> Bool {
  @accepts(Hold { name, from: @hour, until: @hour + hours })
}

fn Model.set_down(edit self, name: Name, is_down: Bool) {
  @down.retain(other => other != name)
  if is_down { @down.push(name) }
}

fn Model.write_schedule(self, start: Moment) {
  var cuts: coverage.PowerCuts = Map()
  for (name, hour) in @cuts {
    until = start + 1h * (hour + 1)
    cuts.get_or_insert(name.name, []).push(coverage.Window { from: until - 30m, until })
  }

  write_file("site/power-cuts.json", json.encode(cuts))
}

test "any series of commands agrees with a plain model" (steps: Steps) {
  with_site(() => {
    Exec.register("quick", Script {})
    start = Clock.now().round_down(1s)  // Otherwise `book` would round its hours up.
    var model = Model {}, is_used = false
    for step in steps {
      match step {
        :run(name, hours, outcome) => {
          Exec.register("probe", Script { code: if outcome is :breaks_collector { 1 } else { 0 } })
          script = if outcome is :dies { "fail" } else { "quick" }
          earlier_calls = Exec.calls.size
          code = tool("run {name} --for {60 * hours - 1}m -- {script}").exit_code
          if model.allows(name, hours) {
            expect code == match outcome {
              :works => 0
              :dies => 1
              :breaks_collector => 4
            }

            model.set_down(name, outcome != :works)
          } else {
            expect code == 3 and Exec.calls.size == earlier_calls
          }
        }
        :ask(name, hours) => {
          expect tool("ask {name} --for {60 * hours - 1}m").exit_code
            == if model.allows(name, hours) { 0 } else { 3 }
        }
        :check(name, is_healthy) => {
          Exec.register("probe", Script { code: if is_healthy { 0 } else { 1 } })
          expect tool("check {name}").exit_code == if is_healthy { 0 } else { 4 }
          model.set_down(name, not is_healthy)
        }
        :down(name) => {
          expect tool("down {name} --reason fire").exit_code == 0
          model.set_down(name, true)
        }
        :cut(name, in_hour) => {
          model.cuts.push((name, model.hour + in_hour - 1))
          model.write_schedule(start)
        }
        :book(name, in_hours, hours) => {
          slot = Hold { name, from: model.hour + in_hours, until: model.hour + in_hours + hours }
          outcome =
            tool("book {name} --for {hours}h --reason kernel --from {start + 1h * slot.from}")
          if model.accepts(slot) {
            model.last_number += 1
            model.bookings[model.last_number] = slot
            expect outcome.stdout.starts_with("{model.last_number} ")
            is_used = true
          } else {
            expect outcome.exit_code == 3
          }
        }
        :cancel(number) => {
          expected = if model.bookings.swap_remove(number) is none { 2 } else { 0 }
          expect tool("cancel {number}").exit_code == expected
        }
        // Each booking that has begun is asked for nearly all that's left of it.
        :run_booked => for number, slot in copy model.bookings {
          if slot.from > model.hour { continue }
          seconds = (start + 1h * slot.until - Clock.now()).seconds() - 1
          code = tool("run {slot.name} --for {seconds}s --booking {number} -- fail").exit_code
          expect code == if model.is_safe(slot, [], slot.name) { 1 } else { 3 }
          if code == 1 {
            model.set_down(slot.name, true)
            _ = model.bookings.swap_remove(number)
          }
        }
        // Each booking that's still to come asks to start now, and is killed if it has to wait.
        :run_early(wanted) => for number, slot in copy model.bookings {
          if slot.from <= model.hour { continue }
          hours = min(wanted, slot.until - slot.from)
          request = "run {slot.name} --for {60 * hours - 1}m --booking {number} --early -- fail"
          early = start_command("site {request}")
          wait(500ms)
          var rest = copy model
          _ = rest.bookings.swap_remove(number)
          if rest.allows(slot.name, hours) {
            expect early.exit_code() == 1
            model = rest
            model.set_down(slot.name, true)
          } else {
            expect early.exit_code() is none
            early.signal(:kill)
          }
        }
        :hour_passes => {
          move_clock(1h)
          model.hour += 1
          hour = model.hour
          model.bookings.retain((_, slot) => hour < slot.until)
        }
        :reboot => power_loss()
        :record_is_lost => {
          remove_file("site/state/outages.json")
          expect tool("init").exit_code == 0
          for name in Name.all { model.set_down(name, is_used) }
          model.bookings.clear()
        }
      }

      if step is :run(_, _, _) | :ask(_, _) | :check(_, _) | :down(_) { is_used = true }
      status = tool("status").stdout
      for name in Name.all {
        expect status.contains("{name} is down since") == model.down.has(name)
      }

      for number in 1..=model.last_number {
        expect status.contains("Booking {number}:") == model.bookings.has(number)
        expect status.contains("Warning: booking {number} ")
          == (model.bookings.get(number) is some(slot)
            and not model.is_safe(slot, model.bookings.values(), slot.name))
      }
    }
  })
}
