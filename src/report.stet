// The wording of what the commands print.
import io
import printf
import ./coverage { PowerCuts, Shortage, Substation, Window }
import ./ledger { Booking, Outage, Slot }
import ./slots { Facts, Obstacle }
import ./turns { Busy }

// Messages go to standard error, since standard output belongs to the script.
pub fn tell(message: Str) { io.print_error("safe-offline: {message}") }

// A line may have other people's text in it, so it mustn't be able to control the terminal.
pub fn print(line: Str) { Console.print(printf.replace_control_chars(line)) }

// Times are shown in UTC, to the second.
pub fn format_time(moment: Moment) -> Text { "{moment.round_down(1s)}".replace(".000Z", "Z") }

// Names a substation that is or would be short, and says why each missing collector doesn't count.
// `requested` is the collector that someone is asking to take offline, and `booked` has the
// bookings that count at that moment.
pub fn describe_shortage(
  shortage: Shortage,
  substation: Substation,
  requested: Str?,
  down: Set<Text>,
  cuts: PowerCuts,
  booked: Map<Int, Booking> = Map(),
) -> Text {
  var reasons = List<Text>()
  for name in substation.collectors {
    var causes = booked.filter_map((number, booking) => {
      if booking.slot.collector == name { some("booking {number}") } else { none }
    })

    if coverage.has_power_cut(cuts, name, shortage.at) { causes.push("a power cut") }
    if requested == name {
      reasons.push("{name} would be offline")
    } else if down.has(name) {
      reasons.push("{name} is down")
    } else if not causes.is_empty() {
      reasons.push("{name} has {causes.join(" and ")}")
    }
  }

  left = substation.collectors.size - reasons.size
  state = if left == 0 { "dark" } else { "short" }
  why = if reasons.is_empty() { "the map lists no more" } else { reasons.join(", ") }
  counts = "{left} of {substation.required.with_noun("required collector", "required collectors")}"
  "{shortage.substation} {state} at {format_time(shortage.at)}, with {counts} ({why})"
}

// Describes a shortage during this slot, beside the one that someone is asking for.
pub fn describe_slot_shortage(shortage: Shortage, slot: Slot, asked: Slot?, facts: Facts) -> Text {
  requested: Str? = if asked is some(other) and other.window.from <= shortage.at {
    other.collector
  } else {
    none
  }

  booked = facts.ledger.bookings.filter((_, booking) => {
    facts.overlap(booking.slot.window, slot.window) and booking.slot.window.from <= shortage.at
  })

  substation = facts.map.substations[shortage.substation]
  down = facts.down_from(slot.window.from)
  describe_shortage(shortage, substation, requested, down, facts.cuts, booked)
}

pub fn describe_obstacle(obstacle: Obstacle, slot: Slot, facts: Facts) -> Text {
  match obstacle {
    :shortage(shortage) => "it would leave {describe_slot_shortage(shortage, slot, slot, facts)}"
    :endangered_booking(number, shortage) => {
      why = describe_slot_shortage(shortage, facts.ledger.bookings[number].slot, slot, facts)
      "booking {number} wouldn't be safe beside it: {why}"
    }
    :own_booking(number) => {
      window = facts.ledger.bookings[number].slot.window
      "{slot.collector} has booking {number} {describe_window(window)}"
    }
    :own_script(due) => "{slot.collector} has a script running, which is due by {format_time(due)}"
  }
}

pub fn describe_misfit(number: Int, slot: Window) -> Text {
  "--for doesn't fit in the rest of booking {number}, which is {describe_window(slot)}"
}

pub fn describe_booking(number: Int, booking: Booking) -> Text {
  Booking { slot, reason } = booking
  "Booking {number}: {slot.collector} {describe_window(slot.window)}: {reason}"
}

fn describe_window(window: Window) -> Text {
  "from {format_time(window.from)} until {format_time(window.until)}"
}

pub fn describe_busy(collector: Str, busy: Busy) -> Text {
  match busy {
    :taken => "a script or a check is still running for {collector}"
    :left_running(pids) => {
      state = "{collector}'s script wasn't seen to succeed, and has processes still running"
      if pids.is_empty() { return state }
      "{state} ({pids.map(pid => "{pid}").join(" ")}). If they're only daemons, run release"
    }
    :tracked =>
      "{collector} may yet be stopped along with a script, so try again once that has ended"
  }
}

// How a script ended, if its wrapper didn't record that.
pub const died = "died, or its wrapper did"

pub fn describe_outage(collector: Str, outage: Outage, is_taken: Bool, now: Moment) -> Text {
  cause = match outage.cause {
    :maintenance(script, _) if not is_taken => "{script} {died}"
    :maintenance(script, due) if now >= due => "{script} is overdue since {format_time(due)}"
    :maintenance(script, due) => "{script} is running, and is due by {format_time(due)}"
    :script_failed(script, how) => "{script} {how}"
    :check_failed(how) => "its check {how}"
    :reported(reason) => "reported: {reason}"
  }

  "{collector} is down since {format_time(outage.since)}: {cause}"
}
