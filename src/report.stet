// The wording of what the commands print.
import io
import printf
import time
import ./coverage { PowerCuts, Shortage, Substation }
import ./ledger { Outage }
import ./store { Busy }

// Messages go to standard error, since standard output belongs to the script.
pub fn tell(message: Str) { io.print_error("safe-offline: {message}") }

// A line may have other people's text in it, so it mustn't be able to control the terminal.
pub fn print(line: Str) { Console.print(printf.replace_control_chars(line)) }

// Times are shown in UTC, to the second.
pub fn format_time(moment: Moment) -> Text {
  time.format(moment.round_down(1s)).replace(".000Z", "Z")
}

// Names a substation that is or would be short, and says why each missing collector doesn't count.
// `requested` is the collector that someone is asking to take offline.
pub fn describe_shortage(
  shortage: Shortage,
  substation: Substation,
  requested: Str?,
  down: Set<Text>,
  cuts: PowerCuts,
) -> Text {
  var reasons = List<Text>()
  for name in substation.collectors {
    if requested == name {
      reasons.push("{name} would be offline")
    } else if down.has(name) {
      reasons.push("{name} is down")
    } else if coverage.has_power_cut(cuts, name, shortage.at) {
      reasons.push("{name} has a power cut")
    }
  }

  left = substation.collectors.size - reasons.size
  state = if left == 0 { "dark" } else { "short" }
  why = if reasons.is_empty() { "the map lists no more" } else { reasons.join(", ") }
  counts = "{left} of {substation.required.with_noun("required collector", "required collectors")}"
  "{shortage.substation} {state} at {format_time(shortage.at)}, with {counts} ({why})"
}

pub fn describe_busy(collector: Str, busy: Busy) -> Text {
  match busy {
    :taken => "a script or a check is still running for {collector}"
    :left_running(pids) => {
      state = "{collector}'s script wasn't seen to succeed, and has processes still running"
      if pids.is_empty() { return state }
      "{state} ({pids.map(pid => "{pid}").join(" ")}). If they're only daemons, run release"
    }
  }
}

// How a script ended, if its wrapper didn't record that.
pub const died = "died, or its wrapper did"

pub fn describe_outage(collector: Str, outage: Outage, is_taken: Bool, now: Moment) -> Text {
  cause = match outage.cause {
    :maintenance(script, _) if not is_taken => "{script} {died}"
    :maintenance(script, due) if now >= due => "{script} is overdue since {format_time(due)}"
    :maintenance(script, due) => "{script} is running, and is due by {format_time(due)}"
    :script_failed(script, how) => "{script} {how}"
    :check_failed(how) => "its check {how}"
    :reported(reason) => "reported: {reason}"
  }

  "{collector} is down since {format_time(outage.since)}: {cause}"
}
