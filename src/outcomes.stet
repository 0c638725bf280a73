// How a command can end.
import ./report
import ./turns { Busy }

pub table Exit  | code: u8 {
  ok            | 0
  script_failed | 1
  error         | 2
  refused       | 3
  check_failed  | 4
}

// A request that can't be granted now, but may be later.
pub data Refused { reasons: List<Text> }

pub fn refusal(collector: Str, busy: Busy) -> Refused {
  Refused { reasons: [report.describe_busy(collector, busy)] }
}
