// The coverage rule: whether a substation keeps enough collectors throughout a span of time.
import json { Json }

// A span of time. It includes `from`, and ends just before `until`.
pub data Window { from: Moment, until: Moment } where from < until, "has to end after it starts"

pub data Substation { required: Size, collectors: Set<Text> }

// The scheduled power cuts of each collector, in any order. They may overlap.
pub type PowerCuts = Map<Text, List<Window>>

// A substation that has too few collectors at this moment.
pub data Shortage { substation: Text, at: Moment }

pub Window is Json
pub Substation is Json

// The claims use these three definitions, which share no code with what they judge.
pub spec fn is_working(collector: Str, down: Set<Text>, cuts: PowerCuts, at: Moment) -> Bool {
  not down.has(collector)
    and if cuts.get(collector) is some(windows) {
      every cut in windows { at < cut.from or cut.until <= at }
    } else {
      true
    }
}

pub spec fn working(substation: Substation, down: Set<Text>, cuts: PowerCuts, at: Moment) -> Int {
  substation.collectors.count(name => is_working(name, down, cuts, at))
}

// Each substation that the collector covers has enough at every moment of the window.
pub spec fn is_safe(
  collector: Str,
  substations: Map<Text, Substation>,
  down: Set<Text>,
  cuts: PowerCuts,
  window: Window,
) -> Bool {
  every _, substation in substations {
    every at: Moment {
      if substation.collectors.has(collector) and window.from <= at < window.until {
        working(substation, down, cuts, at) >= substation.required
      }
    }
  }
}

pub fn Window.includes(self, moment: Moment) -> Bool { @from <= moment < @until }

pub fn has_power_cut(cuts: PowerCuts, collector: Str, moment: Moment) -> Bool {
  cuts.get(collector) is some(windows) and windows.any(cut => cut.includes(moment))
}

// Counts the collectors that aren't in `down` and have power at this moment.
pub fn Substation.available(self, down: Set<Text>, cuts: PowerCuts, moment: Moment) -> Int {
  claim result == working(self, down, cuts, moment)

  @collectors.count(name => not down.has(name) and not has_power_cut(cuts, name, moment))
}

// Returns the first moment of the window at which the substation has too few collectors, if those
// in `down` stay down throughout.
pub fn Substation.first_shortage(
  self,
  down: Set<Text>,
  cuts: PowerCuts,
  window: Window,
) -> Moment? {
  claim if result is some(at) {
    window.from <= at < window.until and working(self, down, cuts, at) < @required
  }

  claim every at: Moment {
    if window.from <= at < (result else window.until) { working(self, down, cuts, at) >= @required }
  }

  moments = @moments_to_try(cuts, window)
  prove every at: Moment {
    if window.from <= at < window.until {
      any tried in moments {
        tried <= at and working(self, down, cuts, tried) <= working(self, down, cuts, at)
      }
    }
  } by {
    no_worse_between(self, down, cuts, window, moments, at)
  }

  moments.filter(moment => @available(down, cuts, moment) < @required).min()
}

// Coverage only falls when a cut begins, so these are the only moments that need to be tried.
fn Substation.moments_to_try(self, cuts: PowerCuts, window: Window) -> List<Moment> {
  claim result.has(window.from)
  claim every moment in result { window.from <= moment < window.until }
  claim every name in @collectors { has_starts(result, cuts, name, window) }

  var moments: List<Moment> = [window.from]
  for name in @collectors {
    // A cut that began earlier is covered by trying the window's own start.
    invariant every moment in moments { window.from <= moment < window.until }

    windows = cuts.get(name) else continue
    moments.append(windows.map(cut => cut.from).filter(start => window.includes(start)))
  }

  moments
}

spec fn has_starts(moments: [Moment], cuts: PowerCuts, collector: Str, window: Window) -> Bool {
  if cuts.get(collector) is some(windows) {
    every cut in windows {
      if window.from <= cut.from < window.until { moments.has(cut.from) }
    }
  } else {
    true
  }
}

// The last of the moments from `from` to `at`, or `from` if there is none.
spec fn latest(moments: [Moment], from: Moment, at: Moment) -> Moment {
  claim result == from or (moments.has(result) and from <= result <= at)
  claim every moment in moments { moment <= result or at < moment }

  last = moments.last() else return from
  before = latest(moments[..moments.size - 1], from, at)
  if before < last <= at { last } else { before }
}

// A cut that's in force at any moment was already in force at the last moment that was tried.
proof fn no_worse_between(
  substation: Substation,
  down: Set<Text>,
  cuts: PowerCuts,
  window: Window,
  moments: [Moment],
  at: Moment,
) {
  require window.from <= at < window.until and moments.has(window.from)
  require every name in substation.collectors { has_starts(moments, cuts, name, window) }
  claim any tried in moments {
    tried <= at and working(substation, down, cuts, tried) <= working(substation, down, cuts, at)
  }

  last = latest(moments, window.from, at)
  prove every name in substation.collectors {
    if is_working(name, down, cuts, last) { is_working(name, down, cuts, at) }
  }
}

// Returns the first shortage of each substation that this collector covers. Trouble elsewhere is no
// reason to refuse its request. `down` is what would be down if that were granted.
pub fn shortages_around(
  collector: Str,
  substations: Map<Text, Substation>,
  down: Set<Text>,
  cuts: PowerCuts,
  window: Window,
) -> List<Shortage> {
  claim result.is_empty() == is_safe(collector, substations, down, cuts, window)
  claim every shortage in result {
    substations.get(shortage.substation) is some(substation)
      and substation.collectors.has(collector)
      and window.from <= shortage.at < window.until
      and working(substation, down, cuts, shortage.at) < substation.required
  }

  var shortages = List<Shortage>()
  for name, substation in substations {
    if not substation.collectors.has(collector) { continue }
    if substation.first_shortage(down, cuts, window) is some(at) {
      shortages.push(Shortage { substation: name, at })
    }
  }

  shortages
}

// The harm, from the side of any substation on the map, whether or not the collector covers it: a
// safe outage leaves it with enough collectors, or else with as many as it would have had anyway.
pub proof fn safe_outage_harms_no_substation(
  collector: Text,
  substations: Map<Text, Substation>,
  before: Set<Text>,
  after: Set<Text>,
  cuts: PowerCuts,
  window: Window,
  name: Text,
  at: Moment,
) {
  require every other: Text {
    after.has(other) == (before.has(other) or other == collector)
  }

  require is_safe(collector, substations, after, cuts, window)
  require substations.has(name) and window.from <= at < window.until
  claim working(substations[name], after, cuts, at)
    >= min(substations[name].required, working(substations[name], before, cuts, at))
}

// The harm from two teams: if a substation's only collectors are both to be down, it isn't safe.
pub proof fn last_two_collectors_never_both_go(
  first: Text,
  second: Text,
  substations: Map<Text, Substation>,
  down: Set<Text>,
  cuts: PowerCuts,
  window: Window,
  name: Text,
) {
  require substations.has(name) and substations[name].required >= 1
  require substations[name].collectors.has(second) and down.has(first) and down.has(second)
  require every collector in substations[name].collectors {
    collector == first or collector == second
  }

  claim not is_safe(second, substations, down, cuts, window)
}
