// The coverage rule: whether a substation keeps enough collectors throughout a span of time.
import json { Json }

// A span of time. It includes `from`, and ends just before `until`.
pub data Window { from: Moment, until: Moment } where from < until, "has to end after it starts"

pub data Substation { required: Size, collectors: Set<Text> }

// The scheduled power cuts of each collector, in any order. They may overlap.
pub type PowerCuts = Map<Text, List<Window>>

// A substation that has too few collectors at this moment.
pub data Shortage { substation: Text, at: Moment }

pub Window is Json
pub Substation is Json

pub fn Window.includes(self, moment: Moment) -> Bool { @from <= moment < @until }

pub fn has_power_cut(cuts: PowerCuts, collector: Str, moment: Moment) -> Bool {
  cuts.get(collector) is some(windows) and windows.any(cut => cut.includes(moment))
}

// Counts the collectors that aren't in `down` and have power at this moment.
pub fn Substation.available(self, down: Set<Text>, cuts: PowerCuts, moment: Moment) -> Int {
  @collectors.count(name => not down.has(name) and not has_power_cut(cuts, name, moment))
}

// Returns the first moment of the window at which the substation has too few collectors, if those
// in `down` stay down throughout.
pub fn Substation.first_shortage(
  self,
  down: Set<Text>,
  cuts: PowerCuts,
  window: Window,
) -> Moment? {
  // Coverage only falls when a cut begins, so no other moments need to be tried.
  var moments: List<Moment> = [window.from]
  for name in @collectors {
    for cut in cuts.get(name) else continue {
      if window.includes(cut.from) { moments.push(cut.from) }
    }
  }

  moments.filter(moment => @available(down, cuts, moment) < @required).min()
}

// Returns the first shortage of each substation that this collector covers. Trouble elsewhere is no
// reason to refuse its request. `down` is what would be down if that were granted.
pub fn shortages_around(
  collector: Str,
  substations: Map<Text, Substation>,
  down: Set<Text>,
  cuts: PowerCuts,
  window: Window,
) -> List<Shortage> {
  var shortages = List<Shortage>()
  for name, substation in substations {
    if not substation.collectors.has(collector) { continue }
    if substation.first_shortage(down, cuts, window) is some(at) {
      shortages.push(Shortage { substation: name, at })
    }
  }

  shortages
}
