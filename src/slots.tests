// Compares the rule with a plain model of it, which tries every tick of the clock.
import ./ledger { Booking }
import ./search

// A tick is the shortest time there is, so no moment is left out.
fn moment(tick: Int) -> Moment { Moment.epoch() + 1us * tick }

type Name = a | b | c | d
type Tick = Int where 0 <= it <= 12
type Length = Int where 1 <= it <= 5
type Spare = Int where 1 <= it <= 2

type State =
  | faulty
  | script_died(due: Tick)
  | script_runs(due: Tick)
  | faulty_as_script_runs(due: Tick)

data Span { name: Name, from: Tick, length: Length }
type Spans = List<Span> where it.size <= 4
type Outages = List<(Name, State)> where it.size <= 2
type Now = Int where 0 <= it <= 4

// Soweto has a, b and c, and Benoni has b, c and d. Each can spare one or two of them.
data Model { spare: [Spare; 2], cuts: Spans, bookings: Spans, outages: Outages, now: Now }

const substations: [[Name; 3]; 2] = [[:a, :b, :c], [:b, :c, :d]]

data Plan { name: Name, from: Int, until: Int }

fn Span.plan(self) -> Plan { Plan { name: @name, from: @from, until: @from + @length } }

fn Plan.slot(self) -> Slot {
  Slot { collector: @name.name, window: Window { from: moment(@from), until: moment(@until) } }
}

fn Model.state(self, name: Name) -> State? { @outages.last_where(outage => outage.0 == name)?.1 }

fn Model.overlap(self, first: Plan, second: Plan) -> Bool {
  for tick in max(first.from, @now)..first.until {
    if second.from <= tick < second.until { return true }
  }

  false
}

fn Model.is_down(self, name: Name, tick: Int, plan: Plan, booked: [Plan]) -> Bool {
  is_recorded = match @state(name) {
    none => false
    some(:script_runs(due)) => due <= @now or due > plan.from
    some(_) => true
  }

  name == plan.name
    or @cuts.any(cut => cut.name == name and 0 <= tick - cut.from < cut.length)
    or is_recorded
    or booked.any(other => other.name == name and @overlap(other, plan) and other.from <= tick)
}

fn Model.is_safe(self, plan: Plan, booked: [Plan], shared_with: Name) -> Bool {
  for index, members in substations {
    if not members.has(plan.name) or not members.has(shared_with) { continue }
    for tick in max(plan.from, @now)..plan.until {
      if members.count(name => @is_down(name, tick, plan, booked)) > @spare[index] { return false }
    }
  }

  true
}

fn Model.is_acceptable(self, plan: Plan) -> Bool {
  booked = @bookings.map(span => span.plan())
  overlapping = booked.filter(other => @overlap(other, plan))
  @is_safe(plan, booked, plan.name)
    and overlapping.all(other => @is_safe(other, booked + [plan], plan.name))
    and not overlapping.any(other => other.name == plan.name)
    and not (@state(plan.name) is some(:script_runs(due) | :faulty_as_script_runs(due))
      and max(plan.from, @now) < due)
}

fn Model.facts(self) -> Facts {
  var map = CoverageMap { collectors: Map(), substations: Map() }
  for index, members in substations {
    var collectors = Set<Text>()
    for name in members { collectors.add(name.name) }
    map.substations["{index}"] = Substation { required: 3 - @spare[index], collectors }
  }

  var cuts: PowerCuts = Map(), ledger = Ledger.new(), running = Set<Text>()
  for cut in @cuts {
    cuts.get_or_insert(cut.name.name, []).push(cut.plan().slot().window)
  }

  for span in @bookings {
    _ = ledger.book(Booking { slot: span.plan().slot(), reason: "" }, moment(0))
  }

  for name in Name.all {
    state = @state(name) else continue
    if state is :script_runs(_) | :faulty_as_script_runs(_) { running.add(name.name) }
    match state {
      :faulty => ledger.record(name.name, :reported("fire"), moment(0))
      :faulty_as_script_runs(due) =>
        ledger.record(name.name, :reported("fire"), moment(0), moment(due))
      :script_died(due) | :script_runs(due) =>
        ledger.record(name.name, :maintenance("patch", moment(due)), moment(0))
    }
  }

  Facts { map, cuts, ledger, running, now: moment(@now) }
}

test "a slot has obstacles just if the model doesn't accept it" (model: Model, length: Length) {
  facts = model.facts()
  for name in Name.all {
    for from in model.now..18 {
      plan = Plan { name, from, until: from + length }
      expect facts.obstacles(plan.slot()).is_empty() == model.is_acceptable(plan)
    }
  }
}

test "a booking is safe just if the model says so, even once it has begun" (model: Model) {
  facts = model.facts()
  booked = model.bookings.map(span => span.plan())
  for plan in booked {
    expect facts.shortages(plan.slot(), plan.slot()).is_empty()
      == model.is_safe(plan, booked, plan.name)
  }
}

test "the search finds the first start that the model accepts" (
  model: Model,
  length: Length,
  within: Tick,
) {
  facts = model.facts()
  step = each(1, 3)  // This many ticks stand for a second.
  ticks = length.round_up(step)
  for name in Name.all {
    starts = List.filled_by(30, tick => tick).filter(from => {
      from % step == 0 and model.is_acceptable(Plan { name, from, until: from + ticks })
    })

    for first in model.now / step * step..18 {
      if first % step != 0 { continue }
      last = first + within
      found = search.earliest_start(
        facts,
        name.name,
        1us * ticks,
        moment(first),
        moment(last),
        1us * step,
      )
      expect found == starts.first_where(from => first <= from <= last).map(from => moment(from))
    }
  }
}

test "a slot that's safe itself is refused if its script would count against a longer booking" {
  model = Model {
    spare: [2, 2],
    cuts: [Span { name: :c, from: 4, length: 1 }],
    bookings: [Span { name: :a, from: 1, length: 5 }],
    outages: [],
    now: 0,
  }

  facts = model.facts()
  expect facts.obstacles(Plan { name: :b, from: 0, until: 1 }.slot()).is_empty()
  expect facts.obstacles(Plan { name: :b, from: 0, until: 2 }.slot())
    == [:endangered_booking(1, Shortage { substation: "0", at: moment(4) })]
}
