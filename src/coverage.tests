fn hour(number: Int) -> Moment { Moment.epoch() + 1h * number }
fn hours(from: Int, until: Int) -> Window { Window { from: hour(from), until: hour(until) } }

// A substation that needs one of a and b, while a is down from 10:00 to 12:00.
fn shortage_with(take cuts_of_b: List<Window>) -> Moment? {
  substation = Substation { required: 1, collectors: Set.of(["a", "b"]) }
  substation.first_shortage(Set.of(["a"]), Map.of_pairs([("b", cuts_of_b)]), hours(10, 12))
}

test "a cut counts if any of it is in the window" {
  expect shortage_with([]) is none
  expect shortage_with([hours(9, 11)]) == hour(10)
  expect shortage_with([hours(11, 13)]) == hour(11)
  expect shortage_with([hours(0, 1_000_000)]) == hour(10)
}

test "a cut that only touches the window doesn't count" {
  expect shortage_with([hours(8, 10), hours(12, 14)]) is none
}

test "the first shortage is found in an unsorted schedule" {
  expect shortage_with([hours(11, 12), hours(10, 11)]) == hour(10)
}

test "cuts that take turns leave a collector at every moment" {
  substation = Substation { required: 1, collectors: Set.of(["a", "b"]) }
  cuts: PowerCuts = Map.of_pairs([("a", [hours(0, 2)]), ("b", [hours(2, 4)])])
  expect substation.first_shortage(Set(), cuts, hours(0, 4)) is none
}

type Collector = a | b | c | d
type Hour = Int where 0 <= it <= 8
type Length = Int where 1 <= it <= 4
type Required = Int where 0 <= it <= 4
data Cut { collector: Collector, from: Hour, length: Length }

test "matches a model that tries every hour" (
  members: List<Collector>,
  required: Required,
  down: List<Collector>,
  schedule: List<Cut>,
  from: Hour,
  length: Length,
) {
  var expected: Moment? = none
  for at in reverse from..from + length {
    working = Collector.all.count(collector => {
      is_cut = schedule.any(cut => cut.collector == collector and 0 <= at - cut.from < cut.length)
      members.has(collector) and not down.has(collector) and not is_cut
    })

    if working < required { expected = hour(at) }
  }

  var cuts: PowerCuts = Map()
  for cut in schedule {
    cuts.get_or_insert(cut.collector.name, []).push(hours(cut.from, cut.from + cut.length))
  }

  substation = Substation { required, collectors: names(members) }
  expect substation.first_shortage(names(down), cuts, hours(from, from + length)) == expected
}

fn names(collectors: [Collector]) -> Set<Text> {
  var set = Set<Text>()
  for collector in collectors { set.add(collector.name) }
  set
}
