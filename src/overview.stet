// The lines that `status` prints.
import ./coverage { Shortage, Window }
import ./ledger { Booking }
import ./report
import ./slots { Facts }
import ./store
import ./survey { expect_known_bookings, read_facts }
import ./turns

pub fn status_lines(folder: Path, ahead: Duration) -> List<Text> {
  locked = store.lock(folder)
  facts = read_facts(folder, locked)
  expect_known_bookings(facts)
  var lines = List<Text>()
  for name, outage in facts.ledger.outages {
    lines.push(report.describe_outage(name, outage, turns.is_taken(locked, name), facts.now))
  }

  if lines.is_empty() { lines.push("No collector is recorded as down.") }
  _ = take locked  // A long forecast mustn't hold up requests.

  var bookings = facts.ledger.bookings.entry_list()
  bookings.retain(entry => entry.value.is_current(facts.now))
  bookings.sort_by(entry => (entry.value.slot.window.from, entry.key))
  lines.append(bookings.map(entry => report.describe_booking(entry.key, entry.value)))
  lines.append(shortage_warnings(facts, ahead))
  lines.append(bookings.filter_map(entry => booking_warning(facts, entry.key, entry.value)))
  lines
}

// One for each substation that's short, or will be if nothing comes back.
fn shortage_warnings(facts: Facts, ahead: Duration) -> List<Text> {
  down = facts.ledger.down()
  window = Window { from: facts.now, until: facts.now + ahead }
  facts.map.substations.filter_map((name, substation) => {
    at = try substation.first_shortage(down, facts.cuts, window)
    shortage = Shortage { substation: name, at }
    some("Warning: {report.describe_shortage(shortage, substation, none, down, facts.cuts)}")
  })
}

fn booking_warning(facts: Facts, number: Int, booking: Booking) -> Text? {
  slot = booking.slot
  problems = facts.shortages(slot, slot)
    .map(shortage => report.describe_slot_shortage(shortage, slot, none, facts))

  if problems.is_empty() { return none }
  "Warning: booking {number} is no longer safe: {problems.join("; ")}"
}
