# Notes

## Open questions about the spec

None.

## Rules that must always hold

1. No granted outage, booked or not, takes a substation below its required number of collectors at
   any moment of the time asked for, given the recorded outages and the scheduled power cuts.
2. Two requests that are safe only separately are never both granted.
3. A collector whose script died stays down until it passes its check. Time passing, a kill or a
   reboot never brings it back.
4. A script starts after its outage is safely on disk, within five seconds of its grant and before
   it's due to end, or not at all.
5. A check only counts if it began after the script had ended and after the latest report of a
   fault. Unless the script succeeded, all that it started has to have ended too, or been released.
6. If the map, the schedule or the record of outages is missing or can't be understood, nothing is
   granted.
7. A refusal for lack of coverage names a substation that really would be short. Unless the run is
   booked, that counts the bookings as down too.
8. Nothing is booked, and no unbooked or early run is granted, unless its slot is acceptable. An
   early run's slot is the time that it asks for, and is judged beside every booking but its own. So
   while another booking's collector has left the map, it keeps waiting, until its slot at the
   latest.
9. If the map and cuts don't change, nothing fails and every script keeps to its time, a booked run
   is never refused for lack of coverage, whatever other teams ask for, even simultaneously.
10. A booking starts at most one script, early or not, and its number is never reused.
11. A booking stays as it was until it's used, cancelled or past its end, through kills, reboots and
    any request to start early. So asking to start early never costs a team its own slot.
12. Bookings never hold up `check`, `down` or `release`, and a run that's waiting holds up nobody.
13. Every new slot starts and ends on a whole second, and the times that `book` prints are exactly
    the slot's.
14. Stopping a script never kills a collector that counts as available because a run inside it
    restored it, or because it was released and checked.
15. A check has the same result in a terminal as outside one, and its output reaches the same
    streams.

## Other rules that a user would notice

### Coverage and slots

- A cut, a slot and the time that a request asks for each include their start and not their end.
  Only what remains of a slot counts.
- A substation that is short only blocks requests for its own collectors.
- A slot is *safe* if each of its collector's substations keeps its required number throughout,
  counting as down:
  - its own collector, and any collector during a scheduled cut;
  - every recorded outage, except that of a script which is still running, isn't overdue, and is due
    by the slot's start;
  - the collector of each overlapping booking, from that booking's start to the end of this slot.
- A slot is *acceptable* if it's safe, if each overlapping booking would be safe beside it at the
  substations that they share, and if it overlaps neither a booking of its own collector nor the
  time granted to a script still running there. `ask` needs one too.
- For slots, a script is still running for as long as its wrapper is, which includes its check. If
  `down` reports a fault meanwhile, its collector no longer counts as back when the script is due,
  and the script's time still can't be booked.
- `--from` can't be past. It and `book`'s `--for` are then rounded up to a second, and its default
  is now, rounded down. A slot may start at the very end of `--within`, and ends in the year 20237
  at the latest.
- If `book` finds no slot, it says why the one at `--from` won't do. It doesn't mind a check that's
  under way, or processes that a script has left.

### Booked runs

- In its slot, a run is judged on the outages and cuts of that moment, ignoring all bookings. Once
  the slot has begun, an early run is an ordinary booked one.
- `--early` needs `--booking`, and its time may reach into the slot. The run only says `early` if
  it's granted before the slot, and doesn't say why it can't start yet.
- A waiting run tries again every two seconds, and waiting runs aren't served in any order.
- A number that isn't a current booking is an error, so a cancel ends a waiting run with 2. So does
  a script that has gone missing, even before the slot with `--early`. A run that's still refused
  when its slot ends exits with 3.
- A script that was too late to start has still used up its booking.

### Scripts and checks

- A collector has one script or check at a time. A second is refused, as is a `release`, and only a
  booked run waits.
- A script that is missing or isn't executable is rejected before any outage is recorded.
- A script that fails or is interrupted isn't followed by a check, since it may have set off a
  reboot that is still to come.
- A script's parent is a process named `stet-exec`, which does the stopping. If that is killed, what
  the script started runs on, and holds off `check` and `run` as after a failure.
- A script's processes are known by a lock on descriptor 3, and by a limit on file size that's too
  large to matter. If there's a real limit, that lowers it by up to 0.1%. What a nested wrapper of
  the same site starts is known as part of both scripts.
- A script doesn't get the caller's descriptors above 2, so `<(…)` can't be one of its arguments.
- A collector that's restored inside another script, of any site, counts as available at once. The
  inner wrapper leaves a `safe-offline SITE witness` process, which ends when the outer script does.
- When a script is stopped, each collector that was run inside it, or checked there while down,
  counts as down, even if none of its processes was killed. `status` dates that from the inner
  command.
- Such a collector can't be checked or run until the scripts that were around it have ended, except
  from inside them. That's refused with 3. A check that was under way exits with 4.
- In a terminal, a check's output and errors may be interleaved differently from how it wrote them.
  It only waits for a paused terminal after some megabytes. One that can't be started exits with
  127.
- `--help` lists `witness` and `detach`, which the program only uses to start copies of itself.

### The site

- `down` is never refused, even during maintenance. `status` shows only a collector's latest cause.
- `status` exits with 0 even when it warns. It takes nothing that's down to come back, and warns of
  an unsafe booking however far ahead that is.
- A name that isn't a collector in the map is an error, wherever it appears. So a collector can only
  be renamed or removed while it's available and has no booking. To retire a dead one, take it out
  of its substations, make its check `["true"]`, run `check`, and then remove it from the map and
  the schedule.
- Collector names have only ASCII letters, digits, `-`, `_` and `.`.
- A lost record of outages is an error until someone runs `init`, and the bookings are lost with it.
  If the rest of `state/` was lost too, stop all scripts first, and afterwards `check` each
  collector.
- The map and the schedule can't be links that lead out of the site's folder.
- Times in the schedule and in `--from` need a UTC offset. Times are printed in UTC, rounded down to
  the second. A cut, a script's due time or a booking from an older version can have a fraction that
  isn't shown.
