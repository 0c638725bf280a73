# Notes

## Open questions about the spec

None.

## Rules that must always hold

1. No granted outage, booked or not, takes a substation below its required number of collectors at
   any moment of the time asked for, given the recorded outages and the scheduled power cuts.
2. Two requests that are safe only separately are never both granted.
3. A collector whose script died stays down until it passes its check. Time passing, a kill or a
   reboot never brings it back.
4. A script starts after its outage is safely on disk, within five seconds of its grant and before
   it's due to end, or not at all.
5. A check only counts if it began after the script had ended and after the latest report of a
   fault. Unless the script succeeded, all that it started has to have ended too, or been released.
6. If the map, the schedule or the record of outages is missing or can't be understood, nothing is
   granted.
7. A refusal for lack of coverage names a substation that really would be short. Unless the run is
   booked, that counts the bookings as down too.
8. Nothing is booked, and no unbooked or early run is granted, unless its slot is acceptable. An
   early run's slot is the time that it asks for, and is judged beside every booking but its own. So
   while another booking's collector has left the map, it keeps waiting, until its slot at the
   latest.
9. If the map and cuts don't change, nothing fails and every script keeps to its time, a booked run
   is never refused for lack of coverage, whatever other teams ask for, even simultaneously.
10. A booking starts at most one script, early or not, and its number is never reused.
11. A booking stays as it was until it's used, cancelled or past its end, through kills, reboots and
    any request to start early. So asking to start early never costs a team its own slot.
12. Bookings never hold up `check`, `down` or `release`, and a run that's waiting holds up nobody.
13. Every new slot starts and ends on a whole second, and the times that `book` prints are exactly
    the slot's.
14. Stopping a script never kills a collector that counts as available because a run inside it
    restored it, or because it was released and checked.
15. A check has the same result in a terminal as outside one, and its output reaches the same
    streams.

## Other rules that a user would notice

- A cut includes its start and not its end, and so does the time that a request asks for.
- A substation that is short only blocks requests for its own collectors.
- A script that fails or is interrupted isn't followed by a check, since it may have set off a reboot
  that is still to come. Someone has to run `check`.
- A script that was too late to start has still used up its booking.
- A script that is missing or isn't executable is rejected before any outage is recorded.
- A script doesn't get the caller's descriptors above 2, so `<(…)` can't be one of its arguments.
- In a terminal, a check's output and errors may be interleaved differently from how it wrote them.
  It only waits for a paused terminal after some megabytes. One that can't be started exits with
  127.
- A check whose command is interrupted or killed leaves the collector up or down, as it was.
- When a script is stopped, each collector that was run inside it, or checked there while down,
  counts as down, even if none of its processes was killed. `status` dates that from the inner
  command.
- Such a collector can't be checked or run until the scripts that were around it have ended, except
  from inside them. That's refused with 3. A check that was under way exits with 4.
- A collector has one script or check at a time. A second is refused, and only a booked run waits.
- `release` is refused while a wrapper or a check is running, and if it leaves out a process that
  has the script's mark or its lock. It's also refused while the script is being stopped, and until
  any script that it ran inside has ended.
- If there's a real limit on file size, a script's mark lowers it by up to 0.1%.
- A script's mark is only looked for in this /proc. With `hidepid`, or from another container, only
  the lock shows that another user's script has left something running.
- `down` is never refused, even during maintenance. `status` shows only a collector's latest cause.
- A name that isn't a collector in the map is an error, wherever it appears. So a collector can only
  be renamed or removed while it's available and has no booking. To retire a dead one, take it out
  of its substations, make its check `["true"]`, run `check`, and then remove it from the map and
  the schedule.
- Collector names have only ASCII letters, digits, `-`, `_` and `.`.
- A lost record of outages is an error until someone runs `init`, which never replaces one. If the
  rest of `state/` was lost too, stop all scripts first, and afterwards `check` each collector.
- The map and the schedule can't be links that lead out of the site's folder.
- Times in the schedule need a UTC offset. Times are printed in UTC, rounded down to the second. A
  cut, a script's due time or a booking from an older version can have a fraction that isn't shown.
- A `--from` is past, or not, before it's rounded up. A slot ends in the year 20237 at the latest.
- For bookings, a script is still running for as long as its wrapper is, which includes its check.
- `book` doesn't mind a check that's under way, or processes that a script has left.
- A waiting run tries again every two seconds. A file that can't be read, or a script that has gone
  missing, ends it with 2, and the booking stays. With `--early`, that can happen before the slot.
- A run with `--early` doesn't say why it can't start yet. Waiting runs aren't served in any order.
- A run is only called `early` if it's granted before its slot begins.
- A waiting run that's still refused when its slot ends exits with 3, and not with 2.
- Bookings are lost with the record of outages. After `init`, their numbers go on from the last one.
- `status` exits with 0 even when it warns.
