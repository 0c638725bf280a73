# Notes

## Open questions about the spec

- **Which power cuts count against a request?** With load shedding there is always another cut
  ahead, so counting them all would refuse everything. A request says how long it needs (`--for`),
  and the cuts in that time count. A script that overruns or dies can therefore leave its collector
  down into a later cut. Nothing can take that grant back, so `status` warns of it.
- **Should a script that exits with 0 be trusted to have finished?** It is, so that it can restart
  its collector. If it leaves a job in the background that stops the collector after the check, that
  outage is unknown, and a substation can go dark. The alternative is to hold off the check as after
  a failure, and ask for a `release` whenever a script starts a daemon.
- **May scripts use sudo, ssh or systemd, or wrap a script of another site?** They may, but after a
  failure or a kill that work may not be found, and a check can pass while it runs. The alternative
  is a control group for each script, which would need rights to make one, and would only help with
  sudo and other sites.
- **Should `init` trust a site whose whole `state/` is empty or gone?** It does, since it looks just
  like a new one, so every collector counts as available. The alternative is to start every site
  with all its collectors down until they're checked.
- **Should a script that overruns be stopped?** It isn't. Stopping a patch halfway wouldn't bring
  the collector back.
- **Does a collector need a health check after a power cut?** It doesn't: it counts again when the
  scheduled cut ends. Running `check` then records it as down if it didn't come back.
- **May a script run on a collector that is already down?** Only under the same rule as any other
  request, since a collector that counts as down may in fact be the last one working. If its
  substation is short, repair it by hand and run `check`.
- **Who decides that a process is a daemon, if its script wasn't seen to succeed?** A person does,
  with `release`, and rule 5 then rests on their word. The program can't tell a restarted collector
  from a helper that's about to stop one. Without `release`, the only way out would be to stop a
  collector that is working. So a script that restarts its collector itself and then exits with an
  error needs a `release` too.

## Rules that must always hold

1. No granted outage takes a substation below its required number of collectors at any moment of
   the time asked for, given the recorded outages and the scheduled power cuts.
2. Two requests that are safe only separately are never both granted.
3. A collector whose script died stays down until it passes its check. Time passing, a kill or a
   reboot never brings it back.
4. A script never starts before its outage is safely on disk.
5. A check only counts if it began after the script had ended and after the latest report of a
   fault. Unless the script succeeded, all that it started has to have ended too, or been released.
6. If the map, the schedule or the record of outages is missing or can't be understood, nothing is
   granted.
7. A refusal for lack of coverage names a substation that really would be short.

## Other rules that a user would notice

- A cut includes its start and not its end, and so does the time that a request asks for.
- A substation that is short only blocks requests for its own collectors.
- A script that fails or is interrupted isn't followed by a check, since it may have set off a reboot
  that is still to come. Someone has to run `check`.
- A script that is missing or isn't executable is rejected before any outage is recorded.
- A script doesn't get the caller's descriptors above 2, so `<(…)` can't be one of its arguments.
- A check whose command is interrupted or killed leaves the collector up or down, as it was.
- A collector has one script or check at a time. A second is refused, and doesn't wait.
- `release` is refused while a wrapper or a check is running, and if it leaves out a process that
  has the script's mark or its lock.
- If there's a real limit on file size, a script's mark lowers it by up to 0.1%.
- A script's mark is only looked for in this /proc. With `hidepid`, or from another container, only
  the lock shows that another user's script has left something running.
- `down` is never refused, even during maintenance. `status` shows only a collector's latest cause.
- A name that isn't a collector in the map is an error, wherever it appears. So a collector can only
  be renamed or removed while it's available. To retire a dead one, take it out of its substations,
  make its check `["true"]`, run `check`, and then remove it from the map and the schedule.
- Collector names have only ASCII letters, digits, `-`, `_` and `.`.
- A lost record of outages is an error until someone runs `init`, which never replaces one. If the
  rest of `state/` was lost too, stop all scripts first, and afterwards `check` each collector.
- The map and the schedule can't be links that lead out of the site's folder.
- Times in the schedule need a UTC offset. Times are printed in UTC.
- `status` exits with 0 even when it warns.
