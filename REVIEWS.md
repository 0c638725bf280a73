# Reviews

## 2027-01-07, of d23a1bd

Tried on the built program: odd and huge durations and times, malformed and empty schedules, odd
arguments and reasons, linked sites, file size limits, `nohup`, signals to the wrapper and the
script, nested wrappers, the search for marks during a storm of forks, twenty early runs racing for
two bookings, files changed or lost during a job, and large sites with 1,000 bookings and up to 400
waiting runs. No grant went against the recorded outages or the cuts, and no booking was lost or
used twice. Not tried: several users, sudo and real reboots.

### Bugs, worst first

Bugs 1 and 3 use a site with no cuts, where Orlando requires 1 of `a`, `b` and `c`. Each collector's
check is `./probe`, and the commands are run in the site's folder.

```sh
# restart
setsid sleep 600 </dev/null >/dev/null 2>&1 &
echo $! > $SAFE_OFFLINE_COLLECTOR.pid
# probe
grep -qs '^State:[^Z]*$' /proc/$(cat $SAFE_OFFLINE_COLLECTOR.pid)/status
```

**1. Interrupting a script kills a collector that a nested run has restored, and it still counts as
available.**

```sh
safe-offline . run a --for 1h -- sh -c 'safe-offline . run b --for 10m -- ./restart; sleep 20' &
sleep 1; kill $!; wait    # b had passed its check, and its process was running
safe-offline . status
safe-offline . run c --for 1h -- ./restart
```

- Right: `b` keeps running, or else counts as down and `c` is refused. README.md lets a script
  restart its collector and run the wrapper again, and no grant may leave a substation dark.
- Seen: the wrapper stopped `b`'s process, and said nothing of it. `status` listed only `a`, with no
  warning. `c` was granted, which left Orlando with no collector. The same happened with SIGHUP or
  SIGKILL to the outer wrapper, and when the outer script was itself killed.

**2. A few hundred runs that are waiting to start early hold up everyone, and can cost another team
its slot.** Take the first site in test/large.py, on four cores. Give each collector a booking 100
hours ahead, and raise `required` to 4 around `c0` to `c399`, so that they can't be spared. Start
`run cN --for 1h --booking … --early -- true` for those 400, and then work on unrelated collectors.

- Right: a waiting run holds up nobody (rule 13), and a run starts within five seconds of becoming
  able to. With the same 400 waiting without `--early`, each command below took 0.1 s or less, and
  the booked run started on time.
- Seen, in two tries: an early run of `c700`, which was free at once, started after 11 s both times.
  `check c900` took 3 and 5 s. An ordinary run of `c600` for 60 s, already waiting for its slot of
  65 s, missed the slot once, and exited with 3. With 100 waiting there was no delay.

**3. A daemon that has just been released is killed after its check has passed.**

```sh
safe-offline . run a --for 1h -- \
  sh -c 'setsid sh -c "trap \"\" TERM; echo \$\$ > a.pid; exec sleep 30" & sleep 20' &
sleep 1; kill -9 $!
safe-offline . check a           # refused, and lists two processes
safe-offline . release a PID PID # both, within ten seconds of the kill
safe-offline . check a           # passes
```

- Right: README.md says that released processes keep running. If they can't, the release or the
  check should be refused.
- Seen: both succeeded. Ten seconds later the collector was dead, and `status` said "No collector is
  recorded as down." One of the two processes is the tracker, which the refusal doesn't point out.

**4. If the record is lost during a check, that check can clear a fault reported after it began.** On
a new site with `a`, `b` and `c`, make `a`'s check `["sleep", "2"]`, and run `down a --reason old`
four times. Start `check a`. While it runs, delete `state/outages.json`, and run `init` and then
`down a --reason fire`.

- Right: `a` stays down, and the check exits with 4 (rule 5).
- Seen: "a passed its check, and counts as available", exit 0, and the fire was gone from `status`.
  It takes a coincidence, so it should be rare.

### Gaps, for the owner to decide

Each was seen. These two aren't in README.md or NOTES.md:

- **Should a check be allowed to start its collector?** What a check leaves running is killed. So one
  that starts the collector if need be, and then probes it, passes, and leaves a dead collector that
  counts as available.
- **Should `--early` wait out its own collector's power cut?** A run that was booked for after the
  cut started during it, and used up the booking. `book` also picks a slot in such a cut.

These follow from what they say:

- **Should an early run wait after another team's script has failed on its collector?** It started
  within two seconds, and its check cleared that failure, though a reboot may have been on its way.
- **Should an early run outlast a bad file before its slot?** A schedule that was empty for 2.5 s
  ended it with 2. The booking stayed, but nothing was left waiting to use it.
- **May one long slot keep the site locked for a minute?** Where one substation has all 1,000
  collectors, with 270,000 cuts, `book c0 --for 30d` held up a `down` for 59 s. See rule 13.
- **Should `status` warn of a booking whose own collector has an overdue script?** Such a slot was
  booked, had no warning of its own, and its run ended with 3.
- **Should `book` print a slot's fraction of a second?** A slot that starts now ends just after the
  time printed, so a neighbor's booking with that time as its `--from` was refused.

These are already under "Limits" in README.md, and can each leave a substation dark: a background job
that outlives a script's exit with 0, a failed script's helper that has lost its mark and its lock,
an overrun into a cut, and `init` after all of `state/` was lost.
