# Reviews

Of the bugs below, two are still open: bug 4 of the first review, and bug 2 of the second. The rest
have been fixed, and so has the gap about a slot's fraction of a second.

## 2027-01-07, of d23a1bd

Tried on the built program: odd and huge durations and times, malformed and empty schedules, odd
arguments and reasons, linked sites, file size limits, `nohup`, signals to the wrapper and the
script, nested wrappers, the search for marks during a storm of forks, twenty early runs racing for
two bookings, files changed or lost during a job, and large sites with 1,000 bookings and up to 400
waiting runs. No grant went against the recorded outages or the cuts, and no booking was lost or
used twice. Not tried: several users, sudo and real reboots.

### Bugs, worst first

Bugs 1 and 3 use a site with no cuts, where Orlando requires 1 of `a`, `b` and `c`. Each collector's
check is `./probe`, and the commands are run in the site's folder.

```sh
# restart
setsid sleep 600 </dev/null >/dev/null 2>&1 &
echo $! > $SAFE_OFFLINE_COLLECTOR.pid
# probe
grep -qs '^State:[^Z]*$' /proc/$(cat $SAFE_OFFLINE_COLLECTOR.pid)/status
```

**1. Interrupting a script kills a collector that a nested run has restored, and it still counts as
available.**

```sh
safe-offline . run a --for 1h -- sh -c 'safe-offline . run b --for 10m -- ./restart; sleep 20' &
sleep 1; kill $!; wait    # b had passed its check, and its process was running
safe-offline . status
safe-offline . run c --for 1h -- ./restart
```

- Right: `b` keeps running, or else counts as down and `c` is refused. README.md lets a script
  restart its collector and run the wrapper again, and no grant may leave a substation dark.
- Seen: the wrapper stopped `b`'s process, and said nothing of it. `status` listed only `a`, with no
  warning. `c` was granted, which left Orlando with no collector. The same happened with SIGHUP or
  SIGKILL to the outer wrapper, and when the outer script was itself killed.

**2. A few hundred runs that are waiting to start early hold up everyone, and can cost another team
its slot.** Take the first site in test/large.py, on four cores. Give each collector a booking 100
hours ahead, and raise `required` to 4 around `c0` to `c399`, so that they can't be spared. Start
`run cN --for 1h --booking … --early -- true` for those 400, and then work on unrelated collectors.

- Right: a waiting run holds up nobody (rule 13), and a run starts within five seconds of becoming
  able to. With the same 400 waiting without `--early`, each command below took 0.1 s or less, and
  the booked run started on time.
- Seen, in two tries: an early run of `c700`, which was free at once, started after 11 s both times.
  `check c900` took 3 and 5 s. An ordinary run of `c600` for 60 s, already waiting for its slot of
  65 s, missed the slot once, and exited with 3. With 100 waiting there was no delay.

**3. A daemon that has just been released is killed after its check has passed.**

```sh
safe-offline . run a --for 1h -- \
  sh -c 'setsid sh -c "trap \"\" TERM; echo \$\$ > a.pid; exec sleep 30" & sleep 20' &
sleep 1; kill -9 $!
safe-offline . check a           # refused, and lists two processes
safe-offline . release a PID PID # both, within ten seconds of the kill
safe-offline . check a           # passes
```

- Right: README.md says that released processes keep running. If they can't, the release or the
  check should be refused.
- Seen: both succeeded. Ten seconds later the collector was dead, and `status` said "No collector is
  recorded as down." One of the two processes is the tracker, which the refusal doesn't point out.

**4. If the record is lost during a check, that check can clear a fault reported after it began.** On
a new site with `a`, `b` and `c`, make `a`'s check `["sleep", "2"]`, and run `down a --reason old`
four times. Start `check a`. While it runs, delete `state/outages.json`, and run `init` and then
`down a --reason fire`.

- Right: `a` stays down, and the check exits with 4 (rule 5).
- Seen: "a passed its check, and counts as available", exit 0, and the fire was gone from `status`.
  It takes a coincidence, so it should be rare.

### Gaps, for the owner to decide

Each was seen. These two aren't in README.md or NOTES.md:

- **Should a check be allowed to start its collector?** What a check leaves running is killed. So one
  that starts the collector if need be, and then probes it, passes, and leaves a dead collector that
  counts as available.
- **Should `--early` wait out its own collector's power cut?** A run that was booked for after the
  cut started during it, and used up the booking. `book` also picks a slot in such a cut.

These follow from what they say:

- **Should an early run wait after another team's script has failed on its collector?** It started
  within two seconds, and its check cleared that failure, though a reboot may have been on its way.
- **Should an early run outlast a bad file before its slot?** A schedule that was empty for 2.5 s
  ended it with 2. The booking stayed, but nothing was left waiting to use it.
- **May one long slot keep the site locked for a minute?** Where one substation has all 1,000
  collectors, with 270,000 cuts, `book c0 --for 30d` held up a `down` for 59 s. See rule 13.
- **Should `status` warn of a booking whose own collector has an overdue script?** Such a slot was
  booked, had no warning of its own, and its run ended with 3.
- **Should `book` print a slot's fraction of a second?** A slot that starts now ends just after the
  time printed, so a neighbor's booking with that time as its `--from` was refused.

These are already under "Limits" in README.md, and can each leave a substation dark: a background job
that outlives a script's exit with 0, a failed script's helper that has lost its mark and its lock,
an overrun into a cut, and `init` after all of `state/` was lost.

## 2027-01-07, of 5214f7d

The code hasn't changed since the review above, so its bugs are still open. This one tried: repeated
keys and odd numbers in the JSON, odd names of sites and collectors, a record cut short at each
byte, a site or its `state/` replaced during a wait, what a script inherits, closed streams, one run
piped into another, checks that hang or call the wrapper, a real terminal with Ctrl-C, Ctrl-Z and
Ctrl-S, file modes under a default ACL, and runs that wait for a busy collector. On 450 random sites
with scripts running, `ask`, unbooked runs, `book` and the warnings of `status` all agreed with a
separate model. Not tried: several users, sudo, real reboots and changes to the clock.

### Bugs, worst first

Bugs 1, 2 and 4 use a site with collectors `a`, `b` and `c`, where Orlando requires 1 of `a` and
`b`. The commands are run in the site's folder.

**1. If the terminal is paused, a script starts after its time and its slot are over, and can leave
a substation dark.** Give `b` a cut of two hours that starts in 12 s. Then, in a terminal:

```sh
safe-offline . book a --for 7s --reason x --from TIME   # 4 s from now
safe-offline . run a --for 5s --booking 1 -- sh -c 'date > started'
# Press Ctrl-S while it waits, and Ctrl-Q 14 s later.
```

- Right: the script starts in the time that was granted, or not at all. A booking never gets a
  script started that rule 1 would refuse (rule 10). This isn't the overrun that README.md allows,
  since the script hadn't begun.
- Seen: the outage was recorded on time, but the script only started at Ctrl-Q. That was 6 s after
  it was due to end, 4 s after its slot, and 3 s into `b`'s cut, so Orlando had no collector. Before
  then `status` called the script overdue, and warned of Orlando. The run gave no warning.

**2. Removing an available collector from the map during its check can stop the whole site.** Make
`c`'s check `["sh", "-c", "sleep 3; false"]`, as for one that has been switched off for good. Let
`new.json` be the map without `c`.

```sh
safe-offline . book a --for 1h --reason x --from TIME   # 6 s from now
safe-offline . run a --for 10m --booking 1 -- echo ran &
safe-offline . check c &                                # as a routine check might
sleep 1; safe-offline . status                          # nothing is down, and c has no booking
flock state mv new.json coverage.json; wait
```

- Right: the other collectors aren't affected, and `a`'s script runs. NOTES.md lets a collector be
  removed while it's available and has no booking, and the map was changed as README.md says to.
- Seen: two seconds after the change, `c` was recorded as down. From then on `status`, `ask b` and
  `book b` exited with 2: "outages.json names c, which isn't a collector in the coverage map". So
  did the waiting run of `a`, which never ran its script. `check c` exited with 2 as well, so no
  command clears it while `c` is out of the map.

**3. A hundred ordinary booked runs that are waiting for busy collectors hold up everyone, and cost
other teams their slots.** Unlike bug 2 of the last review, this needs no `--early`. Take the first
site in test/large.py, on four cores. For each of `c0`, `c8`, … `c792`, as after a patch that
restarted its collector and then failed everywhere:

```sh
safe-offline . run cN --for 1m -- sh -c 'sleep 580 & exit 1'
safe-offline . book cN --for 2h --reason x
safe-offline . run cN --for 1h --booking NUMBER -- true &
```

Then repeat `down c950`, `check c960`, and a run of `c990` for 60 s in a slot of 65 s, side by side
with unbooked runs of `c970`. These share no substation with the hundred.

- Right: bookings never hold up `check` or `down`, and a waiting run holds up nobody (rule 13). When
  the same hundred waited for coverage instead, nothing took over 0.7 s, and no slot was missed.
- Seen, in six minutes: `down` took up to 9.5 s. `check` took 2.5 s as a rule, and up to 37 s. Four
  of the 19 booked runs of `c990` failed, though it was free, the slowest with 3 after 20 s. With
  the hundred waiting behind overdue scripts, `check` took up to 4 s in three tries. With forty
  waiting, no command was delayed by more than 1.6 s.

**4. In a terminal, a healthy collector is recorded as down if its check uses a pager.** Make `a`'s
check `["less", "-F", "f"]`, where `f` has one line. That stands in for a tool that pages its output
when it has a terminal, as `systemctl status` does. Run `check a` in a terminal.

- Right: it passes, as it does when the wrapper's output isn't a terminal. The check needs no input
  and exits with 0, which is all that README.md asks of one.
- Seen: "a counts as down, since its check needed a terminal", after a line of advice for the
  programmer to "use group: :inherit". Under `stty tostop`, the same happened to `["echo", "ok"]`
  after a script had succeeded.

### Gaps, for the owner to decide

Each was seen.

- **Should a script that can't be started cost a booking and an outage?** An executable one with no
  `#!` line, which a shell would run, was granted, and then exited with 1. Its booking was gone, and
  its untouched collector counted as down, so a neighbor was refused. A `#!` line that ends in CRLF,
  or names a missing program, leaves the collector down too.
- **Should a run without `--` be an error?** `run a --for 1m ./patch` is accepted. But
  `run a --for 1m ./patch -h db1` printed the wrapper's help, ran nothing, and exited with 0.
- **Should Ctrl-Z stop the script?** The shell said "Stopped", but the script ran on, and took as
  its own input most of the next line that was typed at the prompt.
- **How is a daemon with short-lived children to be released?** With one that starts a child each
  second, `release` of the listed processes two seconds later was refused, three times of three.
- **Should an error in the map or the schedule say whose entry it's in?** One bad cut stops all
  grants, and the message is `"*[0]": has to end after it starts`, with no collector or line.
- **Should an older copy of `outages.json` be noticed?** After one was put back, a collector whose
  script had failed counted as available, and a booking's number was used again (rules 3 and 11).
- **Should `init` say when it takes a site to be new?** If only `down` has been used, the record is
  all that `state/` has. So losing that one file and running `init` silently cleared the fault.
