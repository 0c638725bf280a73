# Safe to Take Offline

`safe-offline` wraps maintenance scripts that stop a substation data collector. Under a file lock,
it compares the coverage map with the recorded outages and the scheduled power cuts. Then it either
names the substations that would be short, or records the outage and runs the script. The collector
counts as down until its health check passes, whatever happens to the script or the wrapper.

Build it for Linux with `stet release -o out/safe-offline`, and put `out` on your PATH.

## Try it

```sh
safe-offline example init
safe-offline example run jhb-1 --for 30m -- echo patching  # granted, then checked and restored
safe-offline example run jhb-1 --for 30m -- false          # fails, so jhb-1 stays down
safe-offline example run jhb-2 --for 30m -- echo patching  # refused: Orlando would be dark
safe-offline example status
safe-offline example check jhb-1                           # jhb-1 is available again
```

| `safe-offline SITE …` | What it does |
|-|-|
| `run COLLECTOR --for 45m -- SCRIPT…` | Asks for an outage, runs the script, and if that succeeds, runs the check. `--for` should allow for both |
| `ask COLLECTOR --for 45m` | Gives the same answer, but reserves nothing |
| `book COLLECTOR --for 2h --reason TEXT [--from TIME] [--within 12h]` | Books the earliest acceptable slot, and prints its number, start and end. See below |
| `run COLLECTOR --for 45m --booking NUMBER -- SCRIPT…` | Waits for that slot, and runs in it |
| `run COLLECTOR --for 45m --booking NUMBER --early -- SCRIPT…` | The same, but starts before the slot if it can |
| `cancel NUMBER` | Ends a booking |
| `check COLLECTOR` | Runs the check. A pass makes the collector available, and a failure records it as down |
| `down COLLECTOR --reason TEXT` | Records a fault, so that requests take it into account |
| `release COLLECTOR PID…` | After a failure or a kill, says that these processes are daemons, and not a script's unfinished work. See below |
| `status [--ahead 24h]` | Lists the outages and the bookings. Warns of substations that are short, or will be if nothing comes back, and of bookings that are no longer safe, however far ahead |
| `init` | Starts the record of outages for a new site. If a site has lost its record, every collector starts as down |

`--help` also lists `witness` and `detach`, which the program only uses to start copies of itself.

| Exit code | Meaning |
|-|-|
| 0 | Done |
| 1 | The script failed, was interrupted or was too late to start. The collector stays down |
| 2 | A mistake in the command, a number that isn't a current booking, or a file that can't be read or saved. If the request was already granted, see `status` |
| 3 | Refused, for lack of coverage or of time, or because the collector is booked or being worked on. Nothing was run or booked |
| 4 | The check didn't pass. The collector counts as down |

## A site

A site is a folder like [example](example), on the machine where all the scripts run.

- `coverage.json` gives each substation's collectors and how many it requires, and each collector's
  check. A check runs in the site's folder, and passes by exiting with 0 within `check_seconds`
  (60 by default). It's tried once, so it should wait for a collector that is slow to start. It
  has no input and never sees a terminal, so it can't prompt or page. Its output is passed on.
- `power-cuts.json` lists each collector's scheduled cuts. Write `{}` if there are none.
- `state/` belongs to the program. If teams run as different users, let their group write to it and
  to its new files, as with `setfacl -Rm g:ops:rwX,d:g:ops:rwX state`.

Each of those users runs the checks, so let only trusted people edit the map. To change the map or
the schedule between decisions, use `flock SITE/state mv new.json SITE/coverage.json`.

## Booking a slot

```sh
safe-offline example book jhb-1 --for 2h --reason kernel --within 12h  # prints 1 START END
safe-offline example run jhb-1 --for 90m --booking 1 -- echo patching  # waits for START
```

`book` takes the earliest acceptable slot that starts between `--from` and `--within` after it,
inclusive. A slot starts and ends on a whole second, so `--from` and `--for` are rounded up.
`--from` needs a UTC offset and can't be past. By default it's now, rounded down, and `--within` is
0s. If there's no such slot, it says why the one at `--from` won't do. A booking lasts until it's
used, cancelled or past its end.

A slot includes its start and not its end, and only what remains of it counts. It's *safe* if each
of its collector's substations keeps its required number throughout, counting as down:

- its own collector, and any collector during a scheduled cut;
- every recorded outage, except that of a script which is still running, isn't overdue, and is due
  by the slot's start;
- the collector of each overlapping booking, from that booking's start to the end of this slot.

It's *acceptable* if it's safe, if each overlapping booking would be safe beside it at the
substations that they share, and if it overlaps neither a booking of its own collector nor the time
granted to a script still running there. `ask` and an unbooked `run` need an acceptable slot too.

A booked run's `--for` has to be shorter than the slot. Once the slot starts, it's judged on the
outages and cuts of that moment, ignoring all bookings. If it's refused, it keeps trying until
`--for` no longer fits, so leave time to spare. If it's killed while it waits, the booking stays.

So a booking keeps other teams out of the way, but not a fault, an overrun, or a change to the map
or the cuts. `status` warns if one of those has made it unsafe.

### Starting early

```sh
safe-offline example book jhb-1 --for 2h --reason kernel --from 2099-03-01T17:00:00+02:00  # 2 …
safe-offline example run jhb-1 --for 90m --booking 2 --early -- echo patching  # starts now
```

With `--early`, a booked run starts as soon as its collector can be taken offline for `--for`. That's
judged as for an unbooked run, so it can't take another booking's time. But its own booking is never
in its way, and its time may reach into the slot. If it can't start now, it keeps trying, and starts
within five seconds of becoming able to. So runs that patch one collector after another each start
when the one before has finished.

An early start says `early` when it's granted, and uses the booking up, which frees the slot. Until
then the booking stays as it was, even if the run is killed. Once the slot has begun, it's an
ordinary booked run. What ends one of those with 2, such as a cancel, ends this one too. `--early`
needs `--booking`.

## Writing a script

Scripts and checks find the collector's name in `$SAFE_OFFLINE_COLLECTOR`. A script keeps the
wrapper's standard streams and working folder, but has no controlling terminal, so sudo and ssh
can't ask for a password.

A script starts within five seconds of its grant and before it's due to end, or never. If the
wrapper is held up for longer, as by Ctrl-S or a full pipe, it says so and exits with 1, and the
collector stays down until it's checked.

A script has to wait for its own work, including a reboot that it sets off. Whatever it leaves
running when it exits is left alone, so it may restart the collector. If the wrapper is interrupted
or killed, the script and all that it started get SIGTERM, and SIGKILL ten seconds later. That's
done by a *tracker*, the process `stet-exec` between the wrapper and the script.

If the script exits with an error, or the tracker is killed, what the script started runs on, and
`check` and `run` are refused until it has ended. Those processes are known by two things that they
inherit: a lock on descriptor 3, and a *mark*, which is a limit on file size (`ulimit -f`) too large
to matter. One that has lost both, as it may under sudo, is missed. So is work that's handed to
another program, such as systemd or sshd. To take two collectors offline at once, a script can run
the wrapper again. What that starts is known as part of both scripts, if they're of the same site.

A collector that's restored inside another script, of any site, counts as available at once. But if
that script is stopped, the collector is stopped with it, and counts as down until it passes a new
check. To notice that, the inner wrapper leaves a process, `safe-offline SITE witness`, which is
stopped along with the rest, or else ends when the outer script does.

After a failure, a collector that the script restarted looks like unfinished work too, as it does if
the wrapper is killed just as its script exits. The refusal lists the processes. Once you're sure
that they're only daemons, name them all in `release`, and run `check`. They keep running. Run
`release` as root if they belong to several users, since nobody else can see which of another user's
have the lock. It's refused with 3 while a tracker could still stop them, which is for up to ten
seconds after the wrapper is killed, and for as long as a script that this one ran inside is
running.

## Limits

- Only the cuts during `--for` count against a request. A script that overruns isn't stopped, so
  one that overruns or dies can leave its collector down into a later cut. `status` warns of that.
- A script that exits with 0 is trusted to have finished. If it leaves a job in the background that
  stops the collector after the check, that outage is unknown, and a substation can go dark.
- Scripts may use sudo, ssh or systemd, or wrap a script of another site. After a failure or a kill
  that work may not be found, and a check can pass while it runs.
- The scripts around a process are found through /proc. One may be missed with `hidepid`, from
  another container, or by a user other than root if the script has changed its `ulimit -f`.
  Stopping it can then kill a collector that counts as available. And below the tracker of some
  other Stet program, only root can `release`.
- A collector and its witness are signalled together. Unless it's the wrapper that was killed, the
  collector counts as available for the moment that the witness takes to die.
- A site whose whole `state/` is empty or gone looks new, so `init` counts every collector as
  available.
- A collector counts again when its scheduled cut ends, with no check. If it didn't come back,
  that's unknown until someone runs `check` or `down`.
- A script for a collector that's already down is judged like any other, since that collector may
  in fact be the last one working. If its substation is short, repair it by hand and run `check`.
- `release` takes a person's word that a process is a daemon, and not a helper that's about to stop
  the collector. A script that restarts its collector and then exits with an error needs one too.
- If a booked collector leaves the map, that's an error for `ask`, `book`, `status` and an unbooked
  `run`, until the booking is cancelled or has ended. Booked runs of other collectors go ahead,
  though not early.
- If `down` reports a fault while a script is running, its collector no longer counts as back when
  the script is due. The script's time still can't be booked.

## What's proved and what's tested

The proofs are about what's recorded and scheduled. Any other collector is taken to be working.
[REVIEWS.md](REVIEWS.md) lists the bugs that are known.

Proved about a grant, for every map, schedule and record of outages:

- An outage is only granted if each substation that the collector covers keeps its required number
  at every moment asked for, given the recorded outages and the cuts. No other substation loses
  anything.
- The map, the cuts and the outages come from their files, and the time from the clock. The site
  stays locked from reading them until the grant is saved.
- Nothing is granted if one of those files can't be read, or if a substation, a cut or an outage
  names an unknown collector. What happens if a booking names one is only tested.
- A grant saves all the earlier outages along with its own, and is judged with all of them down.
- A script only starts after its outage has been granted and saved. The script, the site, the
  collector and the length of time that's judged are those on the command line. That the record says
  correctly when the script is due, which later bookings rely on, is only tested.
- A script is only started if the clock, read just before, is within five seconds of the grant and
  before the end of the time that was judged. Nothing is printed or saved in between. The time that
  the system then takes to start it isn't counted.
- An unbooked request is only refused if its slot isn't acceptable, or its collector was found to be
  busy. With no bookings, and no script running on its collector, a slot that starts now is
  acceptable unless a substation really would be short.

Proved about bookings:

- Nothing is booked, and no unbooked run is granted, unless its slot is acceptable. The site stays
  locked from that decision to its save. Telling which scripts are still running is only tested.
- A booked slot starts and ends on a whole second. With `--for` and `--from` rounded, it has the
  length asked for, and starts in the time given. That it's the earliest, and is found if there is
  one, is only tested, against a model that tries every start.
- A booked run meets all that's said above of a grant, and uses a booking of its collector. Its time
  lies inside that booking, unless it starts before the slot with `--early`. Then its time is an
  acceptable slot, leaving out its own booking.
- A booking starts at most one script, early or not: the save that grants it removes it, and it
  never comes back. No number is used twice, which is only tested if the record has been lost.
- A booked run, early or not, doesn't save the record until the save that grants it. So its booking
  stays as it was while it waits, and if it gives up.
- No command drops or changes a booking, unless its command line cancels or uses it, or it's past
  its end.
- A safe slot stays safe as time passes, as acceptable slots are booked or granted, and as booked
  scripts start, early or not, if the map and cuts don't change, nothing fails and scripts keep to
  their time. Once it has begun, a run that fits in it has enough coverage. This is proved of the
  rule. That the commands together keep that promise is tested, with generated teams acting at the
  same time.
- A booked run only gives up with 3 once it no longer fits. That it starts on time, or early if it
  asks to and can, and holds up nobody while it waits, is only tested.

Proved about a check:

- No command drops an outage unless it has just run the check that this site's map gives for that
  collector, with those arguments and that time limit, and the check exited with 0. In a terminal
  it's run by a second copy of this program, which exits with 0 just if the program that it was
  given does. That the arguments reach that copy unchanged is only tested.
- A check doesn't clear a fault that was recorded after it began, unless the record is lost and
  started again with `init` during that check.
- A check that doesn't exit with 0 is recorded as an outage, and so is a `down`, unless the command
  stops with an error, or is itself interrupted or killed.
- `run` only runs the check after its script has exited with 0.
- No check or script starts unless the collector's locks were free, and the search for an earlier
  script's marks found nothing. A script's mark is recorded before it starts, and is only dropped
  after its exit with 0, or by `release`. The search itself is only tested, and so is the recording
  of a nested script's mark for the scripts around it.

Proved about the record of outages:

- Every command holds the site's lock, exclusively, from reading the record to saving it. The file
  that it writes has exactly the record that it worked out.
- `init` only writes a record if it found none under that lock.
- A collector whose witness is found to have been stopped is added to the outages that are read, and
  that finding is only cleared once its outage has been saved. Starting and finding witnesses is
  only tested.
- `ask` and `status` save nothing and run nothing. They may create the empty folders that are locks.

The proofs are each about one process, and stop at the calls that lock, read, save and run. So these
are only tested:

- That the locks keep processes apart. "Two requests that are safe only separately are never both
  granted" is proved for one request after another. For simultaneous ones it's tested, also where
  they clash only during a later cut, by pausing a request at each of its file operations and by
  racing twenty real processes.
- That two teams can't book clashing slots, or use one booking, at the same time. That's tested in
  the same two ways.
- That outages and bookings survive kills, power failures and disk errors, on a simulated machine.
- That a script's processes are stopped, or else hold off checks, when it fails or when the wrapper,
  the tracker or both are killed. This has the limits given under "Writing a script".
- That a collector which was restored inside a script counts as down once that script is stopped.
- `release`, which takes a person's word that a process is a daemon, and that it's refused while
  the process could still be stopped.
- That a check has the same result and output in a terminal as outside one.
- That every collector starts as down after a lost record.
- The names of the files, the reading of the command line, and all that's printed, including
  refusals, the slot that `book` prints, and `status`.
- That `ask` refuses whatever `run` would, and never makes a collector look busy to another request.
- That a valid request gets through without an error. Generated series of commands are compared
  with a plain model.
- Speed: a decision takes about 0.1 s with 1,000 collectors, 5,000 substations and 270,000 cuts, and
  so does a search of thirty days. There, on four cores, a hundred runs can wait for any reason
  while `down` and `check` take under two seconds. If they all become able to start at once, the
  last one does so after about four. `slow/waiting.sh` tests that, and the other tests try one kind
  of wait.

One thing is slower, and can make a run miss its five seconds, or a slot with little time to spare.
If one substation has all 1,000 collectors, a decision takes seconds for a slot of a week or with
1,000 bookings, and a minute for a slot of thirty days. Other commands wait for it. A run that has
had to wait, or starts early, takes two decisions, and a try that's under way as the slot begins
delays it.

Sharing a site between several users hasn't been tested, and nor has a script that uses sudo.
