# Safe to Take Offline

`safe-offline` lets independent teams patch substation data collectors without leaving a substation
dark. A team runs its maintenance script through this wrapper, which compares the coverage map with
the recorded outages and the scheduled power cuts. It either names the substations that would be
short, or records the outage and runs the script. The collector then counts as down until it passes
its health check, whatever happens to the script or the wrapper.

## Try it

Run these on Linux, from the top of a fresh checkout. In the [example](example) site, Orlando needs
one of the collectors `jhb-1` and `jhb-2`.

```sh
stet release -o out/safe-offline
export PATH="$PWD/out:$PATH"
safe-offline example init
safe-offline example run jhb-1 --for 30m -- echo patching  # It's granted, run and checked.
safe-offline example run jhb-1 --for 30m -- false          # It fails, so jhb-1 stays down.
safe-offline example run jhb-2 --for 30m -- echo patching  # It's refused: Orlando would be dark.
safe-offline example status                                # This shows that jhb-1 is down.
safe-offline example check jhb-1                           # Now jhb-1 is available again.
```

## Setting up a site

A site is a folder on the machine where all the scripts run. Copy the example's two JSON files into
it, edit them, and run `safe-offline SITE init`.

- `coverage.json` is the map. It gives each substation's collectors and how many it requires, and
  each collector's check. A check runs once, in the site's folder and with no input or terminal. It
  passes by exiting with 0 within `check_seconds` (60 by default), so it should wait for a collector
  that is slow to start.
- `power-cuts.json` lists each collector's scheduled cuts. Write `{}` if there are none.
- `init` makes `state/`, which belongs to the program. If teams run as different users, let their
  group write there, as with `setfacl -Rm g:ops:rwX,d:g:ops:rwX state`.

Every team runs the checks, so let only trusted people edit the map. To change either file between
decisions, use a command like `flock SITE/state mv new.json SITE/coverage.json`.

## Running a patch

| `safe-offline SITE …` | What it does |
|-|-|
| `run COLLECTOR --for 45m -- SCRIPT…` | Asks for an outage, runs the script, and if that succeeds, runs the check. `--for` should allow for both. |
| `ask COLLECTOR --for 45m` | Gives the same answer, but reserves nothing. |
| `check COLLECTOR` | Runs the check. A pass makes the collector available, and a failure records it as down. |
| `down COLLECTOR --reason TEXT` | Records a fault, so that requests take it into account. |
| `status [--ahead 24h]` | Lists the outages and bookings. It warns of substations that are or will be short, and of bookings that are no longer safe. |

| Exit code | Meaning |
|-|-|
| 0 | It's done. |
| 1 | The script failed, was interrupted or was too late to start. The collector stays down. |
| 2 | The command has a mistake, or a file can't be read or saved. If the request was already granted, see `status`. |
| 3 | It was refused for lack of coverage or time, or because the collector is booked or busy. Nothing was run or booked. |
| 4 | The check didn't pass. The collector counts as down. |

Scripts and checks find the collector's name in `$SAFE_OFFLINE_COLLECTOR`. A script keeps the
wrapper's standard streams and working folder, but has no terminal for sudo or ssh to ask for a
password in. It has to wait for its own work, including a reboot. What it leaves running when it
exits is left alone, so it may restart the collector. To take a second collector offline, it can run
the wrapper again.

If the wrapper is interrupted or killed, the script and all that it started get SIGTERM, and SIGKILL
ten seconds later. Any collector that was restored inside that script then counts as down too.

After a failure or a kill, run `check`. That's refused while the script's processes are running, and
the refusal lists them. If you're sure that they're only daemons, such as the restarted collector,
name them all in `release COLLECTOR PID…`, and check again. They keep running. Do that as root if
they belong to several users. A release is refused while they could still be stopped, which is for
up to ten seconds after the wrapper is killed, and for as long as a script around that one is
running.

## Booking a slot

A booking keeps other teams out of your way. It can't keep out a fault, an overrun, or a change to
the map or the cuts. These lines carry on from the example above.

```sh
safe-offline example book jhb-1 --for 2h --reason kernel --within 12h  # It prints 1 START END.
safe-offline example run jhb-1 --for 90m --booking 1 -- echo patching  # It waits for START.
safe-offline example book jhb-1 --for 2h --reason kernel --from 2099-03-01T17:00:00+02:00
safe-offline example run jhb-1 --for 90m --booking 2 --early -- echo patching  # It starts now.
```

`book` takes the earliest *acceptable* slot that starts between `--from` (now by default) and
`--within` after it (0s by default). That's one which leaves enough coverage, both for itself and
for the bookings that it overlaps. [NOTES.md](NOTES.md) has the exact rule. A booking lasts until
it's used, ended by `cancel NUMBER`, or past its end.

A booked run's `--for` has to be shorter than its slot. It's judged again when the slot starts, and
keeps trying until `--for` no longer fits, so leave time to spare. With `--early`, it starts as soon
as it can without taking another booking's time, and that frees its slot.

## Limits

### These can leave a substation dark

- Only the cuts during `--for` count against a request. A script that overruns or dies can leave its
  collector down into a later cut. `status` warns of that.
- A script that exits with 0 is trusted to have finished. If it leaves a job that stops the
  collector after the check, that outage is unknown.
- After a failure or a kill, a check can pass while work that wasn't found is still running. That
  includes work handed to systemd or sshd, or to a wrapper for another site. It also includes a
  process that has both closed descriptor 3 and changed its `ulimit -f`, as it may under sudo. With
  `hidepid`, or from another container, closing the descriptor can be enough.
- `release` takes your word that a process is a daemon, and isn't about to stop the collector.
- A waiting run, even an early one, starts on a collector where another team's script has just
  failed. Its check clears that failure, though a reboot may still be on its way.
- What a check leaves running is killed. So a check that starts its collector can pass, and leave it
  dead but counted as available.
- A collector counts again when its scheduled cut ends, with no check. If it didn't come back,
  that's unknown until someone runs `check` or `down`.
- Stopping a script can kill a collector that was restored inside it. Unless it's the wrapper that
  was killed, that takes a moment to be noticed. It may never be noticed with `hidepid`, from
  another container, or if the script changed its `ulimit -f` and the user isn't root.
- If `state/outages.json` is lost, `init` counts every collector as down. But if the rest of
  `state/` is empty or gone, as it is when only `down` has been used, `init` silently takes the site
  to be new, and counts them all as available.
- Putting back an older `outages.json` isn't noticed. Later outages are forgotten, and booking
  numbers are used again.
- There's a known bug if the record is lost and `init` is run during a check. That check can then
  clear a fault that was reported after it began.

### These can hold up work

- There's a known bug if a collector is removed from the map during a check that then fails. It's
  recorded as down, so `status` and every request exit with 2, including waiting runs. To recover,
  put it back in the map, and have it pass a check, by making that `["true"]` if need be.
- If a booked collector leaves the map, that's an error for `ask`, `book`, `status` and an unbooked
  `run`, until the booking is cancelled or has ended. Other booked runs go ahead, though not early.
- A waiting run should start within five seconds of becoming able to, but a hundred that are freed
  at once can miss that. On a large site with four cores, the last has taken 4.3 to 7.9 seconds, so
  `slow/waiting.sh` can fail.
- If one substation has 1,000 collectors, a decision takes seconds for a slot of a week or with
  1,000 bookings, and a minute for a slot of thirty days. Other commands wait for it, so a run can
  miss its five seconds, or its slot. One that has waited or starts early takes two decisions.
- A map or schedule that's unreadable even for a moment can end a waiting run with 2, with `--early`
  even before its slot. The booking stays, but nothing is left waiting to use it.
- An error in the map or the schedule may not say whose entry it's in.
- A script for a collector that's already down is judged like any other. If its substation is short,
  repair it by hand and run `check`.
- `book` and `--early` don't avoid the collector's own power cuts, so a script can start during one.
- `status` doesn't warn of a booking whose own collector has an overdue script, though that can cost
  the booked run its slot.
- A script that's executable but can't be started, as with a missing or wrong `#!` line, still uses
  up its booking and leaves its collector down.
- Without `--`, a script's options are taken for the wrapper's. So `run a --for 1m ./patch -h db1`
  prints the help, runs nothing and exits with 0.
- Ctrl-Z stops the wrapper but not the script, which can take what you type next as its input.
- A daemon that keeps starting short-lived children is hard to release, since the list of processes
  is soon out of date.
- If the wrapper is itself run by another Stet program, only root can use `release`.

## What's proved and what's only tested

The proofs are about what's recorded and scheduled, and take any other collector to be working.
These things are proved, for every map, schedule and record:

- An outage is only granted if each substation that the collector covers keeps its required number
  at every moment asked for. No other substation loses anything.
- A grant is judged by the site's files and the clock, and the site stays locked from reading them
  to saving the outage. Nothing is granted if a file can't be read, or if a substation, a cut or an
  outage names an unknown collector.
- A script only starts once the outage that its command line asks for has been saved. The clock,
  read just before, is within five seconds of the grant and before the script is due to end.
- Nothing is booked, and no unbooked or early run is granted, unless its slot is acceptable. Any
  other run lies inside its collector's booking.
- An unbooked request is only refused if its slot isn't acceptable or its collector was found to be
  busy. A booked run only gives up with 3 once it no longer fits.
- A new slot is in whole seconds, and has the length and the range of starts asked for, rounded.
- A booking starts at most one script. It stays as it was until it's used, cancelled or past its
  end, and its number isn't used again while the record lasts.
- The rule for slots keeps a safe slot safe as others are booked and run, if the map and cuts don't
  change, nothing fails and scripts keep to their time.
- No command drops an outage unless that collector's check in the map has just exited with 0. A
  check doesn't clear a fault that was recorded after it began, apart from the bug above.
- A failed check and a `down` are recorded, unless the command itself fails or is stopped.
- `run` only checks after its script has exited with 0. No check or script starts unless the
  collector's locks were free and the search for an earlier script's processes found none.
- A collector that's found to have been stopped along with a script counts as down, and that finding
  is only cleared once its outage has been saved.
- Every command holds the site's lock from reading the record to saving it, and writes exactly what
  it worked out. `init` only writes a record if it found none, and `ask` and `status` save nothing.

Each proof is about one process, and stops at the calls that lock, read, save and run. These things
are only tested:

- The locks keep processes apart, so simultaneous requests or bookings that clash never both
  succeed. The tests pause a command at each file operation, and race twenty real processes.
- Outages and bookings survive kills, power failures and disk errors, on a simulated machine. After
  a lost record, every collector starts as down, and no booking's number is used again.
- A script's processes are stopped or else found, including those of nested wrappers, and a
  collector that's stopped along with a script is noticed. `release` is only tested too.
- The record says when a script is due, and the program can tell which scripts are still running.
  A booking of a collector that has left the map is an error.
- `book` finds the earliest slot, if there is one. The commands together keep a booking's promise,
  and a waiting run starts on time and holds up nobody.
- A check has the same arguments, result and output in a terminal as outside one.
- The command line and the files' names are read correctly, and all that's printed is right.
- A valid request gets through, and `ask` answers as `run` would without getting in its way.
  Generated series of commands are compared with a plain model.
- With 1,000 collectors, 5,000 substations and 270,000 cuts, a decision or a search of thirty days
  takes about 0.1 s. While a hundred runs wait there, `down` and `check` take under two seconds.

Nobody has tested several users sharing a site, sudo, a real reboot or a change to the real clock.
