#!/bin/sh
# Kills the wrapper, its tracker (the process between it and the script) or a part of the script,
# with SIGKILL.
set -eu
. "$(dirname "$0")/helpers.sh"

# Runs a shell line as a's script, and waits for it to start ./helper.
start() {
  rm -f helper.pid finish stopped
  "$PROGRAM" site run a --for 1h -- sh -c "$1" 2> log &
  wrapper=$!
  eventually test -s helper.pid
  helper=$(cat helper.pid)
  tracker=$(pgrep -P $wrapper)
}

# The helper goes on to stop the collector. No check may pass before it has.
expect_checks_to_wait() {
  wait $wrapper || true
  eventually is_gone "$tracker"
  expect_exit 3 check a
  grep -q "still running (.*$helper" err || die "the helper isn't named: $(cat err)"
  expect_exit 3 run a --for 1h -- true
  expect_exit 3 ask b --for 1h
  touch finish
  eventually "$PROGRAM" site check a
  [ -e stopped ] || die "a check passed while the helper was running"
  expect_exit 0 ask b --for 1h
}

mkdir site
cat > site/coverage.json <<'END'
{
  "collectors": {
    "a": {"check": ["true"]}, "b": {"check": ["true"]}, "c": {"check": ["true"]}, "d": {"check": ["true"]}
  },
  "substations": {"Soweto": {"required": 1, "collectors": ["a", "b"]}}
}
END
echo '{}' > site/power-cuts.json
expect_exit 0 init

cat > helper <<'END'
#!/bin/sh
echo $$ > helper.pid
for _ in $(seq 1200); do [ -e finish ] || sleep 0.05; done
touch stopped
END
chmod +x helper

echo "A helper that has closed its copy of the lock outlives the wrapper and the tracker."
start 'exec 3>/dev/null; ./helper; true'
kill -KILL "$tracker" $wrapper
expect_checks_to_wait

echo "One that has also left its session and its variables outlives the tracker alone."
start 'exec 3<&-; setsid env -i PATH="$PATH" ./helper; true'
kill -KILL "$tracker"
expect_checks_to_wait

echo "One whose parent is killed outlives a script that then exits with an error."
start 'sh -c "./helper; true"; exit $?'
kill -KILL $(ps -o ppid= -p "$helper")
expect_checks_to_wait

echo "One that has changed its mark still holds the lock."
start 'ulimit -f 1000; ./helper; true'
kill -KILL "$tracker"
wait $wrapper || true
expect_exit 3 release a 1
expect_exit 3 check a
touch finish
eventually "$PROGRAM" site check a
[ -e stopped ] || die "a check passed while the helper was running"

echo "Releasing a daemon doesn't release such a helper along with it."
start 'sleep 60 & echo $! > daemon.pid; (ulimit -f 1000; exec ./helper); true'
daemon=$(cat daemon.pid)
kill -KILL "$tracker"
wait $wrapper || true
expect_exit 3 release a "$daemon"
kill "$daemon"
expect_checks_to_wait

echo "A script takes a second collector offline through the wrapper, whose tracker is killed."
start '"$PROGRAM" site run c --for 1h -- sh -c "echo \$PPID > inner.pid; ./helper; true"'
kill -KILL "$(cat inner.pid)"
expect_checks_to_wait
expect_exit 0 check c

echo "However deep wrappers are nested, a helper holds off the checks of just those around it."
cat > nest <<'END'
#!/bin/sh
# Takes each of its arguments offline in turn, and then starts a helper that has only its mark.
echo $PPID >> trackers
[ $# = 0 ] || { next=$1; shift; "$PROGRAM" site run "$next" --for 1h -- ./nest "$@"; exit; }
exec 3<&-
./helper
true
END
chmod +x nest
for inner in "" c "c d" "d c"; do
  for killed in '$p' p; do  # The innermost tracker, or all of them.
    rm -f trackers
    start "exec ./nest $inner"
    victims=$(sed -n "$killed" trackers)
    kill -STOP $victims
    kill -KILL $victims
    wait $wrapper || true
    for name in b c d; do
      case $inner in *$name*) expect_exit 3 check $name ;; *) expect_exit 0 check $name ;; esac
    done
    expect_checks_to_wait
    for name in $inner; do eventually "$PROGRAM" site check $name; done
  done
done

echo "Helpers that each start the next and exit can't slip past the search."
cat > relay <<'END'
#!/bin/sh
if [ "$1" = 0 ]; then touch stopped; else ./relay $(($1 - 1)) & fi
END
chmod +x relay
start 'exec 3<&-; (./helper; rm stopped; ./relay 500); true'
kill -KILL "$tracker"
wait $wrapper || true
touch finish
until "$PROGRAM" site check a 2> err; do grep -q 'still running' err || die "$(cat err)"; done
[ -e stopped ] || die "a check passed while the helpers were running"

echo "The wrapper is killed after its script has restarted a daemon and exited."
rm -f finish daemon.pid
"$PROGRAM" site run a --for 1h -- \
  sh -c 'sleep 60 & echo $! > daemon.pid; until [ -e finish ]; do sleep 0.05; done' 2> log &
wrapper=$!
eventually test -s daemon.pid
daemon=$(cat daemon.pid)
tracker=$(pgrep -P $wrapper)
kill -STOP $wrapper
eventually grep -q '^State:.T' /proc/$wrapper/status
touch finish
eventually is_gone "$tracker"
kill -KILL $wrapper
wait $wrapper || true
expect_exit 3 check a
expect_text err "still running ($daemon)"
expect_exit 0 release a "$daemon"
expect_exit 3 ask b --for 1h
expect_exit 0 check a
expect_exit 0 run a --for 1h -- true
is_running "$daemon" || die "the daemon was killed"
kill "$daemon"

echo "A script is marked under a real limit on file size too."
(
  ulimit -f 1000000
  start 'exec 3<&-; ./helper; true'
  kill -KILL "$tracker"
  expect_checks_to_wait
)
