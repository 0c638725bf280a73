#!/bin/sh
# Tries the built program, $PROGRAM, with real processes, signals and locks.
set -eu
. "$(dirname "$0")/helpers.sh"

# Soweto needs one of a and b. A collector is healthy unless the site has a file NAME.broken.
mkdir site
cat > site/coverage.json <<'END'
{
  "collectors": {"a": {"check": ["./probe"]}, "b": {"check": ["./probe"]}},
  "substations": {"Soweto": {"required": 1, "collectors": ["a", "b"]}}
}
END
echo '{}' > site/power-cuts.json
printf '#!/bin/sh\n! test -e "$SAFE_OFFLINE_COLLECTOR.broken"\n' > site/probe
chmod +x site/probe
expect_exit 0 init

echo "A script gets its arguments, its input and the collector's name."
echo input | expect_exit 0 run a --for 1h -- sh -c 'echo "$SAFE_OFFLINE_COLLECTOR $0 $(cat)"' '-x y'
[ "$(cat out)" = "a -x y input" ] || die "the script printed: $(cat out)"

echo "A script that can't be run costs no outage."
expect_exit 2 run a --for 1h -- ./missing
expect_exit 0 ask b --for 1h

echo "A collector that its script broke stays down."
expect_exit 4 run a --for 1h -- touch site/a.broken
expect_exit 3 run b --for 1h -- true
expect_text err "Soweto dark"
rm site/a.broken
expect_exit 0 check a

echo "A script that's killed takes its helpers with it, and its collector stays down."
expect_exit 1 run a --for 1h -- sh -c 'setsid sleep 60 & echo $! > helper; kill -9 $$'
expect_text err "killed by signal 9"
is_gone "$(cat helper)" || die "the helper is still running"
expect_exit 3 ask b --for 1h
expect_exit 0 check a

echo "A daemon that a script restarts keeps running, and doesn't keep the collector's lock."
expect_exit 0 run a --for 1h -- sh -c 'sleep 60 > /dev/null 2>&1 & echo $! > daemon'
expect_exit 0 run a --for 1h -- true
is_running "$(cat daemon)" || die "the daemon was killed"
kill "$(cat daemon)"

echo "An interrupted script may clean up."
"$PROGRAM" site run a --for 1h -- \
  sh -c 'trap "sleep 1; touch cleaned; exit 0" TERM; touch started; sleep 60 & wait' 2> log &
wrapper=$!
eventually test -e started
kill -TERM $wrapper
code=0
wait $wrapper || code=$?
[ $code = 1 ] && [ -e cleaned ] || die "the wrapper ended with $code: $(cat log)"
expect_exit 3 ask b --for 1h
expect_exit 0 check a

echo "After the wrapper is killed, no check counts until the script's processes have gone."
# This helper ignores SIGTERM, leaves its process group, and has closed its copy of the lock.
cat > stubborn <<'END'
#!/bin/sh
exec 3<&-
setsid sh -c 'trap "" TERM; echo $$ > stubborn.new; mv stubborn.new stubborn.pid; exec sleep 60' &
wait
END
chmod +x stubborn
"$PROGRAM" site run a --for 1h -- ./stubborn 2> log &
wrapper=$!
eventually test -e stubborn.pid
kill -KILL $wrapper
wait $wrapper || true
expect_exit 3 check a
expect_exit 3 ask b --for 1h
eventually "$PROGRAM" site check a
is_gone "$(cat stubborn.pid)" || die "a check passed while the script's helper was running"
expect_exit 0 ask b --for 1h
