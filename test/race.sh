#!/bin/sh
# Twenty real processes ask at once for collectors of a substation that can spare only a few.
set -eu

mkdir site
names=$(seq -f '"c%g"' 22 | paste -sd,)
collectors=$(seq -f '"c%g": {"check": ["true"]}' 22 | paste -sd,)
cat > site/coverage.json <<END
{"collectors": {$collectors}, "substations": {"Soweto": {"required": 19, "collectors": [$names]}}}
END

# Takes how long each request asks for, and how many of them should be granted.
race() {
  rm -rf site/state ran log
  "$PROGRAM" site init

  # Each script fails, so its collector stays down for the rest of the round.
  for number in $(seq 20); do
    "$PROGRAM" site run "c$number" --for "$1" -- sh -c 'echo ran; exit 1' >> ran 2>> log &
  done
  wait

  granted=$(wc -l < ran)
  refused=$(grep -c 'refused: it would leave Soweto short' log)
  down=$("$PROGRAM" site status | grep -c 'is down since')
  [ "$granted $refused $down" = "$2 $((20 - $2)) $2" ] || { cat log; exit 1; }
}

echo '{}' > site/power-cuts.json
for _ in 1 2 3 4 5; do race 1h 3; done

# Soweto can still spare three now, but only one during a cut of the other two collectors.
from=$(date -u -d '2 hours' +%FT%TZ)
cut="[{\"from\": \"$from\", \"until\": \"$(date -u -d '4 hours' +%FT%TZ)\"}]"
echo "{\"c21\": $cut, \"c22\": $cut}" > site/power-cuts.json
race 1h 3
for _ in 1 2 3 4 5; do
  race 3h 1
  [ "$(grep -c "Soweto short at $from" log)" = 19 ] || { cat log; exit 1; }
done

# Twenty teams book at once. Each gets its own number, and they share seven slots in threes.
echo '{}' > site/power-cuts.json
rm -rf site/state
"$PROGRAM" site init
for number in $(seq 20); do
  "$PROGRAM" site book "c$number" --for 1h --reason race --from 2099-03-01T00:00:00Z --within 6h >> booked &
done
wait
[ "$(cut -d' ' -f1 booked | sort -n)" = "$(seq 20)" ] || { cat booked; exit 1; }
[ "$(cut -d' ' -f2 booked | sort | uniq -c | awk '{print $1}' | paste -sd' ')" = "3 3 3 3 3 3 2" ] ||
  { cat booked; exit 1; }

# Twenty runs wait for one booking. One starts its script, and the others find the booking gone.
rm ran
"$PROGRAM" site book c21 --for 1h --reason race --from "$(date -u -d '3 seconds' +%FT%TZ)" > booked
for _ in $(seq 20); do
  ("$PROGRAM" site run c21 --for 30m --booking 21 -- echo ran >> ran 2>> log || echo $? >> codes) &
done
wait
[ "$(cat ran) $(grep -cx 2 codes)" = "ran 19" ] || { cat log; exit 1; }

# Six teams each want an early start, and two runs share each booking. Soweto can spare three, so
# they take turns, and the slots are all free long before they would have begun.
rm -rf site/state ran codes
"$PROGRAM" site init
for number in $(seq 6); do
  "$PROGRAM" site book "c$number" --for 1h --reason race --from "209$number-03-01T00:00:00Z" > booked
done
for number in $(seq 6) $(seq 6); do
  ("$PROGRAM" site run "c$number" --for 30m --booking "$number" --early -- \
    sh -c 'echo 1; sleep 0.5; echo -1' >> ran 2>> log || echo $? >> codes) &
done
wait
most=$(awk '{ down += $1; if (down > most) most = down } END { print most }' ran)
[ "$(grep -cx 1 ran) $(grep -cx 2 codes) $(wc -l < codes)" = "6 6 6" ] && [ "$most" -le 3 ] ||
  { cat log; exit 1; }
[ "$("$PROGRAM" site status)" = "No collector is recorded as down." ]
