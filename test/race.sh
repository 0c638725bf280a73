#!/bin/sh
# Twenty real processes ask at once for collectors of a substation that can spare three.
set -eu

mkdir site
names=$(seq -f '"c%g"' 20 | paste -sd,)
collectors=$(seq -f '"c%g": {"check": ["true"]}' 20 | paste -sd,)
cat > site/coverage.json <<END
{"collectors": {$collectors}, "substations": {"Soweto": {"required": 17, "collectors": [$names]}}}
END
echo '{}' > site/power-cuts.json

for round in 1 2 3 4 5; do
  rm -rf site/state
  "$PROGRAM" site init

  # Each script fails, so its collector stays down for the rest of the round.
  for number in $(seq 20); do
    "$PROGRAM" site run "c$number" --for 1h -- sh -c 'echo ran; exit 1' >> "ran$round" 2>> "log$round" &
  done
  wait

  granted=$(wc -l < "ran$round")
  refused=$(grep -c 'refused: it would leave Soweto short' "log$round")
  down=$("$PROGRAM" site status | grep -c 'is down since')
  [ "$granted $refused $down" = "3 17 3" ] || { cat "log$round"; exit 1; }
done
