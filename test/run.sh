#!/bin/sh
# Takes the built program, $PROGRAM, through an outage on the demo's site, with real files, signals
# and time. It runs in an empty folder.
set -eu
demo=$(dirname "$0")/../demo
driver='' keeper=''
trap 'kill $driver $keeper 2> /dev/null || true' EXIT

# Waits up to a minute for a file to contain a text.
await() {
  for _ in $(seq 300); do
    if grep -qsF -- "$2" "$1"; then return; fi
    sleep 0.2
  done

  echo "expected '$2' in $1. The log has:"
  cat site/state/keeper.log
  exit 1
}

logged() { await site/state/keeper.log "$1"; }

start_keeper() {
  "$PROGRAM" --site site run &
  keeper=$!
}

# On a real site, these two are links to a folder in memory.
mkdir -p site/world memory/sensors memory/relays
ln -s ../memory/sensors ../memory/relays site/
cp "$demo/config.json" site/
"$PROGRAM" --site site check | grep -q 'lights, aircon, radios, backhaul'

echo 90 > site/world/fuel_litres
sh "$demo/driver.sh" site &
driver=$!
await site/sensors/fuel_litres 90
start_keeper
logged 'grid: steady'

# The keeper is killed in the middle of its first crank, and the next one carries on the count.
touch site/world/flooded
echo 0 > site/world/grid_volts
echo 35 > site/world/battery_percent
await site/relays/starter 1
kill -KILL $keeper
start_keeper
await site/relays/starter 0
rm site/world/flooded
logged 'cranking, attempt 2 of 3'
logged 'engine: supplying the tower'
await site/relays/grid_switch 0
logged 'shed: lights'
await site/relays/equipment_lights 0
await site/relays/equipment_backhaul 1
await site/state/status.txt 'Attempts  0 of 3'

# Forty litres are stolen, and the grid comes back.
echo 50 > site/world/fuel_litres
echo 230 > site/world/grid_volts
logged 'FUEL LOSS: 40.0 L'
logged 'restored: lights'
await site/relays/grid_switch 1
await site/relays/fuel 0
await site/state/status.txt 'grid closed, generator open'
await site/state/status.txt '40.0 L unexplained'
"$PROGRAM" --site site status > status
grep -q 'grid closed, generator open' status

kill -TERM $keeper
wait $keeper
keeper=''
logged 'keeper: stopped'
