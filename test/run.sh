#!/bin/sh
# Takes the built program, $PROGRAM, through an outage on the demo's site, with real files, signals
# and time. It runs in an empty folder.
set -eu
. "$(dirname "$0")/site.sh"

start_site
"$PROGRAM" --site site check | grep -q 'lights, aircon, radios, backhaul'
start_keeper
logged 'grid: steady'

# The keeper is killed in the middle of its first crank, and the next one carries on the count.
touch site/world/flooded
echo 0 > site/world/grid_volts
echo 35 > site/world/battery_percent
await site/relays/starter 1
kill -KILL $keeper
start_keeper
await site/relays/starter 0
rm site/world/flooded
logged 'cranking, attempt 2 of 3'
logged 'engine: supplying the tower'
await site/relays/grid_switch 0
logged 'shed: lights'
await site/relays/equipment_lights 0
await site/relays/equipment_backhaul 1
await site/state/status.txt 'Attempts  0 of 3'

# Forty litres are stolen, and the grid comes back.
echo 50 > site/world/fuel_litres
echo 230 > site/world/grid_volts
logged 'FUEL LOSS: 40.0 L'
logged 'restored: lights'
await site/relays/grid_switch 1
await site/relays/fuel 0
await site/state/status.txt 'grid closed, generator open'
await site/state/status.txt '40.0 L unexplained'
"$PROGRAM" --site site status > status
grep -q 'grid closed, generator open' status

kill -TERM $keeper
wait $keeper
keeper=''
logged 'keeper: stopped'
