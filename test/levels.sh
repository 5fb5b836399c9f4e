#!/bin/sh
# Tries the built program, $PROGRAM, with battery levels for its equipment: on the demo's site with
# a dead engine, and in a config with as many items as the largest generator can carry.
set -eu
. "$(dirname "$0")/site.sh"

start_site
sed -e 's/"lights"/&, "off_percent": 38/' -e 's/"aircon"/&, "off_percent": 33/' \
  "$demo/config.json" > site/config.json
touch site/world/flooded
echo 500 > site/world/fuel_litres
echo 0 > site/world/grid_volts
echo 38 > site/world/battery_percent
await site/sensors/fuel_litres 500
await site/sensors/battery_percent 38
start_keeper
logged 'shed: lights, because the battery is low'

# The reading recovers, and the keeper is killed. The next one leaves the lights off.
echo 40 > site/world/battery_percent
kill -KILL $keeper
start_keeper
await site/state/status.txt 'Battery   40%'
grep -qx 'Shed      lights' site/state/status.txt
grep -qx 0 site/relays/equipment_lights
grep -qx 1 site/relays/equipment_aircon

mkdir large
{
  echo '{"fuel": {"litres_per_hour": 3, "generator_watts": 1000000}, "equipment": {"minor": ['
  seq 999998 | sed 's/.*/{"name": "n&", "watts": 1, "off_percent": 38},/'
  echo '{"name": "last", "watts": 1}], "link": {"name": "link", "watts": 1, "off_percent": 12}}}'
} > large/config.json
"$PROGRAM" --site large check > order
grep -qF 'n999998 (38%), last, link (12%)' order
