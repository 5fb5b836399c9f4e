#!/bin/sh
# Stalls the built program's renames, which the simulated disk can't do, while it cranks a dead
# engine. It runs in an empty folder.
set -eu
. "$(dirname "$0")/site.sh"

if ! strace -o /dev/null true 2> /dev/null; then
  echo 'it needs strace' > "$SKIP_FILE"
  exit 0
fi

start_site
sed 's/"crank_timeout_seconds": 4/"crank_timeout_seconds": 60/' "$demo/config.json" \
  > site/config.json
touch site/world/flooded
echo 35 > site/world/battery_percent
await site/sensors/battery_percent 35

# Each save of the books or the status page takes 25 seconds, on a machine with one core.
STET_CORES=1 strace -D -I1 -f -o renames -P books.json -P status.txt \
  -e trace=/rename -e inject=/rename:delay_enter=25s "$PROGRAM" --site site run &
keeper=$!
await renames rename
tracer=$(awk '/TracerPid/ { print $2 }' /proc/$keeper/status)

echo 0 > site/world/grid_volts
await site/relays/starter 1 15
"$PROGRAM" --site site hold belt > /dev/null
await site/relays/starter 0 5
await site/relays/fuel 0 5

# The log catches up, and no sensor was missed.
logged 'held: belt'
if grep "can't be read" site/state/keeper.log; then exit 1; fi
