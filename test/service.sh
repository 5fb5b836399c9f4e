#!/bin/sh
# Takes the built program, $PROGRAM, through a service visit on the demo's site, with the grid up.
# It runs in an empty folder.
set -eu
. "$(dirname "$0")/site.sh"

ask() { "$PROGRAM" --site site "$@"; }
shown() { await site/state/status.txt "$1"; }

start_site
start_keeper
logged 'grid: steady'

# Twenty jobs with the longest names hold at the same moment, and are released likewise.
for_each_job() {
  commands=''
  for job in $(seq -f '%0200.0f' 20); do
    ask "$1" "$job" > /dev/null &
    commands="$commands $!"
  done

  for command in $commands; do wait "$command"; done
}

for_each_job hold
shown "Hold      $(seq -s ', ' -f '%0200.0f' 20): STOPPED"
ask hold belt > /dev/null
for_each_job release
shown 'Hold      belt: STOPPED'
ask test 2 2>&1 | grep -q 'the engine is held'

ask release belt | grep -q 'No holds are left'
ask test 2 | grep -q 'under load for 2 s'
logged 'test: passed'
shown 'Test      passed at'

# The longest test is ended by a restart.
await site/relays/fuel 0
ask test 3600 > /dev/null
await site/relays/generator_switch 1
shown 'Test      running'
kill -KILL $keeper
start_keeper
logged 'test: failed: the keeper was restarted'
await site/relays/grid_switch 1
await site/relays/fuel 0
[ "$(grep -c 'engine: cranking' site/state/keeper.log)" = 2 ]
