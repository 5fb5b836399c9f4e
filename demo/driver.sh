#!/bin/sh
# driver.sh SITE
#
# Stands in for a site's I/O driver. The switches follow their relays, and the engine fires when
# it's cranked. The other readings come from the files in SITE/world, which you can edit. If
# SITE/world/flooded exists, the engine won't fire.
set -e
cd "$1"
mkdir -p relays sensors world
[ -f world/grid_volts ] || echo 230 > world/grid_volts
[ -f world/battery_percent ] || echo 80 > world/battery_percent
[ -f world/fuel_litres ] || echo 200 > world/fuel_litres
[ -f relays/grid_switch ] || echo 1 > relays/grid_switch

is_on() { grep -qs 1 "relays/$1"; }
contact() { if is_on "$1"; then echo 1; else echo 0; fi; }

running=0
while :; do
  if is_on starter && [ ! -e world/flooded ]; then running=1; fi
  is_on fuel || running=0
  echo $running > sensors/engine_running
  echo $((running * 230)) > sensors/generator_volts
  contact grid_switch > sensors/grid_switch_closed
  contact generator_switch > sensors/generator_switch_closed
  cp world/grid_volts world/battery_percent world/fuel_litres sensors/
  sleep 0.3
done
