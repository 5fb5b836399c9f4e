#!/bin/sh
# Tries the built program, $PROGRAM, on the demo's site. It runs in an empty folder.
set -eu

mkdir site
cp "$(dirname "$0")/../demo/config.json" site/
"$PROGRAM" --site site check | grep -q 'lights, aircon, radios, backhaul'
