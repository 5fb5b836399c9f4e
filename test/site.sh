# What the scripts share: the demo's site, its driver and a keeper.
demo=$(dirname "$0")/../demo
driver='' keeper='' tracer=''
trap 'kill -KILL $driver $tracer $keeper 2> /dev/null || true' EXIT

# Waits for a file to contain a text, for up to a minute or the given number of seconds.
await() {
  for _ in $(seq $((${3:-60} * 5))); do
    if grep -qsF -- "$2" "$1"; then return; fi
    sleep 0.2
  done

  echo "expected '$2' in $1. The log has:"
  cat site/state/keeper.log
  exit 1
}

logged() { await site/state/keeper.log "$1"; }

start_keeper() {
  "$PROGRAM" --site site run &
  keeper=$!
}

start_site() {
  # On a real site, these two are links to a folder in memory.
  mkdir -p site/world memory/sensors memory/relays
  ln -s ../memory/sensors ../memory/relays site/
  cp "$demo/config.json" site/
  echo 90 > site/world/fuel_litres
  sh "$demo/driver.sh" site &
  driver=$!
  await site/sensors/fuel_litres 90
}
