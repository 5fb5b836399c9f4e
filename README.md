# Tower Generator Keeper
Keeps a remote cell tower powered from an unreliable grid, batteries and diesel. The battery carries an outage, and the generator runs only to recharge it. The keeper sheds minor equipment if the fuel won't last until the next delivery, and its log reconciles engine hours with fuel used.

## Try it
demo/driver.sh stands in for the hardware, and the demo's timings are short.

    stet build -o tmp/keeper
    mkdir -p tmp/site && cp demo/config.json tmp/site/
    sh demo/driver.sh tmp/site & driver=$!
    sleep 1
    tmp/keeper --site tmp/site run & keeper=$!

    echo 0 > tmp/site/world/grid_volts
    echo 35 > tmp/site/world/battery_percent
    sleep 25
    tmp/keeper --site tmp/site status
    cat tmp/site/state/keeper.log
    kill $keeper $driver

## Commands
Each follows `keeper --site FOLDER`. The exit code is 2 for a bad command line or config, and 1 for any other failure.

| Command | What it does |
|-|-|
| `run` | Keeps the tower powered. Run it under a supervisor that restarts it |
| `status` | Shows the readings, the fuel outlook and any alarms. It fails if the keeper isn't running |
| `check` | Checks config.json, and shows the order in which equipment is shed, with each `off_percent` that was given |
| `delivery TIME` | Says when fuel is next due. TIME is like `2027-03-04T12:00:00+01:00` |
| `reset` | Allows a new set of crank attempts. If the fuel level is unknown, it also ends a stop at the reserve, so refill the tank first. **The engine may crank at once** |
| `hold JOB` | Keeps the engine off until every job is released, even across restarts and power cuts. JOB is 1 to 200 lower-case letters, digits, dashes or underscores. It needs no running keeper |
| `release JOB` | Ends that job's hold. After the last, **the engine may crank at once** |
| `test SECONDS` | Has the generator carry the tower for 1 to 3600 seconds. It's refused if the engine is held or the keeper isn't running. **The engine may crank at once** |

## A service visit
**A hold doesn't replace isolating the engine.** It only tells the relays to stay off, and can't stop a stuck relay, a faulty driver or a start by hand.

1. Run `hold belt`. Give each job a name of its own, so that nobody releases another's hold.
2. Run `status` until it says `Hold      belt: STOPPED`. It says `WAIT` while the engine cools, and if the engine can't be read, its relays can't be written, or the keeper is down or stuck. Only a running keeper adds that line.
3. Isolate the engine, and do the work. In an outage the battery runs down meanwhile, and an alarm says that `the engine is needed, but is held`.
4. Undo the isolation, stand clear, and run `release belt`.
5. Run `test 600`. The keeper waits out any cooling or rest, cranks once, warms the engine and moves the tower to it, even if the grid is up.
6. Run `status` until `Test      running` gives way to `passed at TIME` or `failed at TIME: REASON`. For a second or so it may still show the last test, so check the time. The engine then cools and stops, unless a charge needs it.

A FAULT, a dropped load, a hold, the reserve or a restart fails a test. One that can't start, as at the attempt limit, fails within 15 seconds and never cranks later. Its crank counts like any other, so after mending a fault you may need a `reset`. Another `test` replaces one that's running. To end one early, use `hold`, since stopping the keeper leaves the engine running.

### If the holds are damaged or lost
While state/holds.json is damaged or can't be read, no run begins and an alarm says so. `hold`, `release` and `test` fail. The same goes for a file that vanishes while the running keeper knows of a hold. That job still holds. If the disk or the file's permissions are at fault, mend those. Otherwise find out who is still working on the engine. The log's `held:` and `released:` lines help. Then write the file afresh, with each of their jobs and one of your own:

    echo '{"jobs": ["belt", "recovery"]}' > SITE/state/holds.json

The alarm clears with no restart. Stand clear, and run `release recovery`. Don't delete the file, since the next keeper would take that for no holds. If state/ itself was removed or replaced, the commands can't tell that a keeper is running, so it accepts no release: write the file afresh, and then restart it.

## The site's folder
| Path | What it is |
|-|-|
| config.json | Read when the keeper starts |
| sensors/ | Written by the site's I/O driver: `grid_volts`, `generator_volts`, `battery_percent` and `fuel_litres` as numbers, and `engine_running`, `grid_switch_closed` and `generator_switch_closed` as 0 or 1 |
| relays/ | Written by the keeper, as 0 or 1: `fuel`, `starter`, `grid_switch`, `generator_switch` and `equipment_NAME`. 1 is on, closed or powered |
| state/ | keeper.log, the attempt count, any stop at the reserve, the fuel books, the holds, the latest test and the engineer's requests. It has to survive a power cut |

The driver makes sensors/ and relays/, which are best kept in memory and linked here. It has to apply the relays and rewrite each sensor at least once a second, and stop writing a sensor that it can't read. The keeper rewrites every relay twice a second. A keeper that's killed can't end a crank, so the driver has to watch for stale files, as it does for a slow disk (below). A keeper that starts takes equipment whose relay is 0 to have been shed, so a driver that makes those files should write 1. None of this replaces a mechanical interlock between the switches.

### A late driver
The keeper may start first. Until a sensor can be read it only turns the starter off, and after four seconds its alarms say what can't be read. It then goes on as if it had just started, so the driver should write all its sensors within three seconds of the first. The exception is a keeper that finds the fuel or the generator's relay on. It won't leave that engine unwatched, so it takes the driver to have gone silent, and takes over after four seconds.

### A slow disk
However long a save takes, the keeper goes on reading the sensors and the holds, and writing the relays. A crank waits until it's counted, and the log and `status` fall behind. `status` shows its last page as current for up to 15 seconds, so check the `As of` time before you trust a STOPPED.

It can't ride out these stalls:
- **A stall in relays/,** or on the path to it, stops the control loop. So keep relays/ and sensors/ in memory.
- **A keeper that's starting** has to read config.json and state/ before it takes over. One that's stopped during a stalled save may keep the next one out until the disk answers.
- **`hold` has to write its file,** so it may wait too. Nothing is held until it says so.

In the first two the relays' files go stale. So **the driver must drop the starter if its file is over two seconds old.** While the files are that old, it must also cut the fuel if the generator's switch is closed and the grid's isn't open.

## A restart during a run
A failed start stays failed. The next keeper cools the engine again and stops it without loading it, and the attempt stays counted.

A keeper can die before it has saved a failure, so the next one can't tell that any other start was sound. **That attempt stays counted until the generator has carried the load for `prove_seconds`.** If the run ends sooner, and that was the last attempt, it takes a `reset` to crank again.

## False battery readings
After 15 seconds of steady readings, a false one that lasts up to four seconds moves no relay. A change that lasts is acted on within 15 seconds. In an outage, a battery that can't be read starts a charge without that wait. So can a keeper's first reading, but nothing is shed or restored for the battery's level until it has been read for ten seconds.

## Config
demo/config.json is an example. A setting with no default is required.

| Section | Setting | Default | Meaning |
|-|-|-|-|
| supply | `min_volts`, `max_volts` | 180, 260 | The usable range, for the grid and the generator |
| | `grid_return_seconds` | 300 | How long the grid has to stay in range before it's trusted |
| battery | `start_percent`, `stop_percent` | 40, 90 | In an outage, the generator charges from one to the other |
| | `low_percent` | 25 | With no supply, everything but the link is shed, unless it has an `off_percent` |
| | `cutoff_percent` | 10 | With no supply, the link is shed too, unless it has an `off_percent` |
| engine | `attempt_limit` | 3 | Cranks without a good start, before a `reset` is needed |
| | `crank_timeout_seconds`, `rest_seconds` | 10, 30 | The longest crank, and the pause after a crank or a run |
| | `warm_seconds`, `warm_timeout_seconds` | 60, 180 | The least warming, and the longest wait for voltage |
| | `load_timeout_seconds` | 30 | The longest wait for the generator to take the load, or to take it back after a sag. It has to be at least 10 |
| | `prove_seconds` | 300 | The time under load that makes a start good |
| | `run_timeout_seconds` | 28800 | Ends a charge that never fills the battery, unless it's still at the start level |
| | `cool_seconds` | 180 | The time without load before the engine stops |
| fuel | `litres_per_hour`, `generator_watts` | | What the generator burns, and delivers to the equipment and the battery together |
| | `reserve_litres` | 10 | The engine is cooled and stopped at this level. Even across restarts, it waits for a level above this plus the gauge's tolerance |
| | `gauge_tolerance_litres` | 5 | How far the gauge may wobble **from top to bottom**. A gauge that errs by 4 L either way needs 8, or its swings are logged as losses and deliveries |
| | `burn_tolerance_percent` | 15 | How far the burn may run over, before a loss is flagged. Shedding and `status` add it to their forecast, which has no other margin |
| | `delivery_interval_seconds` | 259200 | How far off a delivery is taken to be if it's overdue or unannounced |
| equipment | `minor`, `major` | empty | Lists of `name` and `watts`, in the order that they're shed. Only minor ones are shed to save fuel |
| | `link` | | The `name` and `watts` of the link that serves other towers |
| | `off_percent`, on any item | `low_percent`, or `cutoff_percent` for the link | With no supply, the item is shed at this battery level or below. It's a whole number, at least `cutoff_percent` and below `start_percent` |

### A battery level for each item
If the engine won't start, dropping the minor equipment sooner keeps calls up for longer:

    "minor": [
      {"name": "lights", "watts": 300, "off_percent": 38},
      {"name": "aircon", "watts": 1200, "off_percent": 33}
    ]

At the demo's site the lights then go at 38%, the aircon at 33%, the radios at 25% and the backhaul at 10%. Each comes back with the grid, the generator or a battery above `start_percent`. The levels don't change when the engine runs, or what's shed for fuel. But a restart can't tell why such an item is off, so one that went for fuel then waits for one of those three as well.

**The order outranks the levels,** so list the items from the highest level to the lowest. One that reaches its level takes all those before it along, whatever their own levels are, and the link takes everything. `check` warns of each item that will go early for that reason.

## What's proved, and what's only tested
### Proved
These hold of the step that `run` takes twice a second, for any readings and any config (src/rules.stet). That step is proved to use the sensors' latest readings, the holds as they were last read and the monotonic clock, and to pass its choice to the code that writes the relays. Nothing else turns a relay on, or turns off any but the starter and the fuel.

In these rules, the keeper *has the grid* once the voltage has been good for the return time. That doesn't mean that power reaches the tower: a grid switch that won't close takes 30 seconds more to notice, and has to be noticed again after each restart. In those 30 seconds a charge ends, and shed equipment comes back (REVIEWS.md).
- **Switches.** It connects the generator only once the grid switch has been released and has read open for six seconds, and keeps it connected only while that reads open. Connecting the grid waits for the generator's switch in the same way. A restart takes over a generator that reads connected only if the grid switch reads open. A switch's relay is closed only after the other's has been written open, and the chosen one is always told to close unless a write fails.
- **Stuck switches.** While the generator's switch reads closed and the grid's doesn't read open, no step begins a run, and one that's under way only goes on through its timed phases to a stop. Nothing turns the fuel on meanwhile, not even a restart or a `reset`. Once both have read closed for five seconds without a break or a restart, the fuel and the starter are off.
- **Keeping the grid.** It lets go of the grid only to load a generator whose switch reads open, or because that switch reads closed. It takes the grid back once the generator isn't wanted and its switch has read open for six seconds.
- **Voltage.** It releases the generator at any step where its voltage is out of range or can't be read.
- **Cranking.** Each crank is counted, is within the limit, and begins only once that count is reported saved. It's never begun or continued unless the engine reads stopped. Apart from a `reset`, only a good start lowers the count.
- **Failed runs.** An engine that's cooling after a FAULT isn't warmed or loaded again until its fuel has been cut, unless there's a `reset`. That holds across a restart, once the failure has been saved.
- **Timeouts.** No step leaves the engine cranking, warming, loading or cooling past that phase's timeout. A restart begins the timers again.
- **Warming and cooling.** The generator is connected only after a full warming, unless a restart finds it running with its switch closed and that relay left on. Its fuel is cut only after a full cooling with its switch told to open, unless the engine reads stopped or both switches have read closed for five seconds. A restart that's told the fuel was left on cuts it only if the engine reads stopped.
- **Starting.** The generator is needed when there's no grid, the battery is at its start level, and there's fuel to spare with no stop at the reserve. When it's needed or being tested, good readings take it from each phase to the next and connect it. That assumes clear holds, attempts left, a count that can be saved, and switches that aren't stuck as above.
- **The reserve.** A stop for fuel begins at the reserve, and ends at a level above the reserve plus the gauge's tolerance, or at a `reset` while the level is unknown. One from an earlier run also waits for the gauge to confirm that level. Until it ends, the fuel is never turned on.
- **Brief returns.** After a bad reading, the grid isn't trusted until the whole return time has passed without another. Until then a sound generator keeps the load, unless the battery is full, the charge times out, the fuel is at its reserve, the engine is held, or a test that was its only reason to run ends. A restart skips that wait if the engine is stopped and nothing is shed.
- **Holds.** While the keeper knows of a hold, or can't read the holds, no step or restart turns on the fuel or the starter, and no step begins a run. After any step with a hold, the starter is off, the generator is released, and the engine has fuel only to cool. A crank that a hold ends stays counted.
- **Tests.** A test passes only once the generator has carried the tower at every step for the time asked, counted from no earlier than the request. A fault, a dropped load, a hold, the reserve or a restart ends it. It fails if its run hasn't begun within ten seconds, not counting a cooling or a rest with nothing else in the way. No step begins a run without a charge or a test. Time off the grid for a test isn't taken for a stuck switch, and once a test is saved, a restart doesn't mistake its run for a charge.
- **Shedding for fuel.** Only minor equipment is shed for fuel. With no grid, items go until the fuel is forecast to reach the delivery, and no further. If it never would, or the level is unknown, all the minor ones go. An item comes back with the grid, or when there's a gauge's tolerance to spare. The forecast adds the burn's tolerance. It counts all the fuel above the reserve, even while a stop at the reserve keeps the engine from using it (REVIEWS.md).
- **Shedding for the battery.** With no supply, each item is shed at its level or below, and sooner only if an item after it has reached its own. With no `off_percent`, the link's level is `cutoff_percent`, and any other item's is `low_percent`. Items come back once the keeper has the grid, the generator or a battery above `start_percent`, and no sooner. While the battery can't be read, nothing more is shed for it.
- **Shedding across a restart.** A new keeper begins with whatever was off for the battery still off, and brings it back by the same rule. That assumes the same config, and relays that still show all that was shed. A power cut that empties relays/ forgets it.

These are proved of other parts.
- **The order of shedding** (src/relays.stet). Equipment is told to go off in the configured order, and to come on in reverse. The link is told to go off only once all the rest have been written off. If one of those writes fails, the link is told to be on, even if it was already off for the battery.
- **The attempt limit across restarts** (src/restarts.stet). The cranks since the last good start or `reset` never pass the limit, through any order of steps, saves, failed saves, a damaged count and restarts. A run that a restart finds is a good start only once it has carried the load for `prove_seconds`. That's proved of the real controller and saver, joined by a model of `run`'s tasks and of a disk that keeps the old count or the new. The model has one config, can always read a `reset`, and never loses state/attempts.json. Without that file, a keeper starts with a new set of attempts and no stop at the reserve. The real code is proved to save the count durably and to start from what it saved. If the count is damaged, an old `reset` can't renew it.
- **The reserve across restarts** (src/restarts.stet). In the same model, once a stop at the reserve has been saved, no restart ends it or turns the fuel on, unless the file is damaged.
- **One crank for a test** (src/one_crank.stet). While one request's test is running, the engine is cranked once at most, through any order of steps, resets, other tests and restarts, whatever those find saved. That's proved of the real controller and the code that notices requests, joined by a model in which no two requests have the same time.
- **Jobs** (src/holds.stet). Holding or releasing one job changes no other. A running keeper forgets a job only on reading a sound file without it, and never takes the engine to be free on a read that's five seconds old.
- **A starter that was left on** (src/main.stet). `run` tells it to turn off even if the config or the state folder is broken, unless another keeper holds the site.
- **Saves** (src/keeper.stet). No task that runs with the control loop writes, locks or syncs any file but a relay's.
- **Sags** (src/engine.stet). A generator that keeps dropping the load has one load timeout for all its tries. It gets a new one only after it has held the load for that long.
- **Losses** (src/audit.stet). Over any series of levels and engine hours, a loss is flagged only if the level has fallen from an earlier one by more than the allowed burn and the gauge's tolerance together. Between any two levels, all of the fall beyond those two is flagged, however slowly it came. That covers one unbroken set of books, and can't see a theft that a delivery covers up between two readings. An honest burn can still be flagged if no keeper was there to count its hours, or if the gauge's tolerance is 0 (REVIEWS.md).

### Only tested
The rest is tested, mostly against a model tower that fails the test if it's mistreated.
- Reading the sensors' files and judging their age, and the medians that the proofs take as the fuel's and the battery's levels. So the limits on false battery readings are only tested, as is that the gauge confirms a refill after a restart, and not a splash.
- Writing a relay's file, and reading back at a restart what was left on or shed.
- Reading and writing the holds' file, so that holds given at once all count, outlast a power cut and are obeyed within five seconds. So is that a lost file lets no command end another job's hold, and when `status` says STOPPED.
- That `test` is refused when it should be, reaches the keeper in time, and has its verdict remembered through a restart.
- That a keeper waits for a late driver, and that two closed switches are timed while it waits for its other sensors to answer.
- That the loop keeps stepping, even while a save is stalled, that a whole start reaches the load, and that a surge is a fault.
- That the forecast is what a tower really burns, that its margin covers warming and cooling, and that the announced delivery reaches it. So is the outlook in `status`, which assumes an engine that never stops while the battery can't be read.
- Which moments count as engine hours, the size of a delivery, the accounts, the alarms, and the wording of the log and of `status`, including the reason that's given for shedding.
- That the real tasks keep the attempt count and the fuel books through kills, power cuts and disk failures. Those simulations try only a sample of the possible faults.

The config's limits, such as distinct names and the range of `off_percent`, are checked at run time as it's read. test/run.sh takes the built program through an outage, test/service.sh through a service visit, test/levels.sh through a restart with an item off at its own level, and test/slow_disk.sh through stalled renames, if strace is there. Nothing has been tried on real hardware.
