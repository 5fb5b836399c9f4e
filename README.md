# Tower Generator Keeper
The keeper keeps a remote cell tower powered between an engineer's visits. When the grid fails, the battery carries the tower, and the keeper runs the diesel generator only to recharge it. It *sheds* (switches off) minor equipment if the fuel won't last until the next delivery, and everything in turn if the battery runs down. The link that serves other towers goes last. Its log compares engine hours with fuel used, and flags unexplained losses.

The keeper only reads and writes files. A *driver*, which you supply, connects those to the sensors and relays. **Nothing has been tried on real hardware,** so read [Known limits](#known-limits) before you install it.

## Try it
Run this in the project's folder. It starts a stand-in driver and a keeper with short timings, and then cuts the grid with the battery at 35%.

    stet build -o tmp/keeper
    mkdir -p tmp/site && cp demo/config.json tmp/site/
    sh demo/driver.sh tmp/site & driver=$!
    sleep 1
    tmp/keeper --site tmp/site run & keeper=$!
    sleep 2

    echo 0 > tmp/site/world/grid_volts
    echo 35 > tmp/site/world/battery_percent
    sleep 25
    tmp/keeper --site tmp/site status
    cat tmp/site/state/keeper.log
    kill $keeper $driver

After half a minute, the generator is carrying the tower. The status page includes these lines:

    Grid      0 V, down or unsteady
    Battery   35%
    Engine    supplying the tower
    Switches  grid open, generator closed

The log ends with these, each after its time in UTC:

    grid: down or unsteady
    engine: cranking, attempt 1 of 3
    engine: warming
    engine: taking the load
    switches: both set open
    switches: set to the generator
    engine: supplying the tower

Remove tmp/site before you try it again.

## Commands
Each command follows `keeper --site FOLDER`. The exit code is 2 for a bad command line or config, and 1 for any other failure.

| Command | What it does |
|-|-|
| `run` | Keeps the tower powered. Run it under a supervisor that restarts it |
| `status` | Shows the readings, the fuel outlook and any alarms. It fails if the keeper isn't running |
| `check` | Checks config.json, and shows the order in which equipment is shed, with each `off_percent` that was given |
| `delivery TIME` | Says when fuel is next due. TIME is like `2027-03-04T12:00:00+01:00` |
| `reset` | Allows a new set of crank attempts. If the fuel level is unknown, it also ends a stop at the reserve, so refill the tank first. **The engine may crank at once** |
| `hold JOB` | Keeps the engine off until every job is released, even across restarts and power cuts. JOB is 1 to 200 lower-case letters, digits, dashes or underscores. It needs no running keeper |
| `release JOB` | Ends that job's hold. After the last, **the engine may crank at once** |
| `test SECONDS` | Has the generator carry the tower for 1 to 3600 seconds. It's refused if the engine is held or the keeper isn't running. **The engine may crank at once** |

## A service visit
**A hold doesn't replace isolating the engine.** It only tells the relays to stay off, and can't stop a stuck relay, a faulty driver or a start by hand.

1. Run `hold belt`. Give each job a name of its own, so that nobody releases another's hold.
2. Run `status` until it says `Hold      belt: STOPPED`. Only a running keeper adds that line. It says `WAIT` while the engine cools, or if there's any doubt that it's off. **Check the `As of` time,** since a stuck keeper or disk can leave an old STOPPED showing for 15 seconds.
3. Isolate the engine, and do the work. In an outage the battery runs down meanwhile.
4. Undo the isolation, stand clear, and run `release belt`.
5. Run `test 600`. The keeper waits out any cooling or rest, cranks once, warms the engine and moves the tower to it, even if the grid is up.
6. Run `status` until `Test      running` gives way to `passed at TIME` or `failed at TIME: REASON`. Check the time, since at first it may show the last test. The engine then cools and stops, unless a charge needs it.

A fault, a dropped load, a hold, the reserve or a restart fails a test. A test that can't start fails within 15 seconds, and never cranks later. Its crank counts like any other, so after mending a fault you may need a `reset`. Another `test` replaces one that's running. To end one early, use `hold`, since **stopping the keeper leaves the engine running.**

### If the holds are damaged or lost
While state/holds.json is damaged or unreadable, no run begins, an alarm says so, and `hold`, `release` and `test` fail. The same happens if the file vanishes while the keeper knows of a hold, and that job still holds.

**Don't delete the file or restart the keeper** (see Known limits). If the disk or the permissions are at fault, mend those. Otherwise find out who is still working on the engine, with help from the log's `held:` and `released:` lines. Write the file afresh, with their jobs and one of your own:

    echo '{"jobs": ["belt", "recovery"]}' > SITE/state/holds.json

The alarm then clears. Stand clear, and run `release recovery`.

If state/ itself was removed or replaced, the commands can't see the keeper. It accepts no release, and a second keeper could start beside it. Write the file afresh, and then restart it.

## Setting up a site
A site is a folder. You write config.json, which the keeper reads when it starts, and the driver makes sensors/ and relays/. The keeper makes state/, for keeper.log and all that it has to remember, so that folder must survive a power cut. A whole folder may be a link, but a link to a single sensor, relay or log won't work.

### What the driver must do
**None of this replaces a mechanical interlock between the switches.**

- Make sensors/ and relays/. Keep them in memory and link them into the site, since a stall in relays/ stops the keeper.
- Rewrite each sensor at least once a second. `grid_volts`, `generator_volts`, `battery_percent` and `fuel_litres` are numbers. `engine_running`, `grid_switch_closed` and `generator_switch_closed` are 0 or 1.
- Stop writing a sensor that it can't read.
- Apply the relays at least once a second. They are `fuel`, `starter`, `grid_switch`, `generator_switch` and `equipment_NAME`, and 1 means on, closed or powered.
- Write 1 in any equipment file that it makes, since a keeper that starts takes 0 to mean shed.
- Write all its sensors within three seconds of the first. The keeper may start before the driver. It turns the starter off, and then waits for that first sensor.
- **Drop the starter if its file is over two seconds old.** The keeper rewrites every relay twice a second, and can't end a crank once it's dead or stalled.
- **While the relays' files are that old, cut the fuel if the generator's switch is closed and the grid's isn't open.**

### Config
demo/config.json is an example. A setting with no default is required.

| Section | Setting | Default | Meaning |
|-|-|-|-|
| supply | `min_volts`, `max_volts` | 180, 260 | The usable range, for the grid and the generator |
| | `grid_return_seconds` | 300 | How long the grid has to stay in range before it's trusted |
| battery | `start_percent`, `stop_percent` | 40, 90 | In an outage, the generator charges from one to the other |
| | `low_percent` | 25 | With no supply, everything but the link is shed, unless it has an `off_percent` |
| | `cutoff_percent` | 10 | With no supply, the link is shed too, unless it has an `off_percent` |
| engine | `attempt_limit` | 3 | Cranks without a good start, before a `reset` is needed |
| | `crank_timeout_seconds`, `rest_seconds` | 10, 30 | The longest crank, and the pause after a crank or a run |
| | `warm_seconds`, `warm_timeout_seconds` | 60, 180 | The least warming, and the longest wait for voltage |
| | `load_timeout_seconds` | 30 | The longest wait for the generator to take the load, or to take it back after a sag. It has to be at least 10 |
| | `prove_seconds` | 300 | The time under load that makes a start good |
| | `run_timeout_seconds` | 28800 | Ends a charge that never fills the battery, unless it's still at the start level |
| | `cool_seconds` | 180 | The time without load before the engine stops |
| fuel | `litres_per_hour`, `generator_watts` | | What the generator burns, and delivers to the equipment and the battery together |
| | `reserve_litres` | 10 | The engine is cooled and stopped at this level. Even across restarts, it waits for a level above this plus the gauge's tolerance |
| | `gauge_tolerance_litres` | 5 | How far the gauge may wobble **from top to bottom**. A gauge that errs by 4 L either way needs 8, or its swings are logged as losses and deliveries |
| | `burn_tolerance_percent` | 15 | How far the burn may run over, before a loss is flagged. Shedding and `status` add it to their forecast, which has no other margin |
| | `delivery_interval_seconds` | 259200 | How far off a delivery is taken to be if it's overdue or unannounced |
| equipment | `minor`, `major` | empty | Lists of `name` and `watts`, in the order that they're shed. Only minor ones are shed to save fuel |
| | `link` | | The `name` and `watts` of the link that serves other towers |
| | `off_percent`, on any item | `low_percent`, or `cutoff_percent` for the link | With no supply, the item is shed at this battery level or below. It's a whole number, at least `cutoff_percent` and below `start_percent` |

If the engine won't start, shedding sooner keeps calls up for longer. For example, `{"name": "lights", "watts": 300, "off_percent": 38}` goes off at 38%. It comes back with the grid, the generator or a battery above `start_percent`. **The order outranks the levels,** so an item that reaches its level takes all those before it along, and the link takes everything. `check` warns of each item that will go early.

### False battery readings
After 15 seconds of steady readings, a false one from 0 to 100 that lasts up to four seconds moves no relay. A lasting change is acted on within 15 seconds. In an outage, an unreadable battery starts a charge without that wait.

## What's proved, and what's only tested
`stet prove` checks the proofs, and `stet test --scripts` runs the tests.

### Proved
The proofs are about what the keeper decides and tells the relays, for any readings and any config. They can't show that a reading is true or that a relay obeys. Most of the exact statements are in src/rules.stet.

- **Switches.** The keeper connects the generator only after the grid's switch has read open for six seconds, and the other way round. A restart takes over a connected generator only if the grid's switch reads open.
- **The grid's line.** The fuel is never turned on while the generator's switch reads closed and the grid's doesn't read open. It's cut once one keeper has seen both closed for five seconds.
- **Starting.** When the battery needs a charge, good readings take the engine through each phase to the load, unless the holds, the attempt count, the reserve or the switches stand in the way.
- **Cranking.** Each crank is counted and saved before it begins, and the starter turns only while the engine reads stopped.
- **Timeouts.** No decision leaves the engine cranking, warming, loading or cooling past its timeout. A restart begins those timers again.
- **Warming and cooling.** The engine warms fully before it's connected, unless a restart finds it loaded. It cools fully before its fuel is cut, unless it reads stopped or both switches have read closed for five seconds.
- **Faults.** The generator is released as soon as its voltage is bad or unreadable. After a fault, the engine isn't warmed or loaded again until its fuel has been cut, unless there's a `reset`, or a restart before the failure is saved.
- **Brief returns.** The grid's return doesn't take a charging generator off the tower until it has lasted for `grid_return_seconds`.
- **The reserve.** After a stop at the reserve, the fuel isn't turned on until the level shows a refill, or there's a `reset` while the level is unknown.
- **Holds.** While the keeper knows of a hold, or can't read the holds, it turns on neither the fuel nor the starter. An engine that it knows to be held has fuel only to cool.
- **Load tests.** A `test` passes only if the generator read as carrying the tower for the whole time asked.
- **Shedding.** Equipment is told to go off in the configured order, with the link last. Only minor items go for fuel, and only as the forecast requires, or all of them if the level is unknown. With no supply, each item goes at its battery level, or sooner to keep the order.
- **Losses.** Within one set of fuel books, a fall in the level is flagged if it's more than the counted engine hours and the tolerances explain, and not otherwise.

Three more rules are proved of the real controller inside a hand-written model of restarts (src/restarts.stet and src/one_crank.stet). Cranking stops at the attempt limit, a saved stop at the reserve lasts, and one `test` cranks once at most. The model assumes that the config stays the same, that state/attempts.json is never lost, and that no two tests are asked for at the same instant. Damage to that file forgets a stop at the reserve.

### Only tested
Everything else is only tested, mostly against a model tower that fails the test if it's mistreated. src/scenes/ runs the whole program on a simulated machine, with a file for each subject. The scripts in test/ run the built program.

- Reading and writing the sensors' and relays' files is only tested, as are the medians that steady the fuel and battery levels, and so what's said above of false readings.
- So is the holds' file: that a hold outlasts a power cut, is obeyed within five seconds and survives the file's loss, and when `status` says STOPPED.
- So are waiting for a late driver, carrying on through a slow disk, and getting a `test` to the keeper.
- So are the forecast's match to a tower's burn, the counting of engine hours, the alarms, and all that the log and `status` say.
- Kills, power cuts and disk failures are tried on the real tasks, but only a sample of them.

The config's limits are checked each time that it's read.

## Known limits
These include the known exceptions to the rules in NOTES.md.

**The engine may run when it shouldn't.**
- A keeper that starts with no holds' file takes that for no holds, and may crank.
- If the holds are damaged and the keeper restarts while a held engine cools in an outage, that engine is warmed and loaded again. That can happen even if the grid is back.
- A keeper that's stopped, or that exits on a mistyped config, leaves a running engine unwatched. A bad config makes `hold` fail too.
- If the generator's switch is closed and the grid's can't be read, a run that's under way takes minutes to time out and stop. If only the generator's is stuck closed, the engine warms and cools under load.
- If state/attempts.json is deleted, the next keeper has a new set of attempts. If it's deleted, damaged or couldn't be saved, that keeper forgets a stop at the reserve.
- A restart can skip the rest after a run.
- Four seconds of a battery reading outside 0 to 100 can start a charge, because the battery then counts as unreadable. While it's unreadable, nothing more is shed for it, and the charge goes on until the grid is back. If the grid's switch has stuck, it goes on even then.
- A keeper that finds the fuel or the generator's relay on doesn't wait for the driver, and takes over after four seconds. A late driver can then cause shedding and a short run.

**The tower may lose power sooner.**
- A power cut that empties relays/ forgets what was shed. A restart that finds only the minor items off may bring them back early.
- With the grid's switch stuck open, a restart trusts the grid for 30 seconds. That ends a charge, and brings shed equipment back.
- During a stop at the reserve, the forecast counts fuel that the engine isn't yet allowed to use. So `status` may say `enough`, with nothing shed.
- If an item's relay can't be written, the link is kept or turned on, even at a flat battery, though the log and `status` call it shed.
- `test` leaves a good grid even if the battery is flat.
- A `load_timeout_seconds` near 10 can lock out a sound engine if the driver is slow.
- A keeper acts on its first reading, so a false one can start or end a charge, or begin a stop at the reserve. A gauge that comes back from silence is outvoted by its old readings for 15 seconds.
- A restart can't tell why an item is off. One that went for fuel may be blamed on the battery, and stay off after a refill. Moving a shed item later in the order sheds all those before it.

**The fuel books can be wrong.**
- An honest burn is flagged if `gauge_tolerance_litres` is 0, or if no keeper was running to count it. A gauge that reads 0 for over 15 seconds has the whole tank flagged.
- A theft can be hidden by damaged books, or by a delivery between two readings. A gauge that reads below 0 counts as unreadable, so that tank is neither flagged nor stopped at the reserve.
- Around a delivery, the account may not add up. A theft may show as a short delivery too, and a run's fuel may land in the next account.

**Some disk faults aren't ridden out.**
- A slow save only delays a crank, the log and `status`. But a stall in relays/ stops all control, and one in state/ can hold up a keeper that's starting. `hold` may wait too, and nothing is held until it says so.
- On a full disk the engine isn't cranked, and the alarm for that isn't seen until there's room.
