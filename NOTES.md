# Notes

## Rules that must always hold
README.md gives their exceptions, under "Known limits".

1. The generator is never connected until the grid switch is confirmed open, and the grid is never connected until the generator's switch is. While the generator's switch reads closed and the grid's doesn't read open, the engine isn't kept running, and nothing turns its fuel on, not even a restart or a `reset`. It never keeps its fuel once both have read closed for five seconds.
2. Cranking stops at the attempt limit, even across restarts and power cuts. No restart gives back a failed start's attempt.
3. Equipment is shed in the configured order, and the link serving other towers goes last.
4. Cranking, warming, loading and cooling each end by their timeout.
5. A brief return of the grid never stops the generator.
6. If the fuel won't last until the next delivery, minor equipment is switched off, but only as much as that takes.
7. Fuel that the engine's hours don't explain is flagged in the log, and fuel that they do explain isn't.
8. The generator is released as soon as its voltage is out of range or can't be read.
9. The engine warms before it takes the load, and cools without load before it's stopped, unless two closed switches stop it (rule 1).
10. Among steady battery readings, a brief false one never switches off the link.
11. No restart lets an engine that stopped at the reserve run again sooner.
12. Once the keeper has seen a hold, nothing turns the fuel or the starter on until that job is released: no flat battery, `reset`, `test`, restart, power cut or command for another job.
13. One `test` causes one crank at most, even across restarts.
14. Equipment that went off for the battery doesn't come back just because the reading recovers a little, or the keeper restarts.
15. No save, however slow, holds up the sensors, the holds or the relays.
16. However late the driver first appears, the relays move as if the keeper had started just after it.

## Other rules
### Attempts
- A crank that can't be counted isn't made, even if the tower then goes dark.
- A start is also good if the generator is running with its voltage when the keeper that began the run no longer needs it. One that a restart finds stays counted until it has carried the load for `prove_seconds`. A stall, or a timeout in warming or loading, leaves the attempt counted.
- Neither time nor the grid's return gives attempts back. A crash just before a crank may cost one.
- A damaged attempt count is taken to be at the limit, and needs a `reset` after the keeper has started. If the disk gives an error when the count is read, or the count is damaged and the last `reset` can't be read, the keeper exits, to be restarted.

### The engine
- The engine counts as running if its sensor says so, or the generator gives `min_volts` or more. If it becomes unreadable during a crank, the crank ends and it's taken to have fired.
- An engine that's running when the keeper starts, or when it's needed, is taken over without a crank, unless the switches (rule 1), a failed run, the reserve or the holds keep its fuel off. Its hours count, whoever started it.
- A voltage that's too high under load is a fault at once. After one that's low or unreadable, the generator takes the load again if it can. Those tries share one load timeout, which starts afresh once the generator has held the load for that long without a break.
- A failed run is remembered until the engine reads stopped, a new run begins or there's a `reset`. A restart doesn't show its FAULT again.
- `run_timeout_seconds` counts from when the charge was first needed, including any hours that were held, or without fuel or attempts.

### Starting and stopping the keeper
- Stopping the keeper ends a crank, and leaves every other relay as it is. `run` turns the starter off even if the config or state/ is broken, unless another keeper has the site.
- A restart that finds the engine running, or anything shed, doesn't trust the grid until the return time has passed. If it can't read the engine, it takes it to be running if its fuel was left on, and warms it again, or cools it if that run had failed.
- Until the driver appears, holds and deliveries are taken as usual, a test fails, and a `reset` waits. The sensors' alarms begin after four seconds. There's no alarm about a relay, and nothing is shed, even if an earlier keeper had seen the driver.

### The switches
- The tower is left on the grid whenever the generator isn't taking the load, even if the grid is down, or its voltage is too low or too high.
- While the generator's switch can't be read, or its relay can't be written, the tower isn't taken off the grid, and each start ends at the load timeout. Nor is the grid reconnected, even if the tower then goes dark.
- Two closed switches raise a FAULT only if the fuel was on. Like any other, it's shown until the next start, `reset` or restart, while the alarm lasts as long as the overlap. The engine may start again once it has rested and a switch has opened, with no `reset`.
- If the grid is steady but its switch hasn't read closed for 30 seconds, the keeper raises an alarm and acts as in an outage. Once the generator has the tower, that switch isn't tried again until the charge ends. Time for which a test has the tower off the grid doesn't count.

### Readings
- A reading is used until its file is four seconds old, even if the date jumps meanwhile.
- The fuel level is the median of the last 30 seconds in which the gauge could be read, and is unknown after 30 seconds of silence. The books take a level only if the gauge could be read for 15 of the last 30 seconds.
- The battery's level is the median of the last 20 seconds in which it could be read, and is unknown as soon as it can't be. After a long silence it stays unknown for ten seconds, unless it reads as it did before. A new keeper sheds and restores nothing for that level until it has been read for ten seconds. `status` shows the latest reading, and not the median.
- An unreadable grid counts as down, and an unreadable gauge doesn't stop the engine. So a driver that's away for a few seconds can cause a short run.

### Fuel and shedding
- The fuel forecast assumes no grid until the delivery. It leaves out the battery's charge, and is made again at every step. Nothing is shed while the grid is steady.
- While the battery can't be read, `status` judges the fuel by an engine that never stops. That doesn't change what's shed.
- Equipment that was shed for fuel comes back once there's a gauge's tolerance to spare.
- After a restart, it takes 15 seconds of readings to end a stop at the reserve. An engine that the restart finds with its fuel on isn't loaded, but is warmed and cooled again before it stops.
- A `reset` that couldn't be recorded is taken again by the next keeper.
- A restart assumes that an item is off for both the fuel and the battery wherever it could be either. Minor items that go at `low_percent` are taken to be off for fuel alone if the last of the items that go with them is still on, and no major one is off.
- The log gives each shed item its own reason, and the battery if both apply. After a restart it gives the fuel for minor items that the fuel keeps off, if the battery reads above `start_percent` and more than the link is on.
- Equipment whose relay can't be written is passed over.

### The log and the books
- The log has a reconciliation after each run of a minute or more, and at least daily, as soon as the gauge can be read.
- A flagged loss is the gauge's fall less the most that the engine may burn, so it can be out by the gauge's tolerance. A long theft may be flagged in several parts. A crash may flag a loss twice.
- Fuel books that can't be read, whether for damage or a disk error, are begun again, and the log says so.
- The log is never trimmed, and may be rotated by renaming it. While the disk fails, 100,000 lines wait in memory, and later ones are counted and dropped.

### Holds
- The keeper reads the holds twice a second, and logs the changes that it sees. So it logs each standing hold again when it starts, and not a release that came while it was down.
- The holds count as unreadable after one failed read, or four seconds without an answer. The jobs that the keeper last saw still hold. If it saw none, a run that's under way goes on.
- `hold`, `release` and `test` take a missing file for no holds only if no keeper is running, or it agrees within two seconds. So a site's first hold is refused while its keeper can't lock state/unheld.lock.
- A crank that a hold ends stays counted, raises no FAULT, and is followed by a rest. If the engine may have fired, it cools first. A hold cuts a warming short.
- A hold doesn't end the need for a charge, so one that it interrupted goes on after the release.

### Load tests
- If the engine is already running for a charge, or was started by hand, the test uses that run.
- A test fails once anything but a cooling or a rest has stood in its way for ten seconds, even during one of those. That includes a keeper that was too held up to see the request.
- Any break in carrying the tower is a dropped load, even a sag that a charge would ride out.
- The keeper logs `test: requested` when it takes a test. One that's replaced gets no verdict.
- A test that a restart ends is failed by the next keeper, at that time. So is one whose verdict couldn't be saved, or was lost with a damaged attempt count.
- A keeper that finds the engine running for a test, or cooling after one, takes that for a charge only if one was under way. It still distrusts the grid, so it may shed, or charge a battery that's at its start level.
