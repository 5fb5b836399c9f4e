# Reviews

## 2027-01-08, of ee1be80
I ran the built program in real time, against a stand-in driver whose sensors could be set or silenced. The config is demo/config.json, unless a case says otherwise. "With levels" adds an `off_percent` of 38 for the lights and 33 for the aircon.

These were right: each edge of the levels with kills in between; odd and cut-short configs, dates, job names and holds; 40 holds at once; a `reset` and then a kill; a damaged count; a theft while the keeper was down; four seconds of a false 0%; a hold and a kill during a test; two tests at once; and linked sensors/ and relays/ that appear late or are made again. I didn't try a full disk, a real power cut, a jump in the date, a huge config or a run of over five minutes.

### Bugs, worst first
1. **With the grid switch stuck open, a restart brings back what the battery shed, and ends a charge.**
   - Input: with levels, keep `grid_volts` at 230 and `grid_switch_closed` at 0. The engine won't fire, and the battery is at 10%. After 30 s the alarm says that the switches didn't connect the grid, and all four items are shed. Let the reading recover to 12%, and restart the keeper.
   - Right: all four stay off, as they do with no restart, since no supply has reached the tower. That's rule 16 in NOTES.md, and the ticket's first "must hold".
   - Seen: 10 s after the restart (`grid_return_seconds`), all four were `restored`. Three went off again 30 s later, and the backhaul stayed on. With a held engine, lights that went at 38% came back at 39% in the same way, and stayed on.
   - Also seen, with that switch and a sound engine charging at 45%: 10 s after a restart, the generator was released and cooled. The charge wasn't taken up again when the alarm came back, though it should go on to 90%.
2. **A restart turns the fuel on while the generator may be joined to the grid's line.**
   - Input: take out the config's `engine` section, for the default timings. relays/fuel is 0, but the engine still reads running at 230 V, as one does just after its fuel is cut. `generator_switch_closed` is 1, `grid_switch_closed` isn't being written, and the grid is at 230 V. Start the keeper, and keep those readings.
   - Right: the fuel stays off. By rule 1, the engine "isn't started, or kept running, while the generator's switch reads closed and the grid's doesn't read open". README.md called it proved that no run begins then.
   - Seen: after 4 s it wrote the fuel to 1, and logged `engine: warming` beside the alarm about those switches. The fuel stayed on for four minutes.
3. **During a stop at the reserve, fuel that the keeper won't use is called enough, and nothing is shed.**
   - Input: start with the grid up and 10 L. Announce a delivery in four hours, and pour in a can, to 15 L. After 35 s, take the grid to 0 V and the battery to 35%.
   - Right: `NOT ENOUGH`, with the lights and the aircon off (rule 6). The engine isn't allowed to run until the level is above 15 L, so none of that fuel will reach the tower.
   - Seen: no crank, `Shed      nothing`, and `Fuel      15.0 L, enough to reach the delivery without the grid`. The reserve's alarm was on the same page.
4. **The log and `status` say that the link is shed while it's on.**
   - Input: an outage at 9%, with the engine held. Once everything is shed, make relays/equipment_lights unwritable, as by putting a folder in its place.
   - Right: what's reported agrees with the link's relay. NOTES.md lets the link *stay* on when a relay can't be written, but here it was already off for the battery.
   - Seen: relays/equipment_backhaul went from 0 to 1, below the cutoff, with no `restored` line. `status` still said `Shed      lights, aircon, radios, backhaul`, and the only new alarm named the lights. If the relay is unwritable from the start, the log says `shed: backhaul` and the link never goes off.
5. **With `"gauge_tolerance_litres": 0`, an honest burn is flagged as a loss.**
   - Input: that setting, which is accepted, and an exact gauge that falls at 3 L an hour only while the engine runs. Run `test 60`.
   - Right: no loss, since the hours explain it all (rule 7).
   - Seen: some 60 lines of `FUEL LOSS: 0.0 L more than the engine can explain`, until 15 s after the engine stopped. The whole burn was booked as unexplained.

### Gaps for the owner to decide
Each of these was seen, and could hurt a site. NOTES.md or README.md names the first eight, and earlier tickets settled some of them.
- **A power cut that empties relays/ forgets what was shed,** and README.md advises keeping that folder in memory. At 12%, everything came on for 10 s, and the backhaul stayed on. This was settled before rule 16 was written.
- A restart that finds only the minor items off, as after a kill between two writes, brings them back at 26%.
- An `off_percent` of 30 on the link alone takes the radios and everything else at 30%. Only `check` warns of it.
- After a restart, the log can blame the battery for what the fuel shed. With no major equipment, it said `because the battery is low` at 80%. With levels, at 40%, it said the same, and the items stayed off after a refill to 300 L.
- A restart with a mistyped config exits and leaves a loaded engine running unwatched, even at 2 L. `hold` is refused too.
- Four seconds of a battery reading of 101 cranked the engine in an outage at 80%. README.md's "False battery readings" promises that no relay moves, and only NOTES.md gives this exception.
- A books.json that was cut short hid a theft of 50 L while the keeper was down. The log did say that the books began again.
- A gauge that reads 0 for 17 s has the whole tank flagged as lost, and no line takes that back.
- While the battery can't be read, nothing is shed for it. So if the engine is dead or held, the link gets no longer than the aircon.
- `status` said `STOPPED`, and exited 0, 12 s after the keeper was frozen and the engine started. It said `WAIT` by 16 s. README.md gives no such delay.
- If attempts.json is deleted, the next keeper cranks a new set of attempts, with no `reset` and no warning.
- If keeper.log is a link to another folder, neither the log nor the books are saved. Only stderr says so, and `status` has no alarm. A loss of 50 L was in `status`, and was gone without trace after a restart.
- If state/ is replaced by a copy while the keeper runs, `status` says that it isn't running, and a second keeper starts beside it.

## 2027-01-08, a second review, of 73e2dd6
The code is the same, so all of the above is still open. I looked where that review didn't, again with the built program, a stand-in driver and demo/config.json. "Default timings" takes out its `supply` and `engine` sections. The disk's stalls and errors were injected by strace, and a limit on file size stood in for a full disk.

These were right: a disk that fills and is then freed; a start on a full disk; a hold during a crank with 12 s syncs on one core; a sensor that's a pipe; a log that's renamed or emptied; a linked config.json and state/; a delivery in 9999; 2,000 items; and a whole 14-minute cycle with default timings, a flickering grid and a wobbling gauge. Memory stayed under 5 MB for half an hour. I didn't try a real power cut or a jump in the date.

### Bugs, worst first
1. **One slow rename in state/ freezes the whole keeper, with the starter or the fuel on.**
   - Input: an outage at 35%, an engine that won't fire, and a `crank_timeout_seconds` of 10. On a new site, run the keeper under `strace -f -e trace=renameat -e inject=renameat:delay_enter=30s:when=2`, which stalls one save of books.json. After 8 s, run `hold belt`.
   - Right: the crank ends within five seconds of the hold, and by its timeout in any case (rule 4). The sensors, the relays and the holds could all be read and written throughout.
   - Seen: relays/starter stayed at 1 for 30 s, 23 s of them after the hold was confirmed. Only a driver that drops a stale starter, as README.md advises, would have ended it.
   - Also seen, with a sound engine and `when=8`, which stalls status.txt: both switches read closed for 34 s before the fuel was cut. Rule 10 allows five.
   - Also seen, with default timings, a good grid and 80%: a stall of just 5 s raised an alarm for every sensor, cranked the engine and moved the tower to the generator.
2. **If holds.json is lost, one job's `hold` ends another's, and the engine then cranks.**
   - Input: an outage at 35%, with the keeper running and `hold belt` logged. Remove state/holds.json. `status` still says `belt: STOPPED`, with the alarm. Run `hold oil`, and then `release oil`.
   - Right: belt still holds, since this keeper saw it and nobody released it (rule 13). NOTES.md says that a file that vanishes while a job holds counts as unreadable, and that `hold`, `release` and `test` then exit 1 and change nothing.
   - Seen: `hold oil` exited 0, the log said `released: belt`, and the alarm cleared. `release oil` said `No holds are left`, and the starter came on a second later. Before that, with belt held, `test 5` exited 0, though the keeper then failed it.
3. **A keeper that starts over four seconds before the driver opens a working grid's switch, and may never close it.**
   - Input: start the keeper with no sensors/ or relays/, as after a boot. Start the driver 6 s later, with relays/grid_switch at 1, that switch closed, 230 V and 100%. Don't write `generator_switch_closed`.
   - Right: the tower stays on the grid, as it does if the driver is only 3 s late. README.md says that the keeper "lets go of the grid only to load a generator whose switch reads open, or because that switch reads closed".
   - Seen: it wrote relays/grid_switch from 1 to 0 at once. With default timings, both switches were still open nearly six minutes later, and after a restart too. That leaves the tower on its battery beside a steady grid.
   - Also seen, with demo/driver.sh, every sensor sound and default timings: the grid was dropped for about 7 s. The engine was cranked at 80%, and carried the tower for nearly four minutes.
4. **A restart while the engine cools after a failed start gives all the attempts back.**
   - Input: set `attempt_limit` to 1 and `cool_seconds` to 20, and keep `generator_switch_closed` at 0. Run `test 10`, which fails with `the generator didn't take the load`. Restart the keeper while it cools. Once it has stopped, begin an outage at 35%.
   - Right: `1 of 1 used`, the limit's alarm and no crank, as with no restart. SPEC.md says that cranking stops at the limit "even across restarts", and NOTES.md that a timeout in loading leaves the attempt counted.
   - Seen: `0 of 1 used`, no alarm, and another crank with no `reset`.
   - Also seen, with no test: after a third such fault in an outage, a restart took `3 of 3` to `0 of 3` if the engine was held, or if the grid came back.
5. **The fuel account doesn't add up around a delivery.**
   - Input: with the engine stopped, the gauge reads 100, 200, 160 and then 260 L, about 40 s apart. That's two drums of 100 L, with 40 L drawn off in between. Wait six minutes.
   - Right: 200 L added, and 40 L used and unexplained, which explains the rise of 160 L.
   - Seen: `FUEL LOSS: 40.0 L`, `160.0 L delivered`, and `used 0.0 L, unexplained 40.0 L, added 160.0 L`. The same 40 L shows both as a theft and as a short delivery.
   - Also seen, at 60 L an hour, with `test 180` just after a refill: the run's reconciliation said `should burn 3.2 L; used 0.0 L`, and the next account said `ran 0.00 h` and `used 3.2 L`.
6. **A restart skips the rest after a run.**
   - Input: set `rest_seconds` to 60. In an outage at 35%, stall the engine after 5 s under load, and restart the keeper as soon as it's resting.
   - Right: no crank for 60 s. README.md calls that "the pause after a crank or a run".
   - Seen: it cranked 1 s after the restart.

### Gaps for the owner to decide
Each of these was seen. They follow the rules as written, or no rule covers them, but they could hurt a site.
- **A `load_timeout_seconds` of 10 is accepted, but can lock out a sound engine.** With a driver that cycles every 0.95 s and reports a switch one cycle after it moves, all three starts failed with `didn't take the load`. It depends on timing: other runs just made it.
- **A drained tank whose gauge reads -0.2 L counts as unreadable.** After a fall from 200 L, the only alarm named the sensor. No loss was flagged, and the engine was cranked and loaded.
- **A gauge that comes back is outvoted by its old readings for 15 s.** It went silent at 200 L and came back at 2 L. The keeper restored the lights and the aircon, said `200.0 L, enough`, and cranked.
- A restart while the engine cools after a surge connects that generator again, even at the attempt limit. The tower got 300 V a second time.
- Once the generator has taken over from a stuck grid switch, that switch isn't tried again until the charge ends. With the battery unreadable too, it doesn't end: the engine ran on past `run_timeout_seconds` and a `reset`, beside a steady grid and a mended switch.
- A keeper's first reading can end a charge. One second of 100% stopped one at 45%. One second of 10 L, in a tank with 15 L, began a stop at the reserve that stayed.
- After a hold that outlasts `run_timeout_seconds`, the charge stops at 41%.
- `test` takes the tower off a good grid with the battery at 0%. With a generator's switch that wouldn't close, it had no supply for 36 s.
- Moving a shed item later in the order, and restarting, sheds all before it. The radios went off at 35% `because the battery is low`, and stayed off.
- If the disk's syncs fail as the keeper starts, it exits with `the system reported an error`, so nothing is shed or switched. On a full disk it runs, but the alarm that it can't crank reaches neither the log nor `status` until there's room.
- A single sensor's or relay's file that's a link to another folder is never read or written. An alarm does name it.

## Since those reviews
The first review's bug 2 and the second's bugs 1 to 4 are fixed. So are two of the second's gaps: a restart no longer connects a generator whose surge was saved, and failing syncs no longer stop a keeper from starting. The rest is open.
