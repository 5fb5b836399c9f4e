# Reviews

## 2027-01-08, of ee1be80
I ran the built program in real time, against a stand-in driver whose sensors could be set or silenced. The config is demo/config.json, unless a case says otherwise. "With levels" adds an `off_percent` of 38 for the lights and 33 for the aircon.

These were right: each edge of the levels with kills in between; odd and cut-short configs, dates, job names and holds; 40 holds at once; a `reset` and then a kill; a damaged count; a theft while the keeper was down; four seconds of a false 0%; a hold and a kill during a test; two tests at once; and linked sensors/ and relays/ that appear late or are made again. I didn't try a full disk, a real power cut, a jump in the date, a huge config or a run of over five minutes.

### Bugs, worst first
1. **With the grid switch stuck open, a restart brings back what the battery shed, and ends a charge.**
   - Input: with levels, keep `grid_volts` at 230 and `grid_switch_closed` at 0. The engine won't fire, and the battery is at 10%. After 30 s the alarm says that the switches didn't connect the grid, and all four items are shed. Let the reading recover to 12%, and restart the keeper.
   - Right: all four stay off, as they do with no restart, since no supply has reached the tower. That's rule 16 in NOTES.md, and the ticket's first "must hold".
   - Seen: 10 s after the restart (`grid_return_seconds`), all four were `restored`. Three went off again 30 s later, and the backhaul stayed on. With a held engine, lights that went at 38% came back at 39% in the same way, and stayed on.
   - Also seen, with that switch and a sound engine charging at 45%: 10 s after a restart, the generator was released and cooled. The charge wasn't taken up again when the alarm came back, though it should go on to 90%.
2. **A restart turns the fuel on while the generator may be joined to the grid's line.**
   - Input: take out the config's `engine` section, for the default timings. relays/fuel is 0, but the engine still reads running at 230 V, as one does just after its fuel is cut. `generator_switch_closed` is 1, `grid_switch_closed` isn't being written, and the grid is at 230 V. Start the keeper, and keep those readings.
   - Right: the fuel stays off. By rule 1, the engine "isn't started, or kept running, while the generator's switch reads closed and the grid's doesn't read open". README.md called it proved that no run begins then.
   - Seen: after 4 s it wrote the fuel to 1, and logged `engine: warming` beside the alarm about those switches. The fuel stayed on for four minutes.
3. **During a stop at the reserve, fuel that the keeper won't use is called enough, and nothing is shed.**
   - Input: start with the grid up and 10 L. Announce a delivery in four hours, and pour in a can, to 15 L. After 35 s, take the grid to 0 V and the battery to 35%.
   - Right: `NOT ENOUGH`, with the lights and the aircon off (rule 6). The engine isn't allowed to run until the level is above 15 L, so none of that fuel will reach the tower.
   - Seen: no crank, `Shed      nothing`, and `Fuel      15.0 L, enough to reach the delivery without the grid`. The reserve's alarm was on the same page.
4. **The log and `status` say that the link is shed while it's on.**
   - Input: an outage at 9%, with the engine held. Once everything is shed, make relays/equipment_lights unwritable, as by putting a folder in its place.
   - Right: what's reported agrees with the link's relay. NOTES.md lets the link *stay* on when a relay can't be written, but here it was already off for the battery.
   - Seen: relays/equipment_backhaul went from 0 to 1, below the cutoff, with no `restored` line. `status` still said `Shed      lights, aircon, radios, backhaul`, and the only new alarm named the lights. If the relay is unwritable from the start, the log says `shed: backhaul` and the link never goes off.
5. **With `"gauge_tolerance_litres": 0`, an honest burn is flagged as a loss.**
   - Input: that setting, which is accepted, and an exact gauge that falls at 3 L an hour only while the engine runs. Run `test 60`.
   - Right: no loss, since the hours explain it all (rule 7).
   - Seen: some 60 lines of `FUEL LOSS: 0.0 L more than the engine can explain`, until 15 s after the engine stopped. The whole burn was booked as unexplained.

### Gaps for the owner to decide
Each of these was seen, and could hurt a site. NOTES.md or README.md names the first eight, and earlier tickets settled some of them.
- **A power cut that empties relays/ forgets what was shed,** and README.md advises keeping that folder in memory. At 12%, everything came on for 10 s, and the backhaul stayed on. This was settled before rule 16 was written.
- A restart that finds only the minor items off, as after a kill between two writes, brings them back at 26%.
- An `off_percent` of 30 on the link alone takes the radios and everything else at 30%. Only `check` warns of it.
- After a restart, the log can blame the battery for what the fuel shed. With no major equipment, it said `because the battery is low` at 80%. With levels, at 40%, it said the same, and the items stayed off after a refill to 300 L.
- A restart with a mistyped config exits and leaves a loaded engine running unwatched, even at 2 L. `hold` is refused too.
- Four seconds of a battery reading of 101 cranked the engine in an outage at 80%. README.md's "False battery readings" promises that no relay moves, and only NOTES.md gives this exception.
- A books.json that was cut short hid a theft of 50 L while the keeper was down. The log did say that the books began again.
- A gauge that reads 0 for 17 s has the whole tank flagged as lost, and no line takes that back.
- While the battery can't be read, nothing is shed for it. So if the engine is dead or held, the link gets no longer than the aircon.
- `status` said `STOPPED`, and exited 0, 12 s after the keeper was frozen and the engine started. It said `WAIT` by 16 s. README.md gives no such delay.
- If attempts.json is deleted, the next keeper cranks a new set of attempts, with no `reset` and no warning.
- If keeper.log is a link to another folder, neither the log nor the books are saved. Only stderr says so, and `status` has no alarm. A loss of 50 L was in `status`, and was gone without trace after a restart.
- If state/ is replaced by a copy while the keeper runs, `status` says that it isn't running, and a second keeper starts beside it.
