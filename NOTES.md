# Notes

## Open questions
- **What hardware is there?** The spec names none. The keeper reads sensors from files and sets relays by writing files, and the site's I/O driver connects those to the wires.
- **What if a crank can't be counted, because the disk is full or the saved count is damaged?** The limit has to hold across restarts, so the keeper doesn't crank, even if the tower then goes dark.
- **May the link be shed to save fuel?** We took it that it may not. It goes only when the battery is about to be ruined.

## Rules that must always hold
1. The generator is never connected until the grid switch is confirmed open, and the grid is never connected until the generator's switch is.
2. Cranking stops at the attempt limit, even across restarts and power cuts.
3. Equipment is shed in the configured order, and the link serving other towers goes last.
4. Cranking, warming, loading and cooling each end by their timeout.
5. A brief return of the grid never stops the generator.
6. If the fuel won't last until the next delivery, minor equipment is switched off, and no more of it than has to be.
7. Fuel that the engine's hours don't explain is flagged in the log, and fuel that they do explain isn't.
