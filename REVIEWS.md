# Reviews

## 2027-01-09, at 398edee

One small bug, in the check of the tokens at start-up. None was found in holding, handing over, releasing, air, feed or stopping.

### Bug: the relay starts with a token that can never sign in

- **Input.** Start it on site.json with `barge:correct horse battery staple` in `TOKENS`, and ordinary tokens for the rest. shore-1 takes blower-3 and starts it. The barge sends `hello barge correct horse battery staple` and `stop all`.
- **Right answer.** Either the relay refuses to start and names the barge, as it does for a missing token, or the barge signs in and blower-3 is told to stop. README.md says that the tokens are checked at start-up, and doesn't rule out a space. SPEC.md says that the barge's stop always gets through.
- **What it did.** It started with no warning, answered the right token with `bye denied`, and logged nothing about it. blower-3 stayed on `order 2 run speed=60`, and the barge had no way to stop it. A token of 1100 bytes is accepted at start-up too, and its `hello` gets `bye bad-line`.

### For the owner to decide

README.md or NOTES.md allows each of these, and each was seen on site.json. The first three aren't among README.md's limits.

1. **Feeding goes on through a selector that the barge has stopped.** With north feeding, the barge's `stop selector` leaves doser-1 and blower-1 running. The shore can then start blower-2 and doser-2 as well, through the locked selector. A crew that has stopped it to clear a jam may not expect that.
2. **A pipe can be shown clear after about half a purge.** With the default limits, blower-1 went silent 5.4 s into its 10 s purge. North was shown `clear` at 10 s, and stayed so when the blower was lost at 10.4 s. `set selector pen 5` then got `ok`.
3. **A selector that turns or vanishes during a meal stops nothing.** When it reported pen 5 in place of 3, doser-1 fed on, now into another pen. doser-1 also fed on when a stopped selector hung up, and when it came back at pen 7.
4. **An order can undo a machine's own change, even just after a handover.** blower-3 was turned from 60 to 20, and before that status arrived, shore-2 took it and repeated its lever at 61. It was sent `run speed=61`. Likewise the barge's `stop selector` ordered pen 5 on a loaded pipe, when the selector had just moved to 6.
5. **A restart forgets locks and feed.** After the barge's `stop all` during a meal, and a restart, the shore can take the machines, turn the selector and start a blower. A shutdown during a meal hangs up on every machine at once, with no purge.
6. **A doser can start just ahead of a dip in the air.** `set blower-1 speed 10`, `set blower-1 speed 60` and `start doser-1` all get `ok`. It's stopped when the dip is reported.
7. **A doser that's lost while running holds up the other pipe.** Until it's back, north stays loaded and `cleared north` gets `no dosing`, so the selector can't start or turn for south either.

### What was tried

All of it was on the built program, over real sockets.

- Lines: CRLF, tabs, empty, cut short, 1024 bytes and longer, and odd numbers. Sites with no machines, no settings, a repeated pipe, no purge time, and names such as `nobody` and `ok`. Odd tokens.
- `release` on idle and running pipes, and then losing the desk. A purge during heartbeats, repeated `finish` and the loss of other clients.
- The barge's stop after a line that's too long, split across its `bye`, just before hanging up, after 200 wrong tokens, and with 1000 strangers on a relay that has 1024 descriptors. It arrived each time.
- Three desks and six machines acting at random and at once for 40 s, with trips and reset connections (360,000 commands), and 2 million `set`s on one connection. There was no panic or wrongly dropped client, and memory stayed under 4 MB.
- Two sites of 256 machines with 16 settings each, with the default silence limit, heartbeats and two desks being guided. The barge's `stop all` reached every machine in 20 ms, and memory stayed under 30 MB.
