# Reviews

## 2027-01-09, second review, at 8c7e37a

Two bugs, both with clients that read slowly, which the first review didn't report trying. The first is serious. The code hasn't changed since that review, so its bug and its list still stand.

Both begin on site.json with the default limits. shore-1 takes all six machines, and starts the selector, blower-1 and doser-1. It then keeps moving one lever, with `set doser-1 rate 201`, `202` and so on, going round from 299 to 200. A *slow link* is a client that reads 960 bytes a second, as at 9600 baud, with a 2 KB receive buffer and 536-byte segments.

### Bug 1: the barge's stop waits behind the shore's old orders, for minutes

- **Input.** doser-1 falls behind the lever, in one of the ways below, and the barge then sends `stop all`. doser-1 does all that README.md asks of a machine: it confirms each order and sends heartbeats, and those go on being answered, so it has no reason to stop by itself.
- **Right answer.** doser-1 gets its stop promptly, however much the shore sent before. SPEC.md says that the barge's stop always gets through, README.md says that each order replaces all before it and that a stop arrives "during a flood from the shore", and NOTES.md's rule 4 says that the shore can't undo it.
- **What it did.** The barge got a plain `ok`, and blower-1 stopped in about 10 ms. doser-1 went on receiving the shore's old `run` orders, and **fed into a pipe with no air** until the stop came. The board showed it as `stopping busy locked`. The longer the lever has moved, the longer the wait.

| doser-1 | The shore's `set`s | It ran on for |
|-|-|-|
| Is on a slow link, and obeys at once | 50 a second for 20 s | 6.5 s |
| The same | 9160 in 10 s, each after the last one's `ok` | **221 s** |
| Is on a fast link, and takes 100 ms over each order | 20 a second for 10 s | 10 s |
| The same | 50 a second for 10 s | 40 s |
| The same | 5 a second, so it keeps up | 0.1 s |

In the second row, 209 KB had yet to leave the relay's socket and only 1 KB had reached doser-1, so no machine could have skipped ahead. On a fast link one could, but README.md doesn't say that it has to.

A lost desk's stop is held up too, against rule 5. In the fourth row, with shore-1 hanging up in place of the barge's stop, blower-1 stopped at its deadline of 15 s, and doser-1 only at 40 s.

### Bug 2: a slow desk doesn't skip to the latest, and is shown an old board

- **Input.** The barge is on a slow link, and pings every second. shore-1 sends 50 `set`s a second for 10 s, and then `start blower-3`.
- **Right answer.** The barge soon sees blower-3 running. README.md says "A slow reader skips to the latest."
- **What it did.** The barge was sent all 1000 of doser-1's lines, as many as a fast desk. Its board showed blower-3 as `stopped` for **44 s** after it had started, with no warning. In another run, its `stop all` stopped doser-1, but the `ok` took 45 s.

### For the owner to decide

1. **A status that's out of range is thrown away, even if it says `running`.** A stopped doser-1 reported `running rate=501`, and got `bye bad-status` and no stop order. The board showed `stopped offline`, north stayed `clear`, and `set selector pen 5` got `ok`. Likewise blower-1, set to 100, was dropped for reporting 101, which ended the meal with north loaded.
2. **A misspelled pipe in the site file turns off the pen's guard.** With the selector on `nroth`, a pipe that nothing else is on, the relay started with no warning. `set selector pen 5` then got `ok` while north was feeding.

### What else was tried

All of it was on the built program, over real sockets, and showed nothing wrong.

- A site with a doser and a blower that are each on two pipes, and two selectors: `finish`, a blower's stop, and losing a blower, a selector or the desk.
- Freezing the relay for 3 s and 12 s during a meal, with a stop from the barge waiting. A barge that sends its stop with its `hello`, and closes its sending side.
- Site files that are cut short, empty or doubled, or have a misspelled or repeated key, a fraction or a byte order mark. Odd and huge silence limits.
- 256 running machines on the same 16 pipes, with the longest names, each reporting new values for 16 settings up to 20 times a second, while two desks were guided. Nobody was dropped, `stop all` reached every machine in about 10 ms, and memory stayed under 30 MB.

## 2027-01-09, at 398edee

One small bug, in the check of the tokens at start-up. None was found in holding, handing over, releasing, air, feed or stopping.

### Bug: the relay starts with a token that can never sign in

- **Input.** Start it on site.json with `barge:correct horse battery staple` in `TOKENS`, and ordinary tokens for the rest. shore-1 takes blower-3 and starts it. The barge sends `hello barge correct horse battery staple` and `stop all`.
- **Right answer.** Either the relay refuses to start and names the barge, as it does for a missing token, or the barge signs in and blower-3 is told to stop. README.md says that the tokens are checked at start-up, and doesn't rule out a space. SPEC.md says that the barge's stop always gets through.
- **What it did.** It started with no warning, answered the right token with `bye denied`, and logged nothing about it. blower-3 stayed on `order 2 run speed=60`, and the barge had no way to stop it. A token of 1100 bytes is accepted at start-up too, and its `hello` gets `bye bad-line`.

### For the owner to decide

README.md or NOTES.md allows each of these, and each was seen on site.json. The first three aren't among README.md's limits.

1. **Feeding goes on through a selector that the barge has stopped.** With north feeding, the barge's `stop selector` leaves doser-1 and blower-1 running. The shore can then start blower-2 and doser-2 as well, through the locked selector. A crew that has stopped it to clear a jam may not expect that.
2. **A pipe can be shown clear after about half a purge.** With the default limits, blower-1 went silent 5.4 s into its 10 s purge. North was shown `clear` at 10 s, and stayed so when the blower was lost at 10.4 s. `set selector pen 5` then got `ok`.
3. **A selector that turns or vanishes during a meal stops nothing.** When it reported pen 5 in place of 3, doser-1 fed on, now into another pen. doser-1 also fed on when a stopped selector hung up, and when it came back at pen 7.
4. **An order can undo a machine's own change, even just after a handover.** blower-3 was turned from 60 to 20, and before that status arrived, shore-2 took it and repeated its lever at 61. It was sent `run speed=61`. Likewise the barge's `stop selector` ordered pen 5 on a loaded pipe, when the selector had just moved to 6.
5. **A restart forgets locks and feed.** After the barge's `stop all` during a meal, and a restart, the shore can take the machines, turn the selector and start a blower. A shutdown during a meal hangs up on every machine at once, with no purge.
6. **A doser can start just ahead of a dip in the air.** `set blower-1 speed 10`, `set blower-1 speed 60` and `start doser-1` all get `ok`. It's stopped when the dip is reported.
7. **A doser that's lost while running holds up the other pipe.** Until it's back, north stays loaded and `cleared north` gets `no dosing`, so the selector can't start or turn for south either.

### What was tried

All of it was on the built program, over real sockets.

- Lines: CRLF, tabs, empty, cut short, 1024 bytes and longer, and odd numbers. Sites with no machines, no settings, a repeated pipe, no purge time, and names such as `nobody` and `ok`. Odd tokens.
- `release` on idle and running pipes, and then losing the desk. A purge during heartbeats, repeated `finish` and the loss of other clients.
- The barge's stop after a line that's too long, split across its `bye`, just before hanging up, after 200 wrong tokens, and with 1000 strangers on a relay that has 1024 descriptors. It arrived each time.
- Three desks and six machines acting at random and at once for 40 s, with trips and reset connections (360,000 commands), and 2 million `set`s on one connection. There was no panic or wrongly dropped client, and memory stayed under 4 MB.
- Two sites of 256 machines with 16 settings each, with the default silence limit, heartbeats and two desks being guided. The barge's `stop all` reached every machine in 20 ms, and memory stayed under 30 MB.
