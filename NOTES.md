# Notes

## Rules that must always hold
1. A machine has at most one operator, and nobody else can start it or change its settings.
2. Machines that share a running pipe have the same operator.
3. I only get a machine when my controls match it. A handover changes no setting of any machine, whatever statuses are still on their way.
4. A stop from the barge always gets through, whoever holds control, and the shore can't undo it.
5. When a desk is lost, everything that it was running stops, in order and within a fixed time.
6. A lever that has come adrift from its machine moves nothing until it's back within tolerance.
7. The shore changes no setting of a machine that the barge has locked.
8. No doser is left with an order to run while one of its pipes has no air.
9. No desk changes a selector's setting while one of its pipes is loaded.
10. Only a full purge, or the barge's word, clears a loaded pipe.
11. Only a machine's holder can release it, and a `release` gives no desk a machine.
12. A `release` sends no order, and changes no setting or lock.
13. A stop never waits for a confirmation, or behind a backlog that grows with the commands before it.
14. No doser is left with an order to run once a selector on its pipes has turned or been lost.
15. A machine that says it's running is never left on the board as stopped.

## Other rules
- A pipe runs from when any machine on it is told to start until they've all said that they have stopped. A machine on several pipes makes them all run.
- To start a machine, a desk has to hold every machine on its pipes.
- An offline machine blocks its pipes, since nobody knows that it has stopped. Nothing on them can start, and while they run they can't change hands. That can idle other pipes through a selector.
- `start` and `stop` act on just the machine that's named, except that a pipe that loses its air has its running dosers told to stop at once. That locks nothing and stops nothing else, and they don't restart when the air returns.
- A selector's stop or start, where it is, leaves its dosers running. If it reports the board's setting again after a turn, they stay stopped.
- Any line from a machine counts as a status, so a refused one is believed if its third word is `running`, even if its first isn't `status`. Of a line that's too long, only what has arrived is looked at. One that's never finished says nothing.
- A blower with no floor gives air at any setting. A doser that's on no pipe needs no air.
- A blower's air goes by the board and its latest status alone, even while an earlier order below its floor may still be on its way.
- A winding-down blower that dials in again gives air only once it has confirmed its order to run on the new connection.
- A `start` of a doser that's already running gets `ok`, even while a selector is busy.
- A break in the air, or a doser that moves, starts a purge over. A purge that's complete counts, even if the air ends before the next check of the time.
- With `purge_seconds` at 0, a loaded pipe still needs an instant of air to clear, so an emergency stop leaves it loaded.
- A `set` that leaves a selector where it is gets `ok`, even while a pipe is loaded. One that got `no loaded` is never carried out later.
- The shore's `stop` sends no order to a locked machine, and gets the same reply as if it had. The barge's always sends one.
- A machine that has just tripped or dialed in can't be started until it has confirmed its stop order. Until then `start` gets `no stopping`.
- Levers have to match even for a machine that's stopped, or that nobody holds. After a handover, the machines stay where they are until a lever is next reported.
- A machine may change its own settings, and the relay believes it.
- A lever that skips from one side of its window to the other, with no report inside it, still doesn't match.
- The barge's lock stays until the barge lifts it, so the crew has to unlock the machines before they leave.
- The barge may set a locked machine that it holds, and a locked machine may change hands.
- A `set` that was accepted just before the barge's stop stands, and the stop order carries it.
- A handover needs no consent from the holder.
- A desk has one request at a time. A request never transfers anything by itself, and `take` works without one.
- `release` gives up just the machine that's named, and only while it's `stopped` and none of its pipes is running. A stopped machine on a running pipe gets `no shared-pipe`, and `release all` keeps it. Nothing on its pipes can then start until one desk holds them all again.
- A lost desk's levers and request are forgotten, and its machines are held by nobody.
- A client that dials in again replaces its old connection, which counts as lost. Replies that were still waiting for the old one's link aren't sent.
- A stop that comes late, on a connection that the barge has lost, is obeyed even if the barge has unlocked or started that machine since, on its new one.
- An ordered stop is dosers, then blowers, then selectors. A blower waits until the purge time has passed since its dosers stopped, and also until its pipes are clear, so `cleared` doesn't cut the first wait short.
- `finish` begins an ordered stop. The holder keeps the machines, nothing is locked, and repeating it puts off no deadline. It gets a plain `ok` even if a machine is offline.
- An ordered stop runs to its end even if another desk takes over, and nothing can start beside a machine that's winding down.
- If earlier machines don't confirm, or a pipe doesn't clear, an ordered stop ends a blower after the purge time plus 5 s, and a selector 5 s later. That may leave a pipe loaded. The purge time can be up to an hour.
- A machine that trips, or is lost while it may be moving, triggers an ordered stop of all that's tied to it. Its holder keeps them. A trip is when a machine that's `running` says that it has stopped.
- A trip may stop less than a lost machine does. If the last machine moving on a pipe trips, that pipe ties nothing any more, and other pipes through its selector go on feeding. If the same machine is lost, they stop too.
- A machine that starts by itself is told to stop at once. All that's tied to it stops in order, and is then held by nobody.
- A desk is dropped if its connection's buffers are full and it accepts no output for the silence limit, or if it has 64 KB of replies waiting. It isn't dropped sooner for reading nothing, since it can't be told from a slow one.
- A repeated stop may wait half a second, if the machine is more than two orders behind. The last of those is then a stop already.
- Each token of a desk or a machine has to fit in its `hello`, even a spare one. A token for a name that isn't on the site needn't.
- The relay saves nothing. After a restart nobody holds anything, and a machine that dials in running is told to stop at once.
