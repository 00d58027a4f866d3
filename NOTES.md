# Notes

There are no open questions. README.md explains the words that are used here.

## Rules that must always hold
1. A machine has at most one holder, and nobody else can start it or change its settings.
2. Machines that share a running pipe have the same holder.
3. A desk gets a machine only when its levers match it. A handover changes no setting of any machine, whatever statuses are still on their way.
4. Only a machine's holder can release it. A `release` gives no desk a machine, sends no order, and changes no setting or lock.
5. A lever that has come adrift from its machine moves nothing until it's back within tolerance.
6. A stop from the barge always gets through, whoever holds control. The shore can't undo it, or change a setting of a machine that it has locked.
7. A stop never waits for a confirmation, or behind a backlog that grows with the commands before it.
8. When a desk is lost, everything that it was running stops, in order and within a fixed time.
9. No doser is left with an order to run while one of its pipes has no air, or once a selector on its pipes has turned or been lost.
10. No desk changes a selector's setting while one of its pipes is loaded.
11. Only a full purge, or the barge's word, clears a loaded pipe.
12. A machine that says it's running is never left on the board as stopped.

## Other rules
- A handover needs no consent from the holder, and a locked machine may change hands. Levers have to match even for a machine that's stopped, or that nobody holds.
- A desk has one request at a time. A request never transfers anything by itself, and `take` works without one.
- A refused `set` is never carried out later. One that was accepted just before the barge's stop stands, and the stop order carries it.
- `start` gets `no stopping` beside a machine that's winding down, and for one that has yet to confirm a stop, including the one that follows a trip or dialing in.
- An ordered stop runs to its end even if another desk takes over.
- `finish` gets a plain `ok` even if a machine is offline.
- A blower with no floor gives air at any setting. A doser that's on no pipe needs no air.
- A winding-down blower that dials in again gives air only once it has confirmed its order to run on the new connection.
- A purge that's complete counts, even if the air ends before the next check. With `purge_seconds` at 0, a loaded pipe still needs an instant of air, so an emergency stop leaves it loaded.
- Any line from a machine counts as a status, so a refused one is believed if its third word is `running`, even if its first isn't `status`. Of a line that's too long, only what has arrived is looked at. One that's never finished says nothing.
- A client that dials in again replaces its old connection, which counts as lost. Replies that were still waiting for the old one's link aren't sent.
- A stop that comes late, on a connection that the barge has lost, is obeyed even if the barge has unlocked or started that machine since, on its new one.
- Even a spare token of a desk or a machine has to fit in its `hello`. A token for a name that isn't on the site needn't.
