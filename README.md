# Who Has the Feed Controls

This is a relay that decides who controls a fish farm's feeding machines. The machines and three control desks dial in to it over TCP. It forwards the commands of one desk for each machine, while the other desks watch. Another desk can take over in the middle of a meal, but only once its controls match the machines, so that nothing jumps. If a desk is lost, its machines stop in a safe order, and the barge can stop anything at any time.

## The farm, and the words for it

Feed travels from the barge to the fish pens through *pipes*, and there are three kinds of machine on them:

- A **doser** drops feed into a pipe.
- A **blower** blows air down the pipe, which carries the feed along.
- A **selector** is the valve that chooses which pen the feed goes to.

A machine has *settings*, such as a rate, a speed or a pen. The relay sends it numbered *orders*, which say whether to run and at what settings, and it confirms them with *statuses*. It may also change its own settings, and the relay believes it. It's *busy* while an order is unconfirmed, and *steady* once it has confirmed the latest.

People work at the *desks*, which are `barge`, `shore-1` and `shore-2`. The last two are *the shore*. Every desk is shown the **board**, which is the relay's record of each machine and pipe. A desk or a machine is *lost* when its connection ends or it goes silent.

The desk that commands a machine is its **holder**, and the others are *watchers*. Each desk has a *lever* for every setting. A *newcomer* is a desk that wants to become the holder, and the relay guides its levers until they match the board.

A pipe *runs* from when any machine on it is told to start until they have all said that they've stopped, and a machine on several pipes makes them all run. Machines are **tied** when a chain of running pipes joins them. Tied machines have one holder, and change hands together.

A stop from the barge **locks** a machine, so that the shore can't start or set it until the barge unlocks it.

## Running it

Build the relay with `stet build`. Then run this in bash, from the project's folder. The barge starts a blower, a shore desk takes it over while it runs, and the barge stops it. Each comment shows one of the lines that come back.

```bash
for name in barge shore-1 shore-2 doser-1 doser-2 blower-1 blower-2 blower-3 selector; do
  pairs+=",$name:demo-token-for-$name"
done
TOKENS=${pairs#,} tmp/main --listen 127.0.0.1:7400 --site site.json --silence-limit 10m &
sleep 1

# Play a blower and two desks. This sends a line on one connection, and prints what has come back.
exec 3<>/dev/tcp/127.0.0.1/7400 4<>/dev/tcp/127.0.0.1/7400 5<>/dev/tcp/127.0.0.1/7400
blower=3 barge=4 shore=5
say() { echo "> $2"; echo "$2" >&$1; while read -t 0.2 -u $1 line; do echo "    $line"; done; }

say $blower 'hello blower-3 demo-token-for-blower-3'
say $blower 'status 0 stopped speed=60'    # order 1 stop speed=60
say $blower 'status 1 stopped speed=60'
say $barge 'hello barge demo-token-for-barge'
say $barge 'set blower-3 speed 60'
say $barge 'take blower-3'
say $barge 'start blower-3'
say $blower 'status 2 running speed=60'    # order 2 run speed=60

say $shore 'hello shore-1 demo-token-for-shore-1'
say $shore 'request blower-3'
say $shore 'set blower-3 speed 30'         # guide blower-3 speed raise 58 62
say $shore 'take blower-3'                 # no unmatched
say $shore 'set blower-3 speed 60'         # handover blower-3 ready
say $shore 'take blower-3'                 # machine blower-3 shore-1 running steady free speed=60

say $barge 'stop blower-3'
say $blower 'status 3 stopped speed=60'    # order 3 stop speed=60
kill $!
```

- `--site` names a file like [site.json](site.json). It gives each machine's kind (`doser`, `blower` or `selector`), its pipes and its settings, and `purge_seconds`, which is how long a blower needs to clear a pipe and can be up to an hour. There can be 256 machines, each with 16 pipes and 16 settings. Values are whole numbers, within a billion of zero. A blower's setting may have a `floor`, the least value that carries feed, which has to be in its range.
- `TOKENS` needs a token for every desk and machine. Make real ones from 16 random bytes each. If one has white space, or would make its `hello` longer than 1024 bytes, the relay names that client and exits with code 2.
- `--silence-limit` is how long a client may go without sending a whole line before it's lost. The default is 5s.

## Air and feed

A doser runs only while its pipes have air. A blower gives air while it's online, is meant to be running, has confirmed its start, and is at or above each floor, both on the board and in its latest status. A pipe has air while any blower on it gives air, so one with no blower never has. When a pipe loses its air, its running dosers are told to stop at once.

A pipe is *loaded* with feed from when any doser on it may be moving. It's *clear* again once its dosers are all `stopped` and it has then had air for `purge_seconds` without a break, which is called a *purge*. The barge can also say that it has been `cleared` by hand. No desk can change the pen while a selector's pipe is loaded. After an emergency stop, a pipe stays loaded until it's blown out.

When a selector is lost, or reports any setting other than the board's, the running dosers on all its pipes are told to stop at once, even if it's busy. As with a loss of air, that locks nothing, changes no holder and stops nothing else, and only a `start` runs them again.

## Ordered stops

An *ordered stop* ends a meal without leaving feed in the pipes. A machine is `winding-down` while it waits for its turn.

1. The dosers are told to stop at once.
2. A blower stops once its dosers have been stopped for the purge time and its pipes are clear. The barge's `cleared` doesn't shorten the first of those waits.
3. A selector stops once its dosers have been stopped for the purge time and its blowers have stopped.

If a machine doesn't confirm or a pipe doesn't clear, a blower is stopped anyway at the purge time plus 5 s, and a selector 5 s later. That may leave a pipe loaded.

An ordered stop begins when a holder sends `finish`, or is lost. It also begins, for all that's tied to a machine, when that machine has a *fault*: it stops by itself while `running` (a *trip*), it starts by itself, or it's lost while it may be moving.

## The protocol

Each message is a line of up to 1024 bytes. A client begins with `hello NAME TOKEN`. Each line gets one reply, in order, which begins with `ok` or `no`. The relay's other lines can come at any time, and those that show a command's result come before its reply. When the relay hangs up, it says `bye` and one of `denied`, `silent`, `replaced`, `bad-line`, `bad-status`, `too-far-behind`, `full` or `shutdown`.

After a `bye` to the barge, the relay keeps that connection open for one more silence limit, unless it's shutting down. It obeys any stop that arrives there, and answers nothing. A stop that got no `ok` may still have been lost on the way, so dial in and repeat it.

### Desks

| A desk sends | To | Replies besides `ok` |
|-|-|-|
| `ping` | Show that it's still there | |
| `set MACHINE SETTING VALUE` | Report a lever, whenever it moves. The holder's is forwarded | The first that fits of `no out-of-range`, `ok noted` for a watcher, `no offline`, `no locked` for the shore, `no unmatched`, `no loaded` if it would change a selector that's on a loaded pipe |
| `request MACHINE`, `cancel` | Begin or end guidance | |
| `take MACHINE` | Take it, and all that's tied to it. No machine is sent an order | `no unmatched`, `busy`, `offline` |
| `release MACHINE` | Give it up, so that `nobody` holds it. No machine is sent an order | The first that fits of `no unknown-machine`, `no not-yours` even for the barge, `no moving` unless it's `stopped`, `no shared-pipe` while another machine on one of its pipes isn't `stopped` |
| `release all` | Give up each of its machines that can be released, and keep the rest. It gets `ok` even if there's none | |
| `start MACHINE` | Start it | `no not-yours`, `shared-pipe`, `locked`, `stopping`, `offline`. After those, a stopped doser gets `no air` unless all its pipes have air, and then `no busy` unless their selectors are steady |
| `stop MACHINE`, `stop all` | Stop at once what it holds, or from the barge anything. The shore's sends no order to a locked machine | `ok offline` if a machine can't be told until it's back; `no not-yours` |
| `finish MACHINE`, `finish all` | Begin an ordered stop of it and all that's tied to it, or of all that the desk holds. The desk keeps them | `no not-yours`, even for the barge |
| `unlock MACHINE`, `unlock all` | Let the shore start and set what the barge has stopped | `no barge-only` |
| `cleared PIPE` | Say that the crew has emptied it by hand | The first that fits of `no unknown-pipe`, `no barge-only`, `no dosing` while a doser on it isn't `stopped` |

A lever *matches* if it has been reported, is in range, and is within tolerance of the setting on the board. A holder's `set` is forwarded only if that lever matched just before the move, or its new value matches. So a matched lever can move any distance at once, but one that has come adrift moves nothing until it's back. It doesn't hinder another lever, a `start` or a `stop`. A lever's position is remembered even if its `set` is refused.

A machine can be released even if it's locked, busy or offline, but not from a running pipe, which always has one holder. The desk then watches it: its `set` gets `ok noted`, and it isn't guided without asking. Its levers are remembered, so it can `take` the machine back while they match. Requests stay as they are, and a loaded pipe stays loaded.

A line that can't be read gets `no bad-line`, `unknown-machine` or `unknown-setting`. If it names a lever, that lever matches nothing until it's reported again.

| A desk is sent | Which says |
|-|-|
| `machine NAME HOLDER MOTION LINK LOCK SETTING=VALUE…` | HOLDER is a desk or `nobody`. MOTION is `stopped`, `running`, `winding-down` (awaiting its turn in an ordered stop) or `stopping`. LINK is `steady`, `busy` (an order is unconfirmed) or `offline`. LOCK is `free` or `locked` |
| `pipe NAME AIR FEED` | AIR is `air` or `still`. FEED is `loaded` or `clear` |
| `request DESK MACHINE…` | What that desk would take, or `none` |
| `guide MACHINE SETTING ADVICE LOW HIGH` | Where a lever has to be. ADVICE is `report`, `raise`, `lower` or `matched` |
| `handover MACHINE STATE` | `ready`, or why a `take` would be refused |

A desk gets these when it signs in, and then each one as it changes. A slow reader skips to the latest, so its lag doesn't grow while a lever keeps moving. A desk that has made a request gets a `guide` for each lever of those machines, and a `handover`. Such a `guide` stands while its machine is in that desk's latest `request` line, and a `handover` while its machine is the first there. So go by that line, since a new request doesn't repeat what still stands.

A holder gets a `guide` without asking for each lever that doesn't match, and again as it changes. It's told `matched` once, when the lever matches again, and a lever that goes on matching gets no more. These guides stand while the desk holds the machine, and leave its request alone.

### Machines

A machine is sent `order NUMBER run|stop SETTING=VALUE…`. Each order replaces all before it, so numbers may be skipped. Once two are unconfirmed, a start or a new setting waits, and the machine gets the latest when it confirms one. A stop never waits for a confirmation. A machine has to:

- Send `status NUMBER running|stopped SETTING=VALUE…` after `hello`, after each order or change, and as its heartbeat. NUMBER is the last order that it has finished carrying out on this connection, or 0. Settings go in the site file's order.
- Stop by itself if the connection ends or its statuses go unanswered, since then the relay can't stop it. That includes when the relay shuts down.
- After stopping by itself, ignore `run` until it has had a `stop`.

A status that can't be read, is out of range or confirms an order out of turn gets `bye bad-status`, and its settings are ignored. But if its third word is `running`, that much is believed, even in a line that gets `bye bad-line` for its length. So a stopped machine counts as having started by itself, and then as lost.

[NOTES.md](NOTES.md) has the finer rules.

## Limits

### Locks and restarts

- The relay saves nothing. After a restart nobody holds anything, and a machine that dials in running is told to stop at once.
- A restart forgets locks, so **a lock doesn't make a machine safe to work on.**
- Pipes are clear when the relay starts, so after a restart **a pipe that's shown as clear may still have feed in it.**
- **Stopping or locking a selector doesn't stop the feed through it,** and the shore can still start more dosers on its pipes. Stop the dosers too.
- Shutting the relay down makes no ordered stop, so do it between meals.

### Setting up

- **A misspelled pipe name makes a new pipe, so the real one loses that machine's protection.** For example, a selector that's listed on `nroth` can be turned while `north` is feeding. The relay gives no warning, so check the `pipe` lines on the board.
- The relay doesn't encrypt, so keep it on a private network or a VPN.

### Machines that fail

- A reading that's just out of range drops the machine, which can end a meal with the pipe loaded.
- A doser that's lost while running keeps its pipe loaded, and holds up its selector, until it's back. The barge's `cleared` is refused until then.
- Any offline machine blocks its pipes. Nothing on them can start, and while they run they can't change hands. That can idle other pipes through a selector. To feed without a broken machine, take it out of the site file.

### What the relay has yet to hear

- A blower that has gone silent counts toward a purge until it's lost, and one that has slowed counts until it says so. So **a pipe can be shown as clear too soon.**
- A blower's air goes by the board and its latest status alone. So if it's set below its floor and back before it confirms either, a doser may start just ahead of the dip in the air, and is stopped when the dip is reported.
- If a machine has just changed its own setting, levers are matched against the value that's still on the board. Every order carries all of a machine's settings, so one that crosses the machine's report can undo that change. That includes a `stop`, and it can happen to a selector whose pipe is loaded. The shore sends no order to a locked machine.

### Slow links

- **A slow machine or link delays a stop,** by the time that it takes over two orders. At 9600 baud that's about 50 ms on the sample site, and about 2 s with 16 long settings.
- A stop that repeats an unconfirmed one can be sent half a second late, if the machine is more than two orders behind. If it takes longer than that over an order, a stream of such stops holds up its next start or setting.
- **A slow desk's board and replies are late** by the time that it takes to read its own receive buffer, 512 bytes and an update or two. At 9600 baud with a 2 KB buffer, that's 2 to 3 s on the sample site. The relay can't see into that buffer, so keep it small: 128 KB would be over two minutes. One update can be the whole board, which takes minutes on the largest site. Replies are never skipped, so a desk that sends commands faster than it reads them falls further behind.
- On any link, a desk's news waits for its system's acknowledgment once 512 bytes are on their way, which can add a round trip and some 50 ms.
- A desk that sends heartbeats but reads nothing keeps its machines until its replies pile up, since it can't be told from a slow one. It's dropped once 64 KB of replies are waiting, or once its connection's buffers are full and it has accepted nothing for the silence limit.

## What's proved

These are proved of the relay's record of the machines and the orders that it issues, for any site and any sequence of messages, lost clients and checks. A *check* is the relay's regular look at its deadlines and purges.

- **Who commands.** A machine has at most one holder, and a `take` is the only way to become it. Machines that share a running pipe have the same one. Only its holder can start, set or stop a machine, except that the barge can stop anything, and so take a doser's air. A `finish` also makes a check, which may move on another desk's ordered stop. A line speaks only for the client that sent it.
- **Setting.** A `set` is carried out exactly when it's the holder's, it's in range, the machine is online and isn't locked against that desk, that lever matches before or after the move, and it wouldn't change a selector that's on a loaded pipe. It changes that one setting and no other, and stops only the dosers whose air it takes. No command changes a setting whose lever is out of tolerance both before and after it.
- **Starting.** A `start` is carried out exactly when the desk holds the machine and all that's on its pipes, none of those is offline or winding down, and the machine is ready. It isn't ready while it's locked against that desk, is stopping, or has yet to confirm the stop that follows a trip or dialing in. A stopped doser also needs air in all its pipes, and their selectors steady. It changes no setting and no other machine.
- **Air.** No doser is left with an order to run while one of its pipes has no air. When a pipe loses its air because a blower is told to stop, is set too low or slows by itself, that stops the pipe's dosers without locking them, and whatever else is `running` goes on. Only a `start` runs those dosers again.
- **Feed.** A pipe is loaded while a doser on it may be moving, and nothing else loads it. No desk changes a selector's setting on the board while one of its pipes is loaded. A loaded pipe becomes clear only after the purge time with unbroken air and its dosers stopped, or by the barge's `cleared`, which is accepted exactly when they're stopped. The first check after a full purge clears it. If the purge time is 0, that it still needs air is only tested.
- **The pen.** While a doser is to run, each selector on its pipes is online, its latest status agrees with the board, and its setting there doesn't change. When a selector is lost or reports another setting, the running dosers on its pipes are told to stop. That locks nothing. Unless it also counts as a machine's fault, no holder changes and whatever else is `running` goes on.
- **Handover.** A newcomer's `take` succeeds exactly when each machine that's tied to it is steady, and each of the sender's own levers for them is in range and within tolerance. It hands over all of those machines and no others. It starts, stops and sets nothing, and issues no order, so it can't undo a change whose status is still on its way. A desk's levers move only by its own `set`, and one whose last value couldn't be read matches nothing.
- **Releasing.** A `release` is carried out exactly when the desk holds the machine, and it and all that's on its pipes are stopped. Nobody then holds it, and no other machine changes hands. `release all` gives up just the machines that could each be released, and is never refused. Neither gives a desk a machine, issues an order, or changes a setting, a lock, a pipe's feed, a lever or a request.
- **Stopping.** A stop from the barge always takes effect, and gives the machine a new stop order if it's online. So does the holder's, unless it's the shore's and the machine is locked. The reply is `ok offline` exactly when a machine that the stop covers is offline. After the barge's stop, the machine is locked: it gets no order to run until the barge unlocks or starts it. No other message lifts that lock, and nor does a lost connection. While it's locked, no command from the shore changes its settings or gives it any order. An `unlock` issues no order.
- **Finishing.** The holder's `finish` begins an ordered stop of the machine and all that's tied to it, or of all that the desk holds, and whatever else is running goes on. Any other desk's `finish MACHINE` is refused. It changes no holder, lock or setting.
- **A lost desk.** Its levers and request are forgotten, nobody holds its machines, and each that was running begins an ordered stop. What other desks are running goes on.
- **A machine's fault.** If a machine trips, starts by itself or is lost while it may be moving, all that's tied to it begins an ordered stop. One that trips or starts by itself is told to stop at once. A pipe that a trip has brought to rest ties nothing. Whatever else is running goes on, except a doser that has lost its air, or whose selector has turned or been lost. The holder keeps its machines, except that nobody holds those tied to one that started by itself.
- **An ordered stop.** A doser is stopped at once. A blower's deadline is the purge time plus 5 s, and a selector's is 5 s later. Nothing puts that off, and the first check at or after it orders the stop. A check stops either one sooner only once its dosers have been stopped for the purge time. A blower's pipes also have to be clear, and a selector's blowers stopped. That a status, a lost client or a `finish` doesn't cut those waits short is only tested.
- **The record.** A machine is steady only once its own status has confirmed the latest order, and its recorded settings are then those in its latest status. It counts as moving from when it's told to start or says that it's running, until it says that it has stopped. A status doesn't count for that if it was sent before the machine heard of the latest switch between `run` and `stop`. A stopped machine that's believed to be running from a refused status has started by itself, and no setting changes. Noticing that word in the line is only tested.
- **Sending a stop.** When the relay picks a machine's next order, it picks a new stop at once, whatever is unconfirmed, unless the last order was a stop too. Then it's due within half a second of that one. That it's then written, and how few orders are ahead of it, is only tested.
- **No crash.** Carrying out a message, a loss or a check always ends, and doesn't panic in the first 2^63 orders on a connection.

The proofs stop at the record, which a restart wipes. They believe a machine's statuses, and don't know of one that's still on its way. [Limits](#limits) says what follows from that.

## What's only tested

`stet prove --thorough` checks the proofs, and `stet test --thorough --scripts` runs these tests.

- **The wire.** Tests cover signing in, keeping tokens out of replies and the log, ignoring a replaced connection, reading a line's words and passing them to the rules, noticing a lost client, making a check every 100 ms, and writing replies, orders and the board.
- **A stop's arrival.** A stop arrives even from a barge that reads nothing, hangs up at once, dials in again or has just been dropped. It also arrives during a flood from the shore, or behind the barge's own lines (test/barge_backlog.py).
- **Slow machines.** After random bursts of commands, a slow or stuck machine has at most two orders to run ahead of its stop, and one that goes on confirming soon has the latest.
- **Slow links.** A doser on a slow link reads its stop within 1 s. A desk on one is up to date within 5 s and isn't dropped, whoever keeps changing the board (test/slow_link.py).
- **Bad input.** A refused status that says `running` is believed, whatever else is wrong with it. A token either signs in or keeps the relay from starting.
- **Guidance.** A newcomer who follows it gets just the machines that it was shown, and a newcomer's or a holder's guides are right, however seldom it reads.
- **Refusals.** Tests check which reply a `set`, `start`, `release`, `finish` or `cleared` gets when it isn't carried out.
- **The real machines.** The relay's record follows pretend machines through late statuses, skipped orders, trips, lost links and settings that they change themselves, and feeding can always start again afterward. These days are made up at random, on the sample site and on random ones with six machines and up to three settings each.
- **The pipes.** On those days, a desk's `pipe` lines agree with a plain model however seldom it reads, and no doser is really running without air once the wires are empty.
- **Restarts.** A restarted relay stops what's running.
- **Frozen clients.** A frozen desk or machine is lost in time, even while it's being sent news (test/frozen_client.py).
- **Size.** The largest site is run on real sockets (test/largest_site.py).

## What's checked at run time

The site file's limits and the tokens are checked when the relay starts. That a message names one of the site's machines is proved of the parser, and checked again as it's carried out.
