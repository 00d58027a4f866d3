# Who Has the Feed Controls

A TCP relay that passes a fish farm's dosers, blowers and selectors between the barge and two shore desks. It forwards the commands of whoever holds a machine, while the others watch. Machines that running pipes tie together change hands together, once the newcomer's levers match them. A lost desk triggers an ordered stop, and the barge can stop anything.

## Running it

Build it with `stet build`. Then, in bash:

```bash
for name in barge shore-1 shore-2 doser-1 doser-2 blower-1 blower-2 blower-3 selector; do
  pairs+=",$name:demo-token-for-$name"
done
TOKENS=${pairs#,} tmp/main --listen 127.0.0.1:7400 --site site.json --silence-limit 10m &
sleep 1

# Play a blower and two desks. This sends a line on one connection, and prints what has come back.
exec 3<>/dev/tcp/127.0.0.1/7400 4<>/dev/tcp/127.0.0.1/7400 5<>/dev/tcp/127.0.0.1/7400
blower=3 barge=4 shore=5
say() { echo "> $2"; echo "$2" >&$1; while read -t 0.2 -u $1 line; do echo "    $line"; done; }

say $blower 'hello blower-3 demo-token-for-blower-3'
say $blower 'status 0 stopped speed=60'    # order 1 stop speed=60
say $blower 'status 1 stopped speed=60'
say $barge 'hello barge demo-token-for-barge'
say $barge 'set blower-3 speed 60'
say $barge 'take blower-3'
say $barge 'start blower-3'
say $blower 'status 2 running speed=60'    # order 2 run speed=60

say $shore 'hello shore-1 demo-token-for-shore-1'
say $shore 'request blower-3'
say $shore 'set blower-3 speed 30'         # guide blower-3 speed raise 58 62
say $shore 'take blower-3'                 # no unmatched
say $shore 'set blower-3 speed 60'         # handover blower-3 ready
say $shore 'take blower-3'                 # machine blower-3 shore-1 running steady free speed=60

say $barge 'stop blower-3'
say $blower 'status 3 stopped speed=60'    # order 3 stop speed=60
kill $!
```

- `--site` names a file like [site.json](site.json). It gives each machine's kind (`doser`, `blower` or `selector`), its pipes and its settings, and how long a blower needs to clear a pipe. There can be 256 machines, each with 16 pipes and 16 settings. Values are whole numbers, within a billion of zero.
- `TOKENS` needs a token for every desk and machine. Make real ones from 16 random bytes each. The relay doesn't encrypt, so keep it on a private network or a VPN.
- `--silence-limit` is how long a client may be silent, or take over one line, before it's lost. The default is 5s.

## The protocol

Each message is a line of up to 1024 bytes. A client begins with `hello NAME TOKEN`. Each line gets one reply, in order, which begins with `ok` or `no`. The relay's other lines can come at any time, and those that show a command's result come before its reply. When the relay hangs up, it says `bye` and one of `denied`, `silent`, `replaced`, `bad-line`, `bad-status`, `too-far-behind`, `full` or `shutdown`.

### Desks

The desks are `barge`, `shore-1` and `shore-2`.

| A desk sends | To | Replies besides `ok` |
|-|-|-|
| `ping` | Show that it's still there | |
| `set MACHINE SETTING VALUE` | Report a lever, whenever it moves. The holder's is forwarded | `ok noted` for a watcher; `no out-of-range`, `offline` |
| `request MACHINE`, `cancel` | Begin or end guidance | |
| `take MACHINE` | Take it, and all that's tied to it | `no unmatched`, `busy`, `offline` |
| `start MACHINE` | Start it | `no not-yours`, `shared-pipe`, `locked`, `stopping`, `offline` |
| `stop MACHINE`, `stop all` | Stop at once what it holds, or from the barge anything | `ok offline` if a machine can't be told until it's back; `no not-yours` |
| `unlock MACHINE`, `unlock all` | Let the shore start what the barge has stopped | `no barge-only` |

A line that can't be read gets `no bad-line`, `unknown-machine` or `unknown-setting`.

| A desk is sent | Which says |
|-|-|
| `machine NAME HOLDER MOTION LINK LOCK SETTING=VALUE…` | HOLDER is a desk or `nobody`. MOTION is `stopped`, `running`, `winding-down` (awaiting its turn in an ordered stop) or `stopping`. LINK is `steady`, `busy` (an order is unconfirmed) or `offline`. LOCK is `free` or `locked` |
| `request DESK MACHINE…` | What that desk would take, or `none` |
| `guide MACHINE SETTING ADVICE LOW HIGH` | Where a lever has to be. ADVICE is `report`, `raise`, `lower` or `matched` |
| `handover MACHINE STATE` | `ready`, or why a `take` would be refused |

A desk gets these when it signs in, and then each one as it changes. A slow reader skips to the latest. The last two go only to the desk that asked, and lapse with its request.

### Machines

A machine is sent `order NUMBER run|stop SETTING=VALUE…`. Each order replaces all before it, so numbers may be skipped. A machine has to:

- Send `status NUMBER running|stopped SETTING=VALUE…` after `hello`, after each order or change, and as its heartbeat. NUMBER is the last order that it has finished carrying out on this connection, or 0. Settings go in the site file's order.
- Stop by itself if the connection ends or its statuses go unanswered, since then the relay can't stop it. That includes when the relay shuts down.
- After stopping by itself, ignore `run` until it has had a `stop`.

[NOTES.md](NOTES.md) has the finer rules.

## What's proved

These are proved of the relay's record of the machines and the orders that it issues, for any site and any sequence of events:

- A machine has at most one operator. No other desk's start or setting is accepted, and a handover is the only way to become the operator.
- Machines that share a running pipe have the same operator. A handover moves all that's tied to a machine, and nothing else.
- A handover happens exactly when each of those machines is steady and each lever is in range and within tolerance. It starts and stops nothing, and moves no setting by more than its tolerance from its recorded value.
- A stop from the barge is never refused, and gives the machine a new stop order if it's online. It gets no order to run until the barge unlocks or starts it.
- When a desk is lost, each machine that it was running gets a deadline: at once for a doser, and otherwise at most the purge time plus 10 s. Nothing puts that off, and the first check at or after it orders the stop. An ordered stop ends a blower sooner only once its dosers have stopped and the purge time has passed, and a selector only once its blowers have stopped too.

## What's only tested

- All that touches the wire: signing in, reading lines and passing them to the rules, noticing a lost client, checking the deadlines every 100 ms, and writing orders, the board and guidance. So that a stop *arrives* is tested, including from a barge that reads nothing or hangs up at once, and during a flood from the shore.
- That the relay's record follows the real machines, through late statuses, trips and lost links, and that feeding can always start again afterward.
- The largest site, on real sockets (test/largest_site.py).

The site file's limits are checked when the relay starts.
