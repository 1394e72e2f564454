# Causal dispatch order delivery

This program simulates control rooms that send orders to a city's buses by radio. An order is a
detour, a cancellation, a short turn, which sends a bus back before the end of its route, or a lift,
which takes one of those back. The radio loses, delays and repeats messages, rooms and buses crash,
and buses go out of range for hours.

You write a script of what happens in a day, and the program tells you what each bus ends up
following. An order depends on every order that its room had issued or applied beforehand. No bus
applies an order before those it depends on, so a lifted detour can't come back because its message
was late. No bus applies an order twice. Both rules are proved, and [How sure each rule
is](#how-sure-each-rule-is) goes through the rest. On this page, a *node* is a room or a bus.

## Running it
Build the program, and play a script:

    stet build
    tmp/main run examples/clash.txt

That script names two rooms and three buses, and then says what happens to them:

    # South's mast fails, so for an hour neither room knows what the other has ordered.
    rooms north south
    buses bus12 bus14 bus31

    09:00 south out-of-range
    09:10 north detour 7A via Mill Street
    09:12 south detour 7A via Quay
    09:15 south short-turn 7A at Town Hall
    09:20 south cancel 31C
    10:00 south in-range

The same script and seed always give the same run, and this one prints this summary:

    Trip  Buses   Following
    31C   3 of 3  south#3 (cancel 31C)
    7A    3 of 3  north#1 (detour 7A via Mill Street) and south#2 (short-turn 7A at Town Hall)

    Clash at  Reported by   Status  Orders
    10:00:19  north, south  open    north#1 (detour 7A via Mill Street) beats south#1 (detour 7A via Quay)

    Orders: 4 issued.
    Radio: 644 sent, 21 repeated, 475 lost.
    Arrivals: 0 held as early, 6 ignored as repeats.
    OK: no order was applied early or twice.
    OK: every node had every order by 10:01:04.

Both rooms gave trip 7A a detour while they couldn't hear each other. All three buses follow
north's, since north is listed first, and they also make south's short turn. The clash is `open`
because no room has given an order that settles it.

### Reading the summary
An order is named by its room and its number there, so `south#2` is south's second order. The
summary has these parts, in this order, and leaves out any that would be empty.

| Part | What it tells you |
|-|-|
| `Trip` | It shows what the running buses follow for each trip, and how many of all the buses do. A trip only has several rows if some buses are behind. |
| `Clash at` | It lists each pair of clashing orders, when it was first reported, and by which rooms. An `open` clash still needs a decision, and a `closed` one doesn't. |
| `bus12 is down, and has 3 of 4 orders` | A line like this names each node that's down or lacks an order. |
| `No bus has` | These lines name each issued order that no bus has applied. |
| `north lost an order in a crash` | These lines name each order that its room crashed before saving. It has to be given again. |
| `Orders` | It counts the script's orders as issued, skipped because the room was down, or lost in a crash. |
| `Radio` | It counts the messages that were sent, the extra copies that the radio made, and the copies that were lost, by chance or in an outage. |
| `Arrivals` | It counts the times that a node held an order until it had those it depends on, or ignored one that it already had. |
| `OK` or `FAILED` | These lines say whether the rules held, and whether and when the nodes caught up. |

The exit code is 0 if the rules held, 1 if one was broken or the nodes couldn't catch up, 2 for a
bad script or option, and 3 if the output couldn't be written. A pipe that's closed early, as by
`| head`, ends the program quietly with 141.

### More ways to run it
With `--timeline`, the program prints all that happens to each node, ahead of the summary. In
`tmp/main run examples/late-detour.txt --timeline`, a lift reaches a bus before its detour does:

    08:00:00 north * slow bus12 by 40m0s
    08:00:00 north issues north#1 (detour 7A via Mill Street)
    08:00:01 south applies north#1 (detour 7A via Mill Street)
    08:00:05 south issues south#1 (lift 7A)
    08:00:06 north applies south#1 (lift 7A)
    08:00:06 bus12 holds south#1, which came early
    08:00:08 bus12 ignores south#1, which it already has
    08:00:08 bus12 applies north#1 (detour 7A via Mill Street)
    08:00:08 bus12 applies south#1 (lift 7A)
    08:40:01 bus12 ignores north#1, which it already has

`--seed` takes the place of the script's seed. `generate` prints the script of a random day, and
`run -` reads a script from standard input.

    tmp/main run examples/outage.txt --timeline --seed 7
    tmp/main generate --rooms 4 --buses 50 --orders 300 | tmp/main run -

## Scripts
Each line is a setting, an event, or a comment that begins with `#`. A comment can't follow a
setting or an event, but a trip, a road or a stop may have a word such as `#2`.

Only LF or CR LF ends a line. Any other CR, a form feed, a vertical tab, U+0085, U+2028 or U+2029
makes a bad script, even in a comment or a blank line. The message gives the line's number and the
character's code.

A tab or any Unicode space, such as a no-break space, acts as a plain space. Outside comments, the
invisible U+00AD, U+200B, U+2060 and U+FEFF make a bad script in the same way, though a byte-order
mark may begin one. U+200C and U+200D are allowed.

| Setting | Meaning |
|-|-|
| `rooms north south`, `buses bus12 bus14` | The nodes. Both lines are required |
| `loss 10%`, `repeat 5%`, `delay 100ms to 20s` | What the radio does to messages. These are the defaults |
| `seed 1` | Decides every chance event |

An event is a time (`HH:MM` or `HH:MM:SS`, up to `999:59:59`), a node, and one of these, as in
`08:00 north cancel 7A`.

| Event | Meaning |
|-|-|
| `detour TRIP via ROAD`, `short-turn TRIP at STOP`, `cancel TRIP` | A room gives an order |
| `lift TRIP` | A room orders the trip back to its timetable |
| `lift-detour TRIP`, `lift-short-turn TRIP` | A room lifts just the detour, or just the short turn |
| `phone BUS TRIP` | A room rings a bus, which applies that trip's orders at once |
| `out-of-range`, `in-range` | The node loses or regains its radio |
| `crash`, `restart` | The node loses all but its disk, or starts again from it |
| `crash-on-save` | The node will crash in its next save, keeping none, some or all of it |
| `cut NODE`, `slow NODE by 40m`, `mend NODE` | Changes the link between two nodes, both ways |

## How it works
- **Dependencies.** Each order carries a vector clock: how many orders from each room its own room
  had applied. A node holds an order until it has that many itself (src/ledger.stet).
- **Crashes.** An order takes effect when it's saved, and nothing is sent before then. A restart
  replays what was saved (src/machine.stet). If a room crashes before it has saved its own new
  order, that order is lost, and has to be given again.
- **Catching up.** Every 30 seconds, each node polls the next room in turn by sending it its clock,
  and the two exchange what the other lacks. So an order spreads even if its room is gone. A node
  that restarts or comes back in range also polls every other room at once, in the order that
  they're listed.
- **Phone calls.** The room reads out the trip's orders that it has issued or applied and the bus
  hasn't. For each order that the bus will apply, including a held one that's released, it adds
  those that the order depends on and all that it has that end it, even for other trips. Those bring
  more in the same way, and nothing else comes (src/call.stet). The bus takes them as one message,
  in the order that the room got them, so `crash-on-save` may keep only part. A call takes no time
  and doesn't use the radio, so it gets through any outage. If the bus is down, nothing comes of it.
- **What a trip follows.** An order stands at a node that has applied it, and nothing that ends it.
  If a cancellation stands, the trip follows that alone. Otherwise it follows both its detour and
  its short turn, where it has them. Among several of one kind, the room that's listed first wins
  (src/board.stet). If none stands, the summary shows the last lift of any kind: one that no other
  of the bus's orders for that trip depends on, from the room that's listed first.
- **Clashes.** Two different orders for one trip, from rooms that were unaware of each other, clash
  if either one's kind can end the other's. A cancellation always wins, a lift always loses, and
  otherwise the room that's listed first wins. Losing doesn't end an order, so it takes effect if
  the winner alone is ended. Each room reports a clash once it has both orders (src/clash.stet). The
  summary also lists those that no room has reported, as "no room yet".
- **Open and closed.** The summary calls a clash `closed` if any order issued in the run ends either
  side. Where the loser is a lift, an order for that trip also closes it if it depends on the lift,
  and its kind can end the winner. The rest are `open`, and need a decision (src/decisions.stet).

An order ends those for its trip that its room had issued or applied beforehand, but only these
kinds. They stay ended, even once the order that ended them is ended too.

| Order | Can end |
|-|-|
| `detour` | detours, cancellations |
| `short-turn` | short turns, cancellations |
| `cancel`, `lift` | detours, short turns, cancellations |
| `lift-detour` | detours |
| `lift-short-turn` | short turns |

The rules that a node follows are in src/node.stet, and what only a room keeps is in src/desk.stet.
The simulation is src/radio.stet, src/machine.stet and src/cluster.stet.

## Limits
**In a script**
- A time after midnight is written as `24:10`. Events happen in order of time, so `00:10` comes
  before `23:50`, wherever its line is.
- A link is either clear, slow or cut, so `slow` on a cut link ends the cut.
- Words are compared exactly, so `7A` and `7a` are two trips. So are two that only look alike, such
  as a Latin `A` and a Cyrillic one.

**In catching up**
- Catching up brings 32 orders for each round trip, which can take hours on a slow link. If a bus
  missed 33 orders, and its link is slow by 40 minutes, it gets the last 2 hours and 40 minutes
  after it's back. The polls that it sends meanwhile overlap, and bring the same orders again.
- A room catches up from a bus by 32 orders each time that the bus polls that room.
- While it's catching up, a bus may follow an order that was ended long ago, until it gets the one
  that ends it.
- The polls at a restart or a return to range are sent once, and `mend` sends none. An answer is
  lost if the node is out of range when it lands. So a bus can stay behind for as long as each spell
  in range is shorter than a round trip, or its link is cut whenever it polls the only running room.
- A restart begins the turns again, so if the polls that it sends at once are lost, a bus that
  restarts every 30 seconds only tries one room.
- An answer with nothing new prompts no further poll. So if two rooms send the same 32 orders, any
  more that only the second has wait for its turn, or for the node's next return.
- Buses don't pass orders to each other, so a bus stays as it is while no room is within reach or
  phones it. If two rooms clash and then stay down, buses that heard different sides follow
  different orders. The run still passes, with those buses listed as behind.

**In time and memory**
- The whole run is kept in memory. A day with 1,000 buses, from
  `generate --rooms 8 --buses 1000 --trips 2000 --orders 5000`, has taken from 9 to 27 seconds, and
  about 800 MB. With `--hours 24`, and `delay 1s to 40m` added to its script, it takes 40 to 70
  seconds and about 7 GB.
- The orders that rooms give for one trip while out of touch are compared in pairs, so thousands of
  those cost much more. So do thousands of orders in one minute, as nearly all arrive early and
  prompt a poll.
- A call looks through the room's orders from the oldest that the bus lacks to the newest that it
  brings, so 50,000 calls that each pass over 50,000 unrelated orders take about 25 seconds.

## How sure each rule is
Each rule below is known in one or two of these ways:
- **Proved** means that the compiler has shown it for any messages, in any order, and any crashes.
  The proofs don't rule out the program stopping with a panic, or running out of memory.
- **Audited** means that it's checked at the end of every run, and a breach fails the run. The audit
  uses neither the vector clocks nor the cluster's own test for stopping, and has its own table of
  which kinds clash (src/audit.stet).
- **Only tested** means that examples and generated runs check it. Generated runs with crashes,
  outages and calls, and their summaries, are compared with a slow model that's written from the
  spec, and judges catching up for itself (src/model/). Whole runs are in src/end_to_end/.

| Subject | Rule | How sure |
|-|-|-|
| **Orders** | A new order depends on all that its room had issued or applied, and on nothing else. | Proved |
| | A node never applies an order before those it depends on, and never applies one twice. | Proved, audited |
| | A node only applies orders that it issued, was sent or had saved. It drops none that it's sent, unless it crashes, and it applies a held order as soon as it has all that the order depends on. | Proved |
| | No two orders share a room and a number, which is how nodes and proofs tell them apart. No node applies an order that its room hasn't saved. | Audited |
| | A new order is sent to everyone at once. | Only tested |
| **Trips** | A trip follows a standing cancellation alone, or else a standing detour and short turn where it has them, or else a last lift. It never follows an order once the node has applied one that ends it. | Proved |
| | Two nodes that have applied the same orders follow the same ones for each trip. | Proved, audited |
| | A trip that follows a detour still follows it after a short turn is given or lifted alone, and the reverse. | Proved |
| | A trip stays canceled until a room that knew of the cancellation ends it, which `lift-detour` and `lift-short-turn` never do. | Proved |
| | Otherwise, each order ends the kinds that the table under "How it works" gives. The proofs take that table from the code, so they could miss a mistake in it. | Only tested |
| | Between orders of one kind, the room that's listed first wins. | Only tested |
| **Clashes** | A running room has reported every clash among the orders that it has applied. No room reports one twice, even after a restart, or reports anything else as one. | Proved, audited |
| | Each report of a clash reaches the timeline. | Audited |
| | A lift never wins a clash. | Proved |
| | A cancellation wins any clash that it's in. | Only tested |
| | A clash's status is what "Open and closed" says, for the orders that it's worked out from. | Proved |
| **Crashes** | A running node has applied exactly the orders on its disk. A disk never loses an order, and never has one early or twice, so a node can always be restarted from it. | Proved |
| | No order is sent until its sender has saved it. | Proved |
| | A running room that's given an order either saves it, or goes down with its disk unchanged and says that it lost that order. Nothing else is called lost. | Proved |
| **Catching up** | A node that polls as many times as there are rooms, with no restart between, has polled every other room, whatever it hears meanwhile. | Proved |
| | A restart polls every other room, once each and in the order that they're listed. So does a running node that's told that it's back in range, and its turns stay as they were. | Proved |
| | `in-range` tells a node that it's back, and only if it was out of range. | Only tested |
| | A node that lacks N of a room's orders has them all after at most N round trips, one after another. A round trip is a poll of that room and its replies, all of which get through. The room gets the node's orders in the same way. Other messages, lost polls and restarts of either node don't change that (src/catching_up.stet). | Proved |
| | A run only stops once each running node has the same orders as each running room that the radio says it can reach, or after more than a day with no progress. | Proved |
| | The whole cluster catches up, so each running node ends with the same orders as each running room that the script leaves in reach. | Audited |
| | With the default radio and a clear link, enough polls get through that a bus catches up within minutes of its return. | Only tested |
| **Calls** | A bus that stays running ends a call having saved every order that the running room has for that trip. The rules for orders and crashes cover phoned orders too. | Proved |
| | If the room has an order that the bus applied in the call, and one that ends it, a bus that stays running has saved that too. | Proved |
| | The room only reads out orders that it has, in the order that it got them, and leaves out those that it's told the bus has applied. No fewer would meet the rule under "Phone calls". | Proved |
| | A call takes no time, and leaves the radio as it was. | Proved |
| | A script's `phone` makes the call, the room is told all that the bus has applied, and nothing comes on account of an order that stays held. | Only tested |
| **The summary** | Of the orders and disks that it's given, `No bus has` picks just the orders that are on none of those disks, and keeps them in turn. | Proved |
| | `No bus has` and the status of clashes are given all the run's orders, and `No bus has` is given the buses' disks. | Only tested |
| | Each order in the script is counted once, as issued, skipped or lost, and each lost one is named. | Only tested |
| | The timeline and the summary print what happened. | Only tested |
| **The simulation** | It passes each event in the script, each message and each 30-second tick to its node, and all that a node sends to the radio. Its clock never goes back. | Only tested |
| | Scripts are read as "Scripts" says, the radio does as they ask, and the audit finds each kind of breach. | Only tested |
