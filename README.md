# Causal dispatch order delivery

A simulated cluster of control rooms and buses. The rooms send detours, short turns and
cancellations over a radio that loses, delays and repeats them, while nodes crash and buses go out
of range for hours. No bus applies an order before those it depends on, or applies one twice.

## Running it

    stet build
    tmp/main run examples/late-detour.txt --timeline
    tmp/main run examples/clash.txt
    tmp/main run examples/outage.txt --timeline --seed 7
    tmp/main generate --rooms 4 --buses 50 --orders 300 | tmp/main run -

`run` plays a script, and prints what the buses follow, the clashes, and whether the rules held. The
same script and seed always give the same run. `generate` prints the script of a random day. The
first example's timeline is:

    08:00:00 north * slow bus12 by 40m0s
    08:00:00 north issues north#1 (detour 7A via Mill Street)
    08:00:01 south applies north#1 (detour 7A via Mill Street)
    08:00:05 south issues south#1 (lift 7A)
    08:00:06 north applies south#1 (lift 7A)
    08:00:06 bus12 holds south#1, which came early
    08:00:08 bus12 ignores south#1, which it already has
    08:00:08 bus12 applies north#1 (detour 7A via Mill Street)
    08:00:08 bus12 applies south#1 (lift 7A)
    08:40:01 bus12 ignores north#1, which it already has

The exit code is 0 if the rules held, 1 if one was broken or the nodes couldn't catch up, 2 for a
bad script or option, and 3 if the output couldn't be written.

## Scripts
Each line is a setting, an event, or a comment that begins with `#`.

| Setting | Meaning |
|-|-|
| `rooms north south`, `buses bus12 bus14` | The nodes. Both lines are required |
| `loss 10%`, `repeat 5%`, `delay 100ms to 20s` | What the radio does to messages. These are the defaults |
| `seed 1` | Decides every chance event |

An event is a time (`HH:MM` or `HH:MM:SS`, up to `999:59:59`), a node, and one of these, as in
`08:00 north cancel 7A`.

| Event | Meaning |
|-|-|
| `detour TRIP via ROAD`, `short-turn TRIP at STOP`, `cancel TRIP` | A room gives an order |
| `lift TRIP` | A room orders the trip back to its timetable |
| `out-of-range`, `in-range` | The node loses or regains its radio |
| `crash`, `restart` | The node loses all but its disk, or starts again from it |
| `crash-on-save` | The node will crash in its next save, keeping none, some or all of it |
| `cut NODE`, `slow NODE by 40m`, `mend NODE` | Changes the link between two nodes, both ways |

## How it works
- **Dependencies.** Each order carries a vector clock: how many orders from each room its own room
  had applied. A node holds an order until it has that many itself (src/ledger.stet).
- **Crashes.** An order takes effect when it's saved, and nothing is sent before then. A restart
  replays what was saved (src/node.stet).
- **Catching up.** Every 30 seconds, each node sends its clock to the next room in turn, and the two
  exchange what the other lacks. So an order spreads even if its room is gone.
- **Clashes.** An order replaces those that its room knew of for that trip. If several are left, a
  cancellation beats a short turn, which beats a detour, which beats a lift, and then the room that's
  listed first wins (src/board.stet). Every room reports every clash (src/clash.stet).

src/radio.stet and src/cluster.stet are the simulation. It keeps the whole run in memory: a day with
8 rooms, 1,000 buses and 5,000 orders takes about 7 seconds and 800 MB.

## What's proved, and what isn't
**Proved** of a node, for any messages in any order:
- A new order depends on all that its room had issued or applied, and on nothing else.
- A node never applies an order before those it depends on, and never applies one twice. A restarted
  node has applied exactly what it's given as saved.
- A trip never follows an order once the node has applied one that lifted or replaced it.
- Two nodes that have applied the same orders follow the same one for each trip.
- A trip stays canceled until a room that knew of the cancellation gives it another order.
- A room's list of clashes has every clash among the orders that it has applied, and nothing else.
- If a node polls another that has orders it lacks, and the answer is the next thing that it hears,
  it applies at least one more order.

**Checked on every run,** by an audit that doesn't use the vector clocks: no node applied an order
early, twice, or without its room having saved it. Each run also checks that the nodes caught up.

**Only tested:** that polling brings every node all the way up to date, that the simulation saves
before it sends, that each clash is printed once, the ranking of the other kinds of order, and the
radio, scripts and report. Generated runs with crashes and outages are compared with a slow model
that's written from the spec (src/model.tests).
