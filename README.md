# Every Consequence Accounted For

One online order sets off messages among many services, and nobody knows beforehand how many. This
program shows how the service that took the order can still tell when all that work has ended.

Each order starts with one unit of *credit*. Services divide it among the messages that they send, and
give it back when they have nothing more to send. The work has ended exactly when the whole unit is
back. The command runs these rules over a simulated network, which can lose and repeat messages and
crash services. It then reports which orders have ended, and the exact fraction that's still
outstanding for each of the others.

## A first run
A *scenario* is a JSON file that lists the services and the orders. In this one, a shop sends one
message to payment and one to the warehouse. Time is counted in *ticks*, and each message takes two.

    $ cat examples/first.json
    {
      "services": [
        {"name": "shop", "sends": [{"to": "payment"}, {"to": "warehouse"}]},
        {"name": "payment", "work_ticks": 3},
        {"name": "warehouse", "work_ticks": 20}
      ],
      "orders": [{"name": "boots", "origin": "shop"}],
      "network": {"local_delay": {"min": 2, "max": 2}}
    }

Build the program with `stet build`, and run the scenario:

    $ tmp/main examples/first.json
    boots: complete at tick 25

At tick 10, payment has given its half back, and the warehouse is still working:

    $ tmp/main examples/first.json --until 10
    boots: 1/2 outstanding
      1/2 held by warehouse

The trace shows how that came about. Each service numbers its messages, so `shop#0` is the shop's first.

    $ tmp/main examples/first.json --until 10 --trace
    [0] shop starts boots
    [1] shop finishes 1 job
    [1] shop#0 goes to payment: work with 1/2 of boots
    [1] shop#1 goes to warehouse: work with 1/2 of boots
    [3] payment accepts shop#0
    [3] warehouse accepts shop#1
    [6] payment finishes 1 job
    [6] payment#0 goes to shop: return of 1/2 of boots
    [8] shop accepts payment#0
    boots: 1/2 outstanding
      1/2 held by warehouse

[examples/shop.json](examples/shop.json) is larger. It has three regions, an unreliable network and a
courier that goes down for good.

    $ tmp/main examples/shop.json
    boots: complete at tick 148
    kettle: complete at tick 226
    lamp: 5/16 outstanding
      5/16 going from packer to courier (down)
    atlas: 1/8 outstanding
      1/8 going from packer to courier (down)

With no file, the command reads standard input. `--seed N` picks another run of the same scenario, and
the same seed always repeats the same run.

The command exits with 0 whether or not orders are outstanding. It exits with 2 for a bad scenario or
option, with 3 if it can't write its report, and with 4 if `--limit` stops the run. If its reader closes
the pipe, as `head` does, it ends quietly with 141.

## Terms
- Each service is one **node** of the network. An order's **origin** is the service where it's placed,
  and to which its credit goes back.
- A **share** is a fraction of one order's credit.
- A **job** is a piece of work that a service has to do. It holds a share of each order that it's for.
  An order starts as one job at its origin.
- A **batch** is the jobs that a service works on together. Its orders' shares are kept apart.
- A **route** says where a service sends messages after each job or batch, and how many.
- There are three kinds of **message**. **Work** becomes a job at its recipient, a **return** takes a
  share back to its origin, and a **notice** says that an order is cancelled.
- A **chain** is a series of work messages, each of which led to the next. Each message is one **hop**.
- A service **accepts** a message the first time that it arrives, and ignores any repeat. The sender
  keeps the message in its **outbox**, and sends it again until it's acknowledged.
- A **packet** is one copy of a message, or one acknowledgment. Until it arrives, it's **on the wire**.
- **Word** is the news, carried by a copy of work, that some of its orders are cancelled.
- An order has **ended** when its whole unit is back. It's then either complete or cancelled.

## Writing a scenario
A range, such as `{"min": 1, "max": 3}`, is drawn from afresh each time. Defaults are in parentheses.

| In | Field | Meaning |
|-|-|-|
| `services` | `name`, `region` (`""`) | Each service is a node. |
| | `work_ticks` (1) | How long a job or a batch takes. A service does one at a time. |
| | `batch_size` (1), `batch_wait` (0) | It takes up to this many jobs together, and waits this long for them. |
| | `sends` (none) | The routes that it sends along after each job or batch. |
| | `declines` (none) | Names of orders. It works on them as usual, but then sends their shares back as *declined*, which cancels them. |
| `sends` | `to`, `count` (1 to 1) | The recipient, and a range for the number of messages. |
| | `standby` (none) | Another service, which takes the work that's due to be sent again while `to` is down. |
| | `max_hops` (none) | An order doesn't take the route once its own chain has this many messages. Every loop needs one, even a loop through a standby. |
| `orders` | `name`, `origin`, `at` (0) | The order starts as a job at its origin, which can be any service. |
| | `cancel_at` (never) | When its origin cancels it, or as soon after as it can, unless all its credit is back. It can't be before `at`. |
| `crashes` (none) | `service`, `at`, `down_for` (forever) | An outage. |
| `network` | `local_delay` (1 to 5), `remote_delay` (20 to 60) | A packet's time within a region, and between regions. |
| | `loss_percent` (0), `repeat_percent` (0) | The chance that a packet is lost (99 at most), or arrives twice. |
| | `crash_percent` (0), `downtime` (10 to 100) | The chance that a node crashes between saving a step and sending its packets, and how long it's then down. |

A name is one line of printable text. So that it can't pass for part of the report, no name may begin
with any kind of space, and a service's may not contain "(down)". Either is a bad scenario, and the
message quotes the name.

### Batches and hops
In a batch, each order's hops are those of the longest chain among its own shares. A route's count is
drawn once for the batch. Its messages carry just the orders that are below its `max_hops`, and that
are neither declined nor known to be cancelled. They aren't sent if there are no such orders. An order
whose own routes call for no work goes back as finished, even if it was cancelled meanwhile, unless
it's declined.

### Cancelling
An order is cancelled at its `cancel_at`, or when a service `declines` it. Its origin then sends a
notice to every other service. A service that has heard sends the order's waiting shares back as
*dropped*, and does the same with any that arrive later. A batch that's under way runs to its end, but
sends no work for the order. Here payment declines both orders, and the warehouse goes down between them:

    $ cat examples/cancel.json
    {
      "services": [
        {"name": "shop", "sends": [{"to": "payment"}, {"to": "warehouse"}]},
        {"name": "payment", "work_ticks": 3, "declines": ["boots", "lamp"]},
        {"name": "warehouse", "batch_size": 2, "batch_wait": 50}
      ],
      "orders": [{"name": "boots", "origin": "shop"}, {"name": "lamp", "origin": "shop", "at": 40}],
      "crashes": [{"service": "warehouse", "at": 30}],
      "network": {"local_delay": {"min": 2, "max": 2}}
    }
    $ tmp/main examples/cancel.json
    boots: cancelled at tick 12
      1/2 declined by payment
      1/2 dropped by warehouse
    lamp: cancelling, 1/2 outstanding
      1/2 going from shop to warehouse (down)
      1/2 declined by payment

An order is "cancelling" until its whole unit is back, and lists the totals that its origin has accepted
so far. If it ends with nothing dropped or declined, the cancel came too late, and it's "complete".

A copy of work that's sent again, or moved to a standby, brings word of those of its orders that its
sender has by then heard are cancelled. A service that accepts it hears as from a notice, and drops
those shares before it can start on them. An ignored repeat tells it nothing. A copy that was sent
before its sender heard may still be worked on.

### Standbys
A route may have a `standby`. Its work is first sent to `to`. If that's down when the work is due to
be sent again, the work moves to the standby, and `--trace` prints `shop#0 goes to van instead`. If
both are down, it waits for whichever is back first. It keeps its number, its shares and its place in
the chain, and never moves again. Returns and notices don't move. Nor does work that `to` has accepted,
even if the acknowledgment was lost, since it would then be done twice.

### Stopping a run that grows too large
`--limit N` counts the unfinished jobs and the messages that are still to be accepted, over the whole
network. Returns and notices count, and repeats and acknowledgments don't. N is a whole number from 1
up, and is 1,000,000 by default. If finishing a job or batch would leave more than N, the run stops just
before that. The limit stops nothing else. A stopped run prints its report as things stand, and names
the service on standard error:

    $ cat examples/runaway.json
    {
      "services": [{"name": "fan", "sends": [{"to": "fan", "count": {"min": 2, "max": 2}, "max_hops": 50}]}],
      "orders": [{"name": "big", "origin": "fan"}],
      "network": {"local_delay": {"min": 1, "max": 1}}
    }
    $ tmp/main examples/runaway.json --limit 4
    big: 1 outstanding
      3/4 held by fan
      1/4 going from fan to fan
    accounted: stopped at tick 5: fan would pass --limit 4

## Limits
**What the rules don't cover**
- A standby needs its own `declines`. Otherwise it does the work that its route's `to` would have declined.
- A crash can turn a decline into a drop. If a service is working on an order that it would decline,
  hears that the order is cancelled and then crashes, the report says that it dropped the share.
- Names that only look like the refused ones are accepted. One may begin with a soft hyphen, for
  example, or spell "(down)" with another script's letters.
- A sender can't tell lost work from a lost acknowledgment. So before work moves, the simulation looks
  at what `to` has saved, and afterwards it loses any copy that's still on its way there, even if `to`
  is back. Real services would need some way to do both, such as a shared store.

**Memory and `--limit`**
- The limit counts pieces of work and not bytes. A message grows with the orders in its batch and the
  depth of its chain, and a node remembers all that it has accepted. So a run can stay within the limit
  and still use up memory.
- Copies on the wire don't count for the limit, and each restart sends more. With 10,000 orders at once,
  a `crash_percent` of 2, and `work_ticks` and `downtime` of 0, a run took 310 to 320 MB.
- Notices to a service that never comes back count towards the limit for good.

**Time**
- A chain 100,000 splits deep takes about a second, and that grows with the square of the depth.
- A job that sends a million messages takes up to about 10 seconds and 950 MB.
- Senders don't hold back after losses. So with random crashes, the time for one job's messages grows
  with the square of their number, since each crash of their recipient loses all that arrive while it's
  down. At a `crash_percent` of 2, 32,000 take about 9 seconds. A burst of notices or dropped returns
  costs the same way.
- With random crashes, a backlog after an outage is slow too. A backlog of 25,000 orders took 4 seconds
  at 2%, and 0.2 seconds without.
- Without random crashes, cancelling 10,000 of 100,000 queued orders takes under a second.

## What's proved
These hold for any number of nodes and orders, any depth, and any sequence of work, cancels, moves,
deliveries, losses and repeats. A node saves each step whole before it sends anything, and a crash spares
what it saved. The proofs assume that, and that before work moves, the network can see whether `to` has
accepted it.

**Credit and endings**
- Each order's credit always adds up to exactly one unit, in jobs, in messages and back at its origin.
  So splitting and batching never create it, lose it or move it to another order.
- An order ends exactly when its whole unit is back. That's exactly when it has no job left, and all
  its work and returns have been accepted. It then stays ended.
- An order that has ended is "cancelled" if any share came back dropped or declined, and otherwise
  "complete". Each such share is added once to the total of the service that sent it.
- The amount outstanding is exactly what the order's unfinished jobs and messages hold, and so is the
  amount at each place. What's outstanding never grows, even in a crash.
- Once every order has ended, no node has a job, and only notices may still be waiting to be accepted.

**Batches**
- An order in a batch *goes on* unless the node declines it or has heard that it's cancelled.
- Each piece of work holds some credit of every order that goes on and is below its route's `max_hops`,
  and of no other. That goes by the longest chain among the order's own shares in the batch, and the new
  share is one hop further.
- The batch sends all the work that its routes call for, except for pieces that would hold no order.
- Every other share goes back whole to its origin. It's marked as declined if the node declines it, or
  else as dropped if its own routes called for work.
- Reading a service's routes and drawing their counts are only tested, as is an order's start at 0 hops.

**Messages**
- A message stays in its sender's outbox until its recipient has accepted it, and leaves when the
  acknowledgment is delivered. Sending, repeating or losing a packet changes nothing that's saved.
- A message is accepted the first time that it's delivered. Work then joins the queue as it was sent,
  and a return is counted in full. A repeat, however late, changes nothing that's saved. Both are
  acknowledged.

**Cancelling**
- An origin cancels an order at most once, and not after all its credit is back. It then saves one
  notice for each other node. No node hears of a cancel that the origin didn't make.
- Each copy of work has word of just those of its orders that its sender had heard were cancelled when
  it sent that copy. A node that accepts the copy has then heard of them too.
- A node that has heard of a cancel never forgets it, and starts no batch with that order in it.
- Dropping sends back all of a cancelled order's waiting shares, in one return. The batch that's under
  way is untouched, and every other order keeps its shares and its places in the queue.

**Standbys**
- No message is accepted by two nodes.
- Work moves only while its recipient is down, and its sender and the standby are up.
- A move changes only who the work is for. Its number, its shares, its place in the chain, the count for
  `--limit` and what's outstanding all stay the same.

**The limit**
- `--limit` counts exactly the unfinished jobs and the messages that are still to be accepted.
- No job or batch finishes if it would leave more than the limit. One that's refused changes no node
  and sends nothing. Only new orders, notices and dropped shares can take the count past the limit.

**Names**
- In a scenario that's accepted, each service's and order's name is one line of printable text that
  doesn't begin with a space, and no service's contains "(down)". That other names are accepted is
  only tested.

**Checked, not proved.** The rules above rely on the simulation asking only for steps that are allowed.
That's checked on every call, and the program panics if a check fails. In particular:
- An order is placed only once.
- A node drops its cancelled orders before it starts a batch.
- Work moves at most once, and only if it hasn't been accepted. Its old copies aren't delivered.
- Only a packet that's on the wire is delivered.

The proofs go as far as the values that the report is made from, and don't cover the printed text. Beyond
those checks, the code for credit, nodes and the network can only panic where it calls `panic`, or when
a count passes 2^56. A panic in the rest of the program or in a library isn't ruled out, and nor is
running out of memory or a run that never ends.

## What's only tested
- Every order does end if every node comes back, which relies on retries, restarts and batch timers.
- A batch starts in the right tick, and if it has room, takes every job that arrives in that tick. Only
  a message that's sent in that very tick, with a delay of 0, may miss it.
- Each origin places its orders by their `at`, and ties as they're listed, whatever crashes.
- An origin cancels in the right tick, or on a declined return. A service drops at once, and again at a
  restart. Each service is told the right orders to decline.
- An origin that restarts cancels what's due before it starts a batch or sends anything again.
- A job that loses a share lists the rest as before, and `batch_wait` starts over when no job is left.
- Work moves just when it's due, to its own route's standby and with that service's delays, and it waits
  for whichever of the two is back first.
- A run stops only when it would pass its limit, and then does nothing more. Until then, its trace is
  the same as with a higher limit.
- A service does nothing while it's down, and what waits for it doesn't pile up.
- The scenario is read correctly, and its routes, times and chances are followed. That includes when each
  service is down, and giving the larger shares to an order's first routes.
- The printed text is right: which name goes with which order or service, the digits of a fraction, the
  tick of an ending, the sequence of the lines and the "(down)" marks. The audit replays traces with
  Python's fractions, and compares every line of the report with what it finds.

## Finding your way in the code
| Where | What it holds |
|-|-|
| src/credit.stet, src/shares.stet | Credit is a fraction of any size, so it never gets too small to divide. Each order in a job has its own share and its own count of hops. |
| src/node.stet, src/node/ | These are the rules that each node follows. `Node.route_batch` decides where a batch's orders go. |
| src/queue.stet | A node's queue can find an order's waiting jobs without a search. |
| src/network.stet | This joins the nodes, and states the rules for the whole system. |
| src/simulation.stet, src/simulation/ | These decide when things happen, with a part and its tests for each subject, such as retries. |
| src/scenario.stet, src/names.stet | These read and check a scenario. |
| src/models/ | Generated runs are compared with these slow, plain models. |
| test/ | These scripts run the built program. audit.py checks drawn runs against ledger.py, large.py has the largest runs, and readme.py runs this page's samples. |

`stet prove --thorough` checks the proofs, and `stet test --thorough --scripts` runs all the tests.
