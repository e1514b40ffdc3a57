# Every Consequence Accounted For

An order starts with one unit of credit. Services divide it among the messages they send, and return
it to the order's origin when they have nothing more to send. So the origin knows when all the
follow-up work has ended, without knowing how much there was. This command runs those rules over a
simulated network that loses and repeats packets and crashes nodes, and reports on each order.

Build it with `stet build`, and then:

    $ tmp/main examples/shop.json
    boots: complete at tick 148
    kettle: complete at tick 226
    lamp: 5/16 outstanding
      5/16 going from packer to courier (down)
    atlas: 1/8 outstanding
      1/8 going from packer to courier (down)

With no file, it reads standard input. `--seed N` picks another run, `--until TICK` stops early, and
`--trace` prints each event, with the shares in each message. It exits with 0 whether or not orders
are outstanding, with 2 for a bad scenario or option, and with 3 if it can't write its report. If
its reader closes the pipe, as `head` does, it ends quietly with 141.

An order can be cancelled, at its `cancel_at` or when a service `declines` it. Its origin then sends
a notice to every other service. One that has heard sends the order's waiting shares back as
*dropped*, and so too any that arrive later. A batch that's under way runs to its end, but sends no
work for the order. Once the whole unit is back nothing more will happen, and the report says where
the work stopped:

    boots: cancelled at tick 28
      1/2 declined by payment
      1/2 dropped by warehouse
    lamp: cancelling, 1/2 outstanding
      1/2 going from shop to courier (down)
      1/2 declined by payment

An order that's still "cancelling" lists the totals that its origin has accepted so far. If an order
ends with nothing dropped or declined, the cancel came too late, and it's "complete".

A copy of work that's sent again, or moved to a standby, brings word of those of its orders that its
sender has by then heard are cancelled. A service that accepts it hears as from a notice, and drops
those shares before it can start on them. An ignored repeat tells it nothing. A copy that was sent
before its sender heard may still be worked on.

A route may have a `standby`. Its work is first sent to `to`. If that's down when the work is due to
be sent again, the work moves to the standby, and `--trace` prints `shop#0 goes to van instead`. If
both are down, it waits for whichever is back first. It keeps its number, its shares and its place in
the chain, and never moves again. Returns and notices don't move. Nor does work that `to` has accepted,
even if the acknowledgment was lost, since it would then be done twice.

`--limit N` stops a scenario that runs away. It's a whole number from 1 up, and 1,000,000 by default.
It counts the unfinished jobs and the messages that are still to be accepted, over the whole network.
Returns and notices count, and repeats and acknowledgments don't. If finishing a job or batch would
leave more than N, the run stops just before that. Nothing else stops it. A stopped run prints its
report as things stand, exits with 4, and names the service on standard error:

    accounted: stopped at tick 43: fan would pass --limit 4

The limit counts pieces of work and not bytes. A message grows with the orders in its batch and the
depth of its chain, and a node remembers all that it has accepted, so a run can stay within the limit
and still use up memory.

## Scenarios
A scenario is a JSON file, such as [examples/shop.json](examples/shop.json). Times are in ticks. A
range, such as `{"min": 1, "max": 3}`, is drawn from afresh each time. Defaults are in parentheses.

| In | Field | Meaning |
|-|-|-|
| `services` | `name`, `region` (`""`) | Each service is a node. |
| | `work_ticks` (1) | How long a job or a batch takes. A service does one at a time. |
| | `batch_size` (1), `batch_wait` (0) | It takes up to this many jobs together, and waits this long for them. |
| | `sends` (none) | The routes that it sends along after each job or batch. |
| | `declines` (none) | Names of orders. It works on them as usual, but then sends their shares back as *declined*, which cancels them. |
| `sends` | `to`, `count` (1 to 1) | The recipient, and a range for the number of messages. |
| | `standby` (none) | Another service, which takes the work that's due to be sent again while `to` is down. |
| | `max_hops` (none) | An order doesn't take the route once its own chain has this many messages. Every loop needs one, even a loop through a standby. |
| `orders` | `name`, `origin`, `at` (0) | The order starts as a job at its origin, which can be any service. |
| | `cancel_at` (never) | When its origin cancels it, or as soon after as it can, unless all its credit is back. It can't be before `at`. |
| `crashes` (none) | `service`, `at`, `down_for` (forever) | An outage. |
| `network` | `local_delay` (1 to 5), `remote_delay` (20 to 60) | A packet's time within a region, and between regions. |
| | `loss_percent` (0), `repeat_percent` (0) | The chance that a packet is lost (99 at most), or arrives twice. |
| | `crash_percent` (0), `downtime` (10 to 100) | The chance that a node crashes between saving a step and sending its packets, and how long it's then down. |

So that a name can't pass for part of the report, none may begin with any kind of space, and a
service's may not contain "(down)". Either is a bad scenario, and the message quotes the name.

In a batch, each order's hops are those of the longest chain among its own shares. A route's count is
drawn once for the batch. Its messages carry just the orders that go on and are below its `max_hops`,
and aren't sent if there are none. An order whose own routes call for no work goes back as finished,
even if it was cancelled meanwhile, unless it's declined.

## How it works
Credit is a fraction of any size, so it never gets too small to divide (src/credit.stet). A batch
carries a separate share for each order in it, with its own count of hops (src/shares.stet), and its
routes call for bursts of messages (src/burst.stet). A node keeps each message in its outbox, and
sends it again, until it's acknowledged. It remembers every message that it has accepted, so that it
can ignore repeats (src/node.stet). Its queue can find an order's waiting jobs without a
search (src/queue.stet). src/network.stet joins the nodes and states the rules for the whole system,
and src/simulation.stet decides when things happen.

A sender can't tell lost work from a lost acknowledgment. So before work moves, the network looks at
what `to` has saved, and afterwards it loses any copy that's still on its way there. Real services
would need some way to do both, such as a shared store.

## What's proved
These hold for any number of nodes and orders, any depth, and any sequence of work, cancels, moves,
deliveries, losses and repeats. They assume that a node saves each step whole, that a crash spares
what it saved, and that before work moves, the network can see whether `to` has accepted it.

**Credit and endings**
- Each order's credit always adds up to exactly one unit, in jobs, in messages and back at its origin.
  So splitting and batching never create it, lose it or move it to another order.
- An order ends exactly when its whole unit is back. That's exactly when it has no job left, and all
  its work and returns have been accepted. It then stays ended.
- An order that has ended is "cancelled" if any share came back dropped or declined, and otherwise
  "complete". Each such share is added once to the total of the service that sent it.
- The amount outstanding is exactly what the order's unfinished jobs and messages hold, and so is the
  amount at each place. What's outstanding never grows, even in a crash.
- Once every order has ended, no node has a job, and only notices may still be waiting to be accepted.

**Batches**
- An order in a batch *goes on* unless the node declines it or has heard that it's cancelled.
- Each piece of work holds some credit of every order that goes on and is below its route's `max_hops`,
  and of no other. That goes by the longest chain among the order's own shares in the batch, and the new
  share is one hop further.
- The batch sends all the work that its routes call for, except for pieces that would hold no order.
- Every other share goes back whole to its origin. It's marked as declined if the node declines it, or
  else as dropped if its own routes called for work.
- Reading a service's routes and drawing their counts are only tested, as is an order's start at 0 hops.

**Messages**
- A message stays in its sender's outbox until its recipient has accepted it, and leaves when the
  acknowledgment is delivered. Sending, repeating or losing a packet changes nothing that's saved.
- A message is accepted the first time that it's delivered. Work then joins the queue as it was sent,
  and a return is counted in full. A repeat, however late, changes nothing that's saved. Both are
  acknowledged.

**Cancelling**
- An origin cancels an order at most once, and not after all its credit is back. It then saves one
  notice for each other node. No node hears of a cancel that the origin didn't make.
- Each copy of work has word of just those of its orders that its sender had heard were cancelled when
  it sent that copy. A node that accepts the copy has then heard of them too.
- A node that has heard of a cancel never forgets it, and starts no batch with that order in it.
- Dropping sends back all of a cancelled order's waiting shares, in one return. The batch that's under
  way is untouched, and every other order keeps its shares and its places in the queue.

**Standbys**
- No message is accepted by two nodes.
- Work moves only while its recipient is down, and its sender and the standby are up.
- A move changes only who the work is for. Its number, its shares, its place in the chain, the count for
  `--limit` and what's outstanding all stay the same.

**The limit**
- `--limit` counts exactly the unfinished jobs and the messages that are still to be accepted.
- No job or batch finishes if it would leave more than the limit. One that's refused changes no node
  and sends nothing. Only new orders, notices and dropped shares can take the count past the limit.

**Names**
- In a scenario that's accepted, each service's and order's name is one line of printable text that
  doesn't begin with a space, and no service's contains "(down)". That other names are accepted is
  only tested.

**Checked, not proved.** The rules above rely on the simulation asking only for steps that are allowed.
That's checked on every call, and the program panics if a check fails. In particular:
- An order is placed only once.
- A node drops its cancelled orders before it starts a batch.
- Work moves at most once, and only if it hasn't been accepted. Its old copies aren't delivered.
- Only a packet that's on the wire is delivered.

The proofs stop at the values that the report is made from, and don't cover the printed text. Beyond
those checks, the code for credit, nodes and the network can only panic where it calls `panic`, or when
a count passes 2^56. A panic in the rest of the program or in a library isn't ruled out, and nor is
running out of memory or a run that never ends.

## What's only tested
- That every order does end if every node comes back: retries, restarts and batch timers.
- That a batch starts in the right tick, and if it has room, takes every job that arrives in that
  tick. Only a message that's sent in that very tick, with a delay of 0, may miss it.
- That each origin places its orders by their `at`, and ties as they're listed, whatever crashes.
- That an origin cancels in the right tick, or on a declined return, and that a service drops at once,
  and again at a restart. That each service is told the right orders to decline.
- That an origin that restarts cancels what's due before it starts a batch or sends anything again.
- That a job which loses a share lists the rest as before, and that `batch_wait` starts over when no
  job is left.
- That work moves just when it's due, to its own route's standby and with that service's delays, and
  that it waits for whichever of the two is back first.
- That a run stops only when it would pass its limit, that it does nothing more, and that until then
  its trace is the same as with a higher limit.
- That a service does nothing while it's down, and that what waits for it doesn't pile up.
- Reading the scenario, and following its routes, times and chances. That includes when each service
  is down, and giving the larger shares to an order's first routes.
- The printed text: which name goes with which order or service, the digits of a fraction, the tick
  of an ending, the sequence of the lines and the "(down)" marks. test/audit.py replays traces with
  Python's fractions, and compares every line of the report with what it finds.

A chain 100,000 splits deep takes about a second, and that grows with the square of the depth. A job
that sends a million messages takes about 10 seconds and 900 MB, or a little longer if they all move
to a standby. Senders don't hold back after losses. So with random crashes, the time for one job's
messages grows with the square of their number, since each crash of their recipient loses all that
arrive while it's down. At 2%, 32,000 take about 9 seconds. A burst of notices or dropped returns costs
the same way. Without random crashes, cancelling 10,000 of 100,000 queued orders takes under a second.
