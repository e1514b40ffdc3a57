# Reviews

## 2027-01-07, at cb0a53f (after standbys)
One small bug was found. No run lost, doubled or misplaced credit, ended an order early, or panicked.

### What was tried
- About 42,000 random scenarios, with 20,000 moves to a standby. They mixed batches, cancels, declines,
  outages that overlap or never end, delays of 0, and up to 100% repeats and crashes. Each trace was
  replayed with test/audit.py's exact fractions, in full and cut short by `--until`, and some at the
  edges of `--limit`. No service acted while it was down, and no work that could go on or move was left.
- Names in other scripts, with invisible characters, or that look like lines of the report. Scenarios
  that are empty, cut short, given twice or nested a million deep. Repeated keys, and numbers and
  options at their limits.
- Up to 100,000 services, declines, cancels and outages, and the gaps that README.md and NOTES.md name.

### Bug (small): an origin that restarts in the tick of a `cancel_at` starts the order before it cancels
    {"services": [{"name": "shop", "work_ticks": 10}],
     "orders": [{"name": "a", "origin": "shop", "cancel_at": 20}],
     "crashes": [{"service": "shop", "at": 5, "down_for": 15}],
     "network": {"local_delay": {"min": 1, "max": 1}}}

- **Right answer:** `a: cancelled at tick 21`, with `1 dropped by shop`. NOTES.md says that "an origin
  that restarts cancels what's due before it starts a batch", and this cancel is due at the restart.
  The program does give that answer with a `cancel_at` of 19, or with a `batch_size` of 2.
- **What it did:** the trace has `[20] shop restarts`, `[20] shop cancels a` and `[30] shop finishes 1 job`,
  and the report is `a: complete at tick 31`.
- The ticket for cancelling let either come first within one tick, so only NOTES.md rules this out.

### For the owner to decide
These follow the written rules, but could hurt a user.

1. **An order can skip a route because of another order in its batch, and is still called complete.**
   Here `new` never reaches the courier, and nothing says so. Without `old`, it does. It's the same if
   the packer declines `old`. Should `max_hops` be counted for each order?

       {"services": [{"name": "shop", "sends": [{"to": "packer"}]},
                     {"name": "packer", "batch_size": 2, "sends": [{"to": "courier", "max_hops": 1}]},
                     {"name": "courier"}],
        "orders": [{"name": "old", "origin": "shop"}, {"name": "new", "origin": "packer", "at": 2}],
        "network": {"local_delay": {"min": 1, "max": 1}}}

2. **A backlog after an outage takes minutes if there are random crashes.** Orders come 20 ticks apart
   and send one message each, to a service that's down until the last has come. With `crash_percent` 2,
   25,000 took 8 s, and 100,000 hadn't ended after 200 s. With 0, they take 0.4 s. You settled that
   senders don't hold back, but README.md only warns of one job's messages, notices and dropped returns.
3. **Notices to a service that's gone for good use up `--limit`.** With `--limit 3`, three orders that
   were cancelled long ago stop a later one, whose only message is its return. The error names the
   shop, which didn't run away. Should such notices count?
4. **A crash can hide a decline.** If a service is working on an order that it would decline, hears of
   a cancel and then crashes, the report says `1 dropped by pay`. Someone who reads it before a refund
   won't learn that the payment would have been declined.
5. **A standby doesn't help work that `to` has accepted,** even if the acknowledgment was lost. It
   stays as `1 held by courier (down)` for good. This is the first open question in NOTES.md.
6. **A run can use up memory far below `--limit`.** A batch of 2,000 orders that sends 2,000 messages
   took 1.4 GB, and half as many of each took a quarter of that. A one-message loop with a huge
   `max_hops` isn't stopped either, and had taken 360 MB after 7 s.

### Slow, but only on unlikely input
An origin with `work_ticks` 10^9 and `crash_percent` 30 has all its orders cancelled, 200 ticks apart.
Oldest first, 100,000 take 5 s and 200,000 take 21 s. Newest first, 200,000 take 0.4 s.

## 2027-01-07, at b92e824 (a second look at the same code)
No new bug was found. The small one above is still there. That review checked the credit, so this one
looked at when things happen, at older versions, and at other kinds of input.

### What was tried
- **Timing.** 30,000 random scenarios went through a separate model of the written rules. It checks the
  tick of each placing, batch, cancel, retry, move and outage, the jobs in each batch, and the routes
  taken. 28,741 agreed. In 13, a message with a delay of 0 came just after a batch had started, as the
  rules allow. The model couldn't judge the other 1,246, nearly all for a restart in a `cancel_at`'s tick.
- **Rule 15.** 10,000 scenarios gave the same trace, report and exit code as the build from before
  standbys (423a3ea), and 10,000 as the one from before cancelling (6a25f2b). Most had `--until` or `--limit`.
- **Loops.** Of 4,000 random sets of routes and standbys, just those with an endless loop were refused,
  and each message named a real loop.
- **Files and options.** Links, a folder, a slow pipe, closed input and output, the program's own report,
  a byte order mark, UTF-16, odd file names, and numbers such as `1.0`, `1e2` and `-0`.
- **Size.** A chain a million deep, traces of deep chains, 1,000 origins with 300,000 orders, 490,000
  routes, 99% loss, and two services that take turns being down. Each took under 10 s.

### For the owner to decide
These follow the written rules, but could hurt a user. The numbers go on from those above.

7. **A service that's back from an outage does work that was cancelled long before.** Here the work is
   sent again ahead of its notice, and starts as it arrives. So an order that was cancelled at tick 10 is
   shipped at 1001, and the report just says `a: complete at tick 1003`. Should waiting notices go first?

       {"services": [{"name": "shop", "sends": [{"to": "courier"}]}, {"name": "courier"}],
        "orders": [{"name": "a", "origin": "shop", "cancel_at": 10}],
        "crashes": [{"service": "courier", "at": 0, "down_for": 1000}],
        "network": {"local_delay": {"min": 1, "max": 1}}}

8. **A standby gets round a decline.** `pay` declines `a`, but a short outage sends the work to `pay2`,
   and the report is `a: complete at tick 17`. Should README.md say that a standby needs its own `declines`?

       {"services": [{"name": "shop", "sends": [{"to": "pay", "standby": "pay2"}]},
                     {"name": "pay", "declines": ["a"]}, {"name": "pay2"}],
        "orders": [{"name": "a", "origin": "shop"}],
        "crashes": [{"service": "pay", "at": 0, "down_for": 20}]}

9. **An order that never ends doesn't show its decline.** A shop sends to `pay`, which declines the order,
   and to a courier that's gone for good. The report has `a: cancelling, 1/2 outstanding` and the
   courier's half, just as if the customer had cancelled after paying. Only `--trace` tells them apart.
10. **Copies on the wire can use up memory, and `--limit` doesn't count them.** Each restart sends all
    that's unacknowledged again, even while earlier copies are on their way. README.md doesn't give this cause.
    - One service with `work_ticks` 0 has 20,000 orders at tick 0, with `crash_percent` 2 and a `downtime`
      of 0. That took 22 s and 1 GB, and 10,000 took 290 MB. Without crashes, it takes 0.1 s and 23 MB.
    - One message for a batch of 100,000 orders has a delay of 10^6, and its sender has 2,000 short outages
      meanwhile. That took 16 GB, though such input is unlikely.
