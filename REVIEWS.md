# Reviews

## 2027-01-07, at cb0a53f (after standbys)
One small bug was found. No run lost, doubled or misplaced credit, ended an order early, or panicked.

### What was tried
- About 42,000 random scenarios, with 20,000 moves to a standby. They mixed batches, cancels, declines,
  outages that overlap or never end, delays of 0, and up to 100% repeats and crashes. Each trace was
  replayed with test/audit.py's exact fractions, in full and cut short by `--until`, and some at the
  edges of `--limit`. No service acted while it was down, and no work that could go on or move was left.
- Names in other scripts, with invisible characters, or that look like lines of the report. Scenarios
  that are empty, cut short, given twice or nested a million deep. Repeated keys, and numbers and
  options at their limits.
- Up to 100,000 services, declines, cancels and outages, and the gaps that README.md and NOTES.md name.

### Bug (small): an origin that restarts in the tick of a `cancel_at` starts the order before it cancels
    {"services": [{"name": "shop", "work_ticks": 10}],
     "orders": [{"name": "a", "origin": "shop", "cancel_at": 20}],
     "crashes": [{"service": "shop", "at": 5, "down_for": 15}],
     "network": {"local_delay": {"min": 1, "max": 1}}}

- **Right answer:** `a: cancelled at tick 21`, with `1 dropped by shop`. NOTES.md says that "an origin
  that restarts cancels what's due before it starts a batch", and this cancel is due at the restart.
  The program does give that answer with a `cancel_at` of 19, or with a `batch_size` of 2.
- **What it did:** the trace has `[20] shop restarts`, `[20] shop cancels a` and `[30] shop finishes 1 job`,
  and the report is `a: complete at tick 31`.
- The ticket for cancelling let either come first within one tick, so only NOTES.md rules this out.

### For the owner to decide
These follow the written rules, but could hurt a user.

1. **An order can skip a route because of another order in its batch, and is still called complete.**
   Here `new` never reaches the courier, and nothing says so. Without `old`, it does. It's the same if
   the packer declines `old`. Should `max_hops` be counted for each order?

       {"services": [{"name": "shop", "sends": [{"to": "packer"}]},
                     {"name": "packer", "batch_size": 2, "sends": [{"to": "courier", "max_hops": 1}]},
                     {"name": "courier"}],
        "orders": [{"name": "old", "origin": "shop"}, {"name": "new", "origin": "packer", "at": 2}],
        "network": {"local_delay": {"min": 1, "max": 1}}}

2. **A backlog after an outage takes minutes if there are random crashes.** Orders come 20 ticks apart
   and send one message each, to a service that's down until the last has come. With `crash_percent` 2,
   25,000 took 8 s, and 100,000 hadn't ended after 200 s. With 0, they take 0.4 s. You settled that
   senders don't hold back, but README.md only warns of one job's messages, notices and dropped returns.
3. **Notices to a service that's gone for good use up `--limit`.** With `--limit 3`, three orders that
   were cancelled long ago stop a later one, whose only message is its return. The error names the
   shop, which didn't run away. Should such notices count?
4. **A crash can hide a decline.** If a service is working on an order that it would decline, hears of
   a cancel and then crashes, the report says `1 dropped by pay`. Someone who reads it before a refund
   won't learn that the payment would have been declined.
5. **A standby doesn't help work that `to` has accepted,** even if the acknowledgment was lost. It
   stays as `1 held by courier (down)` for good. This is the first open question in NOTES.md.
6. **A run can use up memory far below `--limit`.** A batch of 2,000 orders that sends 2,000 messages
   took 1.4 GB, and half as many of each took a quarter of that. A one-message loop with a huge
   `max_hops` isn't stopped either, and had taken 360 MB after 7 s.

### Slow, but only on unlikely input
An origin with `work_ticks` 10^9 and `crash_percent` 30 has all its orders cancelled, 200 ticks apart.
Oldest first, 100,000 take 5 s and 200,000 take 21 s. Newest first, 200,000 take 0.4 s.
