# Notes

## Open questions about the spec
None.

## Rules that must always hold
1. An order ends, as complete or as cancelled, only when exactly one whole unit has come back, so none
   of its work is waiting, under way or on its way. It's complete only if none was dropped or declined.
2. Splitting and batching never create or lose credit, however deep the chain goes, and even when a
   batch's orders take different routes.
3. A repeated return counts once, and a repeated message is worked on once, by one service.
4. Orders stay apart, even in one batch. Credit never moves between them, and cancelling or declining
   one takes no credit or work from another. Whether `max_hops` lets an order take a route depends only
   on that order's own chains.
5. The fraction reported as outstanding is exactly what the unfinished work still holds, even in a run
   that the limit has stopped.
6. Losses, repeats and crashes only delay an order: if every node comes back, every order ends.
7. A batch with room to spare never leaves behind a job that had arrived by the end of its starting
   tick. Only a message that's sent in that very tick, with a delay of 0, may miss it.
8. No order is placed while an earlier one still waits for the same origin. Earlier means by `at`,
   and for ties, as the scenario lists them.
9. A limit only cuts a run short. Up to the stop, the trace is that of the same seed with a higher limit.
10. Once a service has heard that an order is cancelled, it starts no batch with that order in it and
    sends no new work for it, whatever is late, repeats or crashes. Nor does any service start that
    order's work from a copy that this one sends after hearing.
11. No order is cancelled twice, or once all its credit is back.
12. Work moves to a standby only while its route's `to` is down.

## Other rules
- Shares are exact, and needn't be equal. Credit is divided by halving, so three messages get 1/2,
  1/4 and 1/4, and every fraction has a power of two below the line.
- A share that no work carries on goes back to its order's origin, in a message of its own. Those are
  numbered after the batch's work, as the batch lists its orders.
- A service that sends work keeps no credit.
- A route's count is drawn if any order in the batch is below its `max_hops`, even a cancelled or
  declined one. An order's routes call for work if their counts add up to 1 or more.
- A declined return that brings the last of an order's credit back cancels nothing, and no notices go
  out. The order is still reported as cancelled.
- An order whose `cancel_at` has come is cancelled as it's placed. What's due to be cancelled at a restart
  includes that tick's orders. The origin's notices are numbered before its own return, and both set out
  after what it sends again.
- Accepting a message, and the cancelling and dropping that follow from it, are saved as one step. So
  are the cancelling and dropping at a restart. `crash_percent` applies to each such step that sends
  a packet.
- A packet that the network repeats has the same word of cancels as the copy that it repeats.
- If a crash cuts a batch short, a cancelled order's share is reported as held there until the restart.
- In an order's report, a service's declined and dropped totals are next to each other.
- `batch_wait` starts when the service is free and has a job waiting, and starts over after a crash.
- A batch takes the oldest jobs. A full one starts at once, and any other at the end of the tick in
  which its wait is over.
- An order whose origin is down is placed when that restarts. It's reported as "not placed" if that
  never happens, or if `--until` or the limit ends the run first.
- A crash destroys the node's timers, the work in progress and whatever arrives while it's down. Credit
  at a node that never restarts stays outstanding for good.
- A service is down from tick `at` until tick `at + down_for`, and until all outages that overlap
  or meet have ended.
- A message is sent again just after the slowest possible round trip, and when its sender restarts.
  Retries pause while the recipient is down, unless the work can move to a standby, so a run ends even
  if a service never comes back.
- Work doesn't move in the tick in which its `to` restarts, unless that then crashes again. So `to`
  has it if it's back in the same tick as the sender or the standby.
- `crash_percent` doesn't apply to a move, just as it doesn't to sending again.
- A service may be the standby of its own route.
- Returns and acknowledgments cross the network like any other packet, even from a node to itself.
- The report lists orders as the scenario does, from what each origin has saved, even if it's down.
- The spaces that a name can't begin with are Unicode's, and the zero-width U+200B to U+200D, U+2060
  and U+FEFF.
- Unknown fields are refused, and so are numbers over 2^56.
- If orders, notices or dropped shares take a run past its limit, it stops at the next job or batch
  that would leave it past the limit, even one that adds nothing. Work that isn't sent, since no order
  takes it, doesn't count.
- If a stopped run's output is lost, it ends with 3 or 141, and says nothing of the stop.
- `--limit` is read as a 128-bit number, so one of 2^127 or more is a bad option.
