# Notes

## Open questions about the spec
- **Must shares be equal?** The spec only asks for exact ones. Here credit is divided by halving, so
  three messages get 1/2, 1/4 and 1/4, and every fraction has a power of two below the line.
- **What does a crash destroy?** Here a node saves each step whole before it sends anything, and
  what it saved survives. A crash destroys its timers, the work in progress and whatever arrives
  while it's down. Credit at a node that never restarts stays outstanding for good.

## Rules that must always hold
1. An order is complete only when exactly one whole unit has come back, so it's never called
   complete while any of its work is waiting or on its way.
2. Splitting and batching never create or lose credit, however deep the chain goes.
3. A repeated return counts once, and a repeated message is worked on once.
4. Credit never moves between orders, even when they travel in one batch.
5. The fraction reported as outstanding is exactly what the unfinished work still holds.
6. Losses, repeats and crashes only delay an order: if every node comes back, every order completes.
