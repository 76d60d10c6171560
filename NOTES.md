# Notes

## Open questions
- **Should messages survive a restart?** SPEC.md doesn't speak of saving, so the master keeps
  everything in memory. A restart loses the messages that operators haven't read, and a site that
  offers an old message after one has it reported again.
- **Who may connect?** SPEC.md has no sign-in, so a site is whoever gives its name. Operators have an
  address of their own, which sites shouldn't be able to reach.
- **How does the master learn of a trail?** The radio's trail detector tells it, at the operators'
  address, with the budget and how long the trail will last.

## Rules that must always hold
1. Nothing overruns a window: its fragments, with their headers, fit within its budget.
2. A message arrives as exactly the bytes that its site had, however it was split.
3. A window never serves two sites.
4. Nobody jumps the queue: a window goes to the earliest queued site that is still connected.
5. A site that disconnects loses its place, and rejoins at the back.
6. A message is never reported complete before all of its fragments have arrived.
7. A message is never reported complete twice.
