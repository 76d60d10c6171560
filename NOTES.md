# Notes

## Open questions
- **Should messages survive a restart?** SPEC.md doesn't speak of saving, so the master keeps
  everything in memory. A restart loses the messages that operators haven't read, and a site that
  offers an old message after one has it reported again.
- **Should anything ever free a message?** Nothing does, so the memory fills in the end, and one site
  can fill it for all. Only a restart helps then. Operators could delete what they've read, and a
  site could have a quota, but the master would still have to remember each id to report it only once.
- **Should a site that redials replace its old connection?** It gets `ERR taken` until the master has
  noticed that the old one is gone. If the link died without a close, that can take minutes, and a
  window that comes meanwhile is wasted on it. Replacing it would be prompt, but with no sign-in,
  anyone could then put a site out of the queue.
- **Who may connect?** SPEC.md has no sign-in, so a site is whoever gives its name. Operators have an
  address of their own, which sites shouldn't be able to reach.
- **How does the master learn of a trail?** The radio's trail detector tells it, at the operators'
  address, with the budget and how long the trail will last.
- **Should a queued site be able to offer another message?** SPEC.md has it queue "with its pending
  messages", so it can't, and one that tries loses its place (see README.md). A line could cross
  with `WINDOW`, so allowing it would take a change to the protocol, to tell a line from a fragment.

## Rules that must always hold
1. Nothing overruns a window: its fragments, with their headers, fit within its budget.
2. A message arrives as exactly the bytes that its site had, however it was split.
3. A window never serves two sites.
4. Nobody jumps the queue: a window goes to the earliest queued site that is still connected.
5. A site that disconnects loses its place, and rejoins at the back.
6. A message is never reported complete before all of its fragments have arrived.
7. A message is never reported complete twice.
8. A site has one place in the queue at most.
9. A whole message is complete if its CRC matches, and is discarded only if it doesn't.
10. A complete message keeps its number in `MESSAGES`, so an operator who polls misses none.

## Other rules
- A site's messages go in the order that it offered them. One that would fit a whole window is still
  split if only part of it fits in the room that's left, so that no airtime is wasted.
- The budget covers what a site sends in its window. Commands and the master's replies are free.
- A site has one window for each time that it queues, and then goes to the back.
- Windows may overlap, and the oldest free one goes first. One that opens on an empty queue can be
  taken until it fades.
- A window stays with its site, even if that site then disconnects or sends nothing.
- A fragment counts only if all of it arrives before its window fades.
- A queued site may wait for as long as it takes. Otherwise a site is disconnected after 60 s of
  silence. An operator may stay silent after one valid command.
- A queued site that closes only its sending side has disconnected. So has one that leaves so many
  replies unread that it can't be sent `QUEUED` within 200 ms.
- A site whose link dies without a close keeps its place and its name until TCP notices, in 100 to
  200 s, or until it has been silent for 60 s after its turn. Even after a close, a redial can be
  handled first, so a site should try again after `ERR taken`.
- Partial and complete messages are kept until the server stops. Once memory is short, every fragment
  and every new site gets `ERR full`, and operators can still list and read messages. It's short when
  the messages, 2 MB for operators and 256 KB for each connected site come to 70% of the limit.
