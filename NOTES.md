# Notes

## Open questions
None.

## Rules that must always hold
1. Nothing overruns a window: its fragments, with their headers, fit within its budget.
2. A message arrives as exactly the bytes that its site had, however it was split.
3. A window never serves two sites.
4. Nobody jumps the queue: a window goes to the earliest queued site that is still connected.
5. A site that disconnects loses its place, and rejoins at the back.
6. A message is never reported complete before all of its fragments have arrived.
7. A message is never reported complete twice, even if it has been dropped.
8. A site has one place in the queue at most.
9. A whole message is complete if its CRC matches, and is discarded only if it doesn't.
10. A complete message keeps its number in `MESSAGES`, and no other gets that number even after it's
    dropped, so an operator who polls misses none.
11. A site has one connection at most. One that has been replaced takes no window, stores no
    fragment, and never costs its successor its name or its place.
12. A redial never gains a site a window or an earlier place in the queue.
13. Whenever a redial comes, a message still arrives as exactly its bytes, and is reported complete
    only once.
14. No restart, crash or power cut takes back anything that a site or an operator was told about a
    message. Only `DROP` takes a complete message away.
15. Across restarts too, a message arrives as exactly its bytes, is reported complete only once, and
    keeps its number.
16. A slow disk never makes a fragment late, wherever the log goes. No reply or window waits for a line
    to be logged. `TRAIL`, a greeting and another site's turn never wait for the disk, except that a
    command waits for a `DROP` ahead of it on its own connection.
17. A start that's refused leaves what's saved as it was.
18. `DROP` removes the message that it names, and no other.
19. After `DROP` gets `OK`, no restart, crash or power cut lets the message be read again.
20. A master starts again under the limit that it ran with, with every message that it kept.
21. The master never changes a file that isn't its own.

## Other rules
- A site's messages go in the order that it offered them. One that would fit a whole window is still
  split if only part of it fits in the room that's left, so that no airtime is wasted.
- The budget covers what a site sends in its window. Commands and the master's replies are free.
- A site has one window for each time that it queues, and then goes to the back.
- Windows may overlap, and the oldest free one goes first. One that opens on an empty queue can be
  taken until it fades.
- A window stays with the connection that took it, even if that one then disconnects, is replaced or
  sends nothing. It doesn't pass to its site's next connection.
- A fragment counts only if all of it arrives before its window fades.
- A queued site may wait for as long as it takes. Otherwise a site is disconnected after 60 s of
  silence. An operator may stay silent after one valid command.
- A queued site that closes only its sending side has disconnected. So has one that leaves so many
  replies unread that it can't be sent `QUEUED` within 200 ms.
- The last greeting that the master accepts has the name, and the connection that had it has then
  disconnected. A redial can be handled before the close that came ahead of it, and is then logged as
  a replacement too.
- A greeting that gets `ERR bad` or `ERR full` replaces nothing. A redial needs a free connection, like
  any caller, but its site counts only once toward the memory.
- A site whose link dies without a close keeps its place and its name until it redials, until TCP
  notices, in 100 to 200 s, or until it has been silent for 60 s after its turn.
- Partial messages are kept for good, and complete ones until they're dropped, in memory as well as in
  the folder. Once memory is short, every fragment and every greeting gets `ERR full`, and operators can
  still list, read and drop messages.
- Memory is short when the messages, 2 MB for operators and 256 KB for each connected site come to
  70% of the limit, leaving out 384 KB for the log. Fragments are allowed a 64th of the limit more, for
  the buffers that save them.
- A start under a lower limit than the last, or on a folder with no `messages.limit`, is refused if the
  messages and 3 MB come to 82% of the limit. The bytes of dropped and discarded messages don't count.
- A start is refused, with nothing changed, if the folder has a name that the log's library takes for an
  unfinished restore, such as `store~` or `messages~.0`.
- A master doesn't start on a full disk, even just so that operators can read.
- Operators see the messages as they're saved, so only `DROP` waits for the disk or gets `ERR disk`. A
  fragment that's still being saved shows only in its window's `used`, so a `DROP` of its message gets
  `ERR missing` at once.
- A dropped message is never forgotten, and its site can't tell that it was dropped. An offer of it gets
  `HAVE`, and another message with its id gets `ERR conflict`.
- A `DROP` may wait for 8 s, counted from its turn on its connection. One that finds the message already
  being dropped waits for that too, and then gets `ERR missing`.
- A removal is saved as soon as the disk allows, even if its operator has since got `ERR disk` or hung up.
- An offer waits for the disk only while a fragment of that same message is being saved. A connection's
  offers may wait for 8 s in all.
- A fragment that arrived in time is saved as soon as the disk allows, even if its site has since got
  `ERR disk`, hung up or redialed. Its message's time is still that of its arrival.
- A crash just after a message is saved can leave it with no "message reassembled" in the log, and the
  same goes for a removal and "message dropped".
- A connection that's replaced isn't sent the replies that were still waiting for the disk. One that
  ends with `ERR bad` or `ERR full` is sent them first.
