# Reviews

## 2027-01-07, of 5ffd20a

Tried on the built server, over real sockets:
- Odd, overlong and cut-off lines at both addresses, the edge of each number, messages that look like
  replies, and pipelined `DROP`s followed by a half close.
- 316 kills and stops while six sites sent and redialed and three operators raced to drop, a third of
  them with failing writes or syncs. None of 208,000 messages was lost, changed, renumbered, completed
  twice or read after its `DROP`.
- A folder that's reached through a link, moved or replaced while in use, cut short or damaged.
- Filling the memory with whole and split messages of many sizes, and then dropping, refilling and
  restarting. Reading and dropping a full 1G on one CPU took 22 s, and no `TRAIL` waited over 7 ms.

### Bugs

**1. A master that filled its memory can refuse to start again under the same limit.** Here are two
ways, each on a fresh folder with `STET_MEMORY=64M`. A rewrite shows as the log moving from `messages.0`
to `messages.1`.

With two sites and `DROP`:
1. For each id from 1 to 5,000, `ridge` sends 3,000 bytes through `TRAIL 1808 1000` and
   `TRAIL 1208 1000`, and then `peak` sends 3,000 bytes through `TRAIL 3008 1000`. Both hang up.
2. Wait for the log to be rewritten, which happens by itself within a minute.
3. `DROP ridge 1` to `DROP ridge 4500` each get `OK`.
4. `big` sends messages of 60,000 bytes, one for each `TRAIL 60008 1000`, until `ERR full` (344 of them).
5. Stop the master with SIGTERM or SIGKILL, and start it with the same limit.

With no `DROP`:
1. Each of 300 sites sends the first 45,000 bytes of a 60,000-byte message, through three windows of
   `TRAIL 15008 1000`. It hangs up after each window.
2. Wait for the log to be rewritten, which takes five minutes.
3. Each site completes its message through one more such window.
4. Do steps 4 and 5 above (338 messages).

It should start, with every message. NOTES.md says that "a master that stopped while memory was short
starts again under the same limit", and the ticket's case 5 asks for that after dropping and refilling.

It exits with 1 at every try, saying `what's saved doesn't fit the memory limit`. So no site is served,
and no operator can read or drop anything. Nothing is lost: with 80M it starts and lists every message.
Much the same happened at 256M, with 600 sites. The first way does start if step 2 is left out, or if
`ridge`'s messages aren't split.

**2. If a rewrite of the log fails once, dropped messages stay in the folder after the disk recovers.**
1. `ridge` completes 300 messages of 60,000 bytes. Stop the master with SIGTERM.
2. Start it with one write of the next rewrite set to fail, as on a disk with no room for the copy:
   `strace -D -f -o /dev/null -P "$PWD/data/messages.1" -e trace=pwrite64
   -e inject=pwrite64:error=ENOSPC:when=1 tmp/main … --data "$PWD/data"`.
3. `DROP ridge 1` to `DROP ridge 299`, 20 ms apart, each get `OK`. About halfway, the log says
   `compaction failed (full), and will be retried later`. The disk works from then on.

The folder should soon be under about 1.2 MB, as it is without the fault (0.3 MB). README.md says that
the log is "rewritten once it passes twice the total plus 1 MB", and that the master "carries on by
itself once the disk works". The ticket says that a dropped message's bytes leave the folder.

It still had 18 MB seven minutes later, when the trial ended, and the later `DROP`s didn't help. It shrank
after a restart, and in another run once sites had sent 1.2 MB more. So an operator who drops messages
because the disk is nearly full may get no room back.

### For the owner to decide

Each of these was seen, and is or may be deliberate.
- **A partial message can never be removed.** One caller filled 64M with 625 that it never finished. Sites
  then got `ERR full`, `DROP` got `ERR missing`, and a restart made room for just 18 more messages. A logger
  that loses a half-sent message also gets `ERR conflict` for that id for good.
- **Dropping tiny messages makes no room.** With 32M full of 132,000 nine-byte readings, sites still got
  `ERR full` after all were dropped. A restart made room for 11,000. This is NOTES.md's open question.
- **Dropping small messages from among kept ones may make little room.** With 32M full of 3,000-byte
  messages, dropping every other one (9 MB) made room for under 1 MB of 9,000-byte messages.
- **A split message can take twice its size in memory.** 64M held 330 of the largest messages when each
  came as 65,000 bytes and then 535. That's 21 MB, where whole messages of 60,000 bytes fit about 38 MB.
- **A logger that reuses an id can lose a reading silently.** If the new reading has the same bytes as the
  old one, such as `depth=0`, it gets `HAVE`, even after the old one was dropped.
- **A dropped message can come back.** After `OK`, a SIGKILL and one changed bit in the log's last record,
  the master logged the damage and started, and `READ` gave the message. README.md allows this, though
  NOTES.md's rule 19 doesn't mention it.
- **A start deletes any file named `probe` in the data folder,** without a word. README.md doesn't say that
  the folder has to be the master's alone.
- **A lower limit can be refused though what's kept fits it.** After 45% of a full 64M was dropped, which
  is too little for a rewrite, a start with 40M was refused.
- **A rewrite on a slow disk gives `ERR disk`.** With 1.5 s for each sync, one site got it.
- **There's no sign-in.** A stranger who gives a site's name replaces it, and anyone at the operators'
  address can drop any message.

## 2027-01-07, of 6c931b9

The code is as it was for the review above, so its two bugs stand. Tried on the built server:
- About 2,300 changed bytes, cuts and missing files, in folders left by a kill, a stop, a rewrite and a
  start after a crash. Each was refused, harmless, or within README.md's "Damage that goes unnoticed".
- One failed write, sync, truncation or stat at each of about 350 points, from the start to the end of a
  rewrite. Failed reads and kills during a start, two minutes of a full, read-only or hung disk, and the
  log's files removed or renamed while in use. Nothing was lost. Bug 2 above also follows a failed sync or
  truncation.
- 260 random runs of filling, dropping and restarting at 16M to 64M, with whole messages only.
- Queues of 300 sites, most of which closed, reset, half closed, spoke or redialed just before a burst of
  trails. All 6,763 windows went to the right site. 450,000 broken connections leaked no memory.
- A turn after 65 s in the queue, a turn that outlasts a 60 s window, messages that look like HTTP or TLS,
  ports that are in use, odd names for the folder, and few file descriptors.

### Bugs

**1. A master that filled its memory can refuse to start again, even with no split message and no
rewrite.** This is the failure of bug 1 above, without either thing that its two ways need, so check a
cure against these steps too. On a fresh folder with `STET_MEMORY=41M`, every message goes whole through
`TRAIL 1000000 5000`, with as many in each window as fit, up to 1,000. Each site hangs up when it's done.
1. `ridge` sends 239 messages of 60,000 bytes.
2. `upper-ridge-snow-pillow-site-7` sends messages of 9 bytes until `ERR full` (about 65,000).
3. `DROP ridge 1` to `DROP ridge 239` each get `OK`.
4. `big` sends messages of 2,049 bytes until `ERR full` (about 5,600). The log is still in `messages.0`.
5. Stop the master with SIGTERM, and start it with the same limit.

It should start, with every message, since NOTES.md says that "a master that stopped while memory was short
starts again under the same limit".

In 7 runs of 10 it exited with 1, saying `what's saved doesn't fit the memory limit`, and usually did so at
every try. Nothing is lost: with 42M it starts and lists every message. It does start if steps 3 and 4 are
left out. This way is rare. It came up in 3 of the 260 random runs, at 18M, 37M and 41M, and not in 25
runs like the steps above at 64M to 256M.

### For the owner to decide

Each of these was seen, and is or may be deliberate.
- **A slow disk does cost airtime if standard error goes to a file on it.** With 500 ms for each write to
  that file, `TRAIL 64 800` was answered after 0.5 s, `WINDOW` came after 1 s, and a fragment that was sent
  at once got `LATE`. A 400 ms trail reached no site. That's the library's way of logging, but NOTES.md's
  rule 16 makes no exception for it. A pipe that nobody read held nothing up.
- **One large fragment that doesn't fit the disk blocks every `DROP`.** With files limited to 1,000,000
  bytes and 31 KB of that left, a 60,000-byte fragment got `ERR disk`. So then did each `DROP`, and another
  site's 9-byte reading. After a restart under the same limit, those succeeded.
- **The sites' address holds only one connection for each MB of the limit,** and README.md doesn't say so.
  That was 64 at 64M and 256 at 256M with no messages kept, and 352 at 1G with 1,024 file descriptors. A
  queued site may wait for ever, so one caller who queues under that many names gets every other greeting
  `ERR full`, even a redial.
- **A trail detector that's quiet for its first minute is disconnected.** Its first `TRAIL`, 62 s after it
  connected, opened no window. NOTES.md implies this, but README.md doesn't tell it to send a command first.
- **The front site can be given a window that's about to fade while a fresh one is open.** It got one with
  50 ms left, its fragment was `LATE`, and the site behind it got the one with 2 s.
- **Each `DROP` on a connection takes a sync of its own.** With 50 ms for a sync, 1,000 messages arrived in
  0.2 s, and 1,000 pipelined `DROP`s of them took 51 s.
- **Operators who stop reading can get another operator cut off.** With the memory full and every other
  operator's connection stalled on long replies, a `MESSAGES` was reset with no `ERR full`, in 2 runs of 12.
  Sixty operators who kept reading had no trouble.
- **A log that loses its end after a crash can lose answered messages without a word.** Cut at the end of a
  record, it started with three of five messages and logged no warning. README.md allows this.
