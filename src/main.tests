// These tests run the real main on a simulated network and clock.
import runtime
import tasks
import server/scenarios {
  checkpoint, close, connect_to, consistently, kill, power_loss, send_sigterm, start, wait,
  write_bytes, write_bytes_until,
}
import ./model { Model, Ridge, reading }
import ./scenes {
  expect_replaced, fragment, give_window, offer, operate, queue_site, reading_offer, receive, send,
  set_clock, start_a_second, untimed, with_server,
}

// ## Windows

test "each trail is announced as a numbered window, and logged" with scenarios {
  with_server(() => {
    since = checkpoint()
    expect operate("TRAIL 64 1500") == "OK 1\n"
    wait(10m)
    expect operate("TRAIL 32 1000") == "OK 2\n"
    expect since.was_logged("window announced window=1 budget=64 ms=1500")
  })
}

test "trails that are announced at once get different numbers" with scenarios {
  with_server(() => {
    for i in 0..3 { connect_to("radio-{i}", 9000) }
    replies = simulate(only: [], () => tasks.map_index(3, i => send("radio-{i}", "TRAIL 64 900\n")))
    expect replies.sorted() == ["OK 1\n", "OK 2\n", "OK 3\n"]
  })
}

test "an operator's bad line closes the connection" with scenarios {
  line = each(
    "",
    "HELLO",
    "TRAIL 64",
    "TRAIL 8 900",
    "TRAIL 1000001 900",
    "TRAIL 64 0",
    "TRAIL 64 60001",
    "PARTIAL ridge",
    "PARTIAL ridge 4294967296",
    "DROP ridge",
    "DROP ridge x",
    "DROP ridge 4294967296",
    "DROP ridge 1 2",
  )
  with_server(() => {
    reply = write_bytes("operator", "{line}\nTRAIL 64 900\n", 1s)
    expect reply.bytes() == "ERR bad\n"
    expect reply.is_closed()
  })
}

// ## The queue

test "windows go to the sites in the order that they queued" with scenarios {
  with_server(() => {
    queue_site("ridge", "depth=142", 1)
    queue_site("saddle", "depth=87", 2)
    wait(5m)
    expect operate("QUEUE") == "OK 2\nridge messages=1 bytes=9\nsaddle messages=1 bytes=8\n"

    since = checkpoint()
    expect operate("TRAIL 64 1500") == "OK 1\n"
    expect receive("ridge") == "WINDOW 1 64 1\nSEND 1 1 0 9\n"
    expect receive("saddle") == ""
    expect since.was_logged(`window taken site="ridge" window=1 fragments=1`)
    expect operate("QUEUE") == "OK 1\nsaddle messages=1 bytes=8\n"

    expect operate("TRAIL 12 1500") == "OK 2\n"
    expect receive("saddle") == "WINDOW 2 12 1\nSEND 1 1 0 4\n"
    expect operate("TRAIL 99 1500") == "OK 3\n"
    expect operate("WINDOWS")
      == "OK 2 announced=3 taken=2\n1 ridge budget=64 used=0\n2 saddle budget=12 used=0\n"
  })
}

test "a site that disconnects while waiting rejoins at the back" with scenarios {
  with_server(() => {
    queue_site("ridge", "depth=142", 1)
    queue_site("saddle", "depth=87", 2)
    close("ridge")
    expect operate("QUEUE") == "OK 1\nsaddle messages=1 bytes=8\n"

    queue_site("ridge", "depth=142", 2)
    expect operate("TRAIL 64 1500") == "OK 1\n"
    expect receive("saddle") == "WINDOW 1 64 1\nSEND 1 1 0 8\n"
    expect receive("ridge") == ""
  })
}

type EarlySize = Int where 1 <= it <= 100_000

// What a site does once it's queued.
data Conduct { sends: EarlySize?, hangs_up: Bool }

test "windows go, in order, to just the queued sites that stay and keep quiet" (
  conducts: [Conduct; 4],
  is_trail_prompt: Bool,
) with scenarios {
  with_server(() => {
    for i in 0..4 { queue_site("site-{i}", "x", i + 1) }
    var waiting = List<Text>()
    for i, conduct in conducts {
      if conduct.sends is some(size) { _ = write_bytes("site-{i}", "x".repeat(size), 0s) }
      if conduct.hangs_up { close("site-{i}") }
      if conduct.sends is none and not conduct.hangs_up { waiting.push("site-{i}") }
    }

    if not is_trail_prompt {
      wait(1100ms)
      places = waiting.map(site => "{site} messages=1 bytes=1\n")
      expect operate("QUEUE") == "OK {waiting.size}\n{places.join("")}"
    }

    expect send("operator", "TRAIL 64 20\n".repeat(4)) == "OK 1\nOK 2\nOK 3\nOK 4\n"
    for i, site in waiting {
      expect receive(site) == "WINDOW {i + 1} 64 1\nSEND 1 1 0 1\n"
    }

    expect operate("WINDOWS").starts_with("OK {waiting.size} ")
  })
}

test "brief windows that overlap each reach a site at once" with scenarios {
  with_server(() => {
    for i, site in ["a", "b", "c"] { queue_site(site, "x", i + 1) }
    expect operate("TRAIL 64 20\nTRAIL 64 20\nTRAIL 64 20") == "OK 1\nOK 2\nOK 3\n"
    for i, site in ["a", "b", "c"] { expect receive(site).starts_with("WINDOW {i + 1} ") }
  })
}

test "a site can take a window that's still open, but not one that has faded" with scenarios {
  with_server(() => {
    expect operate("TRAIL 64 1000\nTRAIL 32 5000") == "OK 1\nOK 2\n"
    wait(1s)
    expect send("ridge", "SITE ridge\n{offer(1, "x")}QUEUE\n")
      == "OK\nOK 0\nQUEUED 1\nWINDOW 2 32 1\nSEND 1 1 0 1\n"
  })
}

test "of the sites that race for an open window, only the first in the queue gets it"
    with scenarios {
  with_server(() => {
    expect operate("TRAIL 64 5000") == "OK 1\n"
    replies = simulate(only: [], () => tasks.map_index(3, i => {
      send("site-{i}", "SITE site-{i}\n{offer(1, "x")}QUEUE\n")
    }))

    winners = replies.filter(reply => reply.contains("WINDOW"))
    expect winners == ["OK\nOK 0\nQUEUED 1\nWINDOW 1 64 1\nSEND 1 1 0 1\n"]
  })
}

test "an id is offered for one message, and a site needs one to queue" with scenarios {
  with_server(() => {
    expect send("ridge", "SITE ridge\nQUEUE\n") == "OK\nERR empty\n"
    expect send("ridge", offer(1, "abc") + offer(1, "abc") + offer(1, "abd") + "QUEUE\n")
      == "OK 0\nOK 0\nERR conflict\nQUEUED 1\n"
    expect operate("QUEUE") == "OK 1\nridge messages=1 bytes=3\n"
  })
}

test "the longest name, and the largest id, size and checksum, are accepted" with scenarios {
  with_server(() => {
    name = "Az09-_.".pad_end(64, 'x')
    expect send("a", "SITE {name}\nOFFER 4294967295 65535 ffffffff\nQUEUE\n")
      == "OK\nOK 0\nQUEUED 1\n"
    expect operate("TRAIL 1000000 60000") == "OK 1\n"
    expect receive("a") == "WINDOW 1 1000000 1\nSEND 4294967295 1 0 65535\n"
  })
}

test "a site's bad line closes the connection" with scenarios {
  lines = each(
    "QUEUE",
    "SITE a=b",
    "SITE {"a".repeat(65)}",
    "SITE a\nTRAIL 64 900",
    "SITE a\nOFFER 1 0 0",
    "SITE a\nOFFER 1 65536 0",
    "SITE a\nOFFER 4294967296 1 0",
    "SITE a\nOFFER 1 1 100000000",
    "SITE a\n{"x".repeat(300)}",
  )
  with_server(() => {
    reply = write_bytes("a", "{lines}\nQUEUE\n", 1s)
    expect reply.bytes() == "OK\n".repeat(lines.count("\n")) + "ERR bad\n"
    expect reply.is_closed()
  })
}

// ## Fragments

test "a long message takes several windows, and its site queues again for each" with scenarios {
  with_server(() => {
    since = checkpoint()
    queue_site("ridge", "depth=142", 1)
    queue_site("saddle", "ok", 2)
    expect operate("TRAIL 14 1500") == "OK 1\n"
    expect receive("ridge") == "WINDOW 1 14 1\nSEND 1 1 0 6\n"
    expect send("ridge", fragment(1, 1, "depth=")) == "STORED 1 1\n"
    expect send("ridge", "{offer(2, "temp=-9")}QUEUE\n") == "OK 0\nQUEUED 2\n"
    expect operate("QUEUE") == "OK 2\nsaddle messages=1 bytes=2\nridge messages=2 bytes=10\n"
    expect not since.was_logged("reassembled")

    expect operate("TRAIL 64 1500\nTRAIL 23 1500") == "OK 2\nOK 3\n"
    expect receive("ridge") == "WINDOW 3 23 2\nSEND 1 2 6 3\nSEND 2 1 0 4\n"
    expect send("ridge", fragment(1, 2, "142") + fragment(2, 1, "temp"))
      == "COMPLETE 1\nSTORED 2 1\n"
    expect send("saddle", fragment(1, 1, "ok")) == "WINDOW 2 64 1\nSEND 1 1 0 2\nCOMPLETE 1\n"
    expect since.was_logged(`message reassembled site="ridge" id=1 bytes=9 fragments=2`)
    expect operate("WINDOWS") == """
      OK 3 announced=3 taken=3
      1 ridge budget=14 used=14
      2 saddle budget=64 used=10
      3 ridge budget=23 used=23

      """
  })
}

test "a site that reconnects carries on after its last whole fragment" with scenarios {
  with_server(() => {
    give_window("ridge", "depth=142", 12)
    expect send("ridge", fragment(1, 1, "dept") + "QUEUE\n") == "STORED 1 1\nQUEUED 1\n"
    expect operate("TRAIL 64 1500") == "OK 2\n"
    expect send("ridge", fragment(1, 2, "h=142")[..11]) == "WINDOW 2 64 1\nSEND 1 2 4 5\n"
    close("ridge")

    expect operate("TRAIL 64 1500") == "OK 3\n"
    expect send("ridge", "SITE ridge\n{offer(1, "depth=143")}{offer(1, "depth=142")}QUEUE\n")
      == "OK\nERR conflict\nOK 4\nQUEUED 1\nWINDOW 3 64 1\nSEND 1 2 4 5\n"
    expect send("ridge", fragment(1, 2, "h=142")) == "COMPLETE 1\n"
  })
}

test "a message that's offered again isn't completed again" with scenarios {
  with_server(() => {
    since = checkpoint()
    give_window("ridge", "depth=142", 64)
    expect send("ridge", fragment(1, 1, "depth=142") + "QUEUE\n") == "COMPLETE 1\nERR empty\n"
    close("ridge")
    wait(1s)

    expect send("ridge", "SITE ridge\n{offer(1, "depth=142")}{offer(1, "depth=143")}QUEUE\n")
      == "OK\nHAVE\nERR conflict\nERR empty\n"
    expect since.log_lines().count(line => line.contains("message reassembled")) == 1
  })
}

test "a fragment that misses its window is asked for again" with scenarios {
  with_server(() => {
    give_window("ridge", "depth=142", 64)
    expect send("ridge", fragment(1, 1, "depth=142")[..10]) == ""
    wait(1500ms)
    expect send("ridge", "pth=142QUEUE\n") == "LATE 1 1\nQUEUED 1\n"
    expect operate("WINDOWS") == "OK 1 announced=1 taken=1\n1 ridge budget=64 used=0\n"

    expect operate("TRAIL 64 1500") == "OK 2\n"
    expect send("ridge", fragment(1, 1, "depth=142")) == "WINDOW 2 64 1\nSEND 1 1 0 9\nCOMPLETE 1\n"
  })
}

test "a fragment that wasn't asked for closes the connection, and counts for nothing"
    with scenarios {
  wrong = each(
    fragment(1, 1, "depth"),
    fragment(1, 1, "dep"),
    fragment(1, 2, "dept"),
    fragment(2, 1, "dept"),
  )
  with_server(() => {
    give_window("ridge", "depth=142", 12)
    reply = write_bytes("ridge", wrong, 1s)
    expect reply.bytes() == "ERR bad\n"
    expect reply.is_closed()
    expect operate("WINDOWS") == "OK 1 announced=1 taken=1\n1 ridge budget=12 used=0\n"
    queue_site("ridge", "depth=142", 1)
  })
}

test "a queued site that sends anything gets ERR bad and loses its place, and no window is lost"
    with scenarios {
  early =
    each(copy offer(2, "temp=-9").bytes, copy "QUEUE\n".bytes, ['\n'], fragment(1, 1, "depth=142"))
  is_trail_prompt = each(false, true)
  with_server(() => {
    queue_site("ridge", "depth=142", 1)
    queue_site("saddle", "ok", 2)
    _ = write_bytes("ridge", early, 0s)
    if is_trail_prompt { expect operate("TRAIL 64 1500") == "OK 1\n" }
    reply = write_bytes("ridge", "", 1100ms)
    expect reply.bytes() == "ERR bad\n"
    expect reply.is_closed()

    if not is_trail_prompt { expect operate("TRAIL 64 1500") == "OK 1\n" }
    expect receive("saddle") == "WINDOW 1 64 1\nSEND 1 1 0 2\n"
    close("ridge")
    queue_site("ridge", "depth=142", 1)
  })
}

test "a line that crosses with WINDOW gets ERR bad, and that window carries nothing"
    with scenarios {
  line = each(offer(2, "temp=-9"), "QUEUE\n", "\n")
  with_server(() => {
    queue_site("ridge", "depth=142", 1)
    queue_site("saddle", "ok", 2)
    expect operate("TRAIL 64 1500") == "OK 1\n"

    // A line that's shorter than a header is only noticed once the fragment follows it.
    reply = write_bytes("ridge", concat([line, fragment(1, 1, "depth=142")]), 1s)
    expect reply.bytes() == "WINDOW 1 64 1\nSEND 1 1 0 9\nERR bad\n"
    expect reply.is_closed()

    // The window carried nothing and isn't passed on, and the site starts again at the back.
    expect operate("WINDOWS\nPARTIAL")
      == "OK 1 announced=1 taken=1\n1 ridge budget=64 used=0\nOK 0\n"
    expect receive("saddle") == ""
    close("ridge")
    queue_site("ridge", "depth=142", 2)
  })
}

test "a site that sends lines while it's queued still loses its place when it disconnects"
    with scenarios {
  line_count = each(1, 4000)
  with_server(() => {
    queue_site("ridge", "depth=142", 1)
    queue_site("saddle", "ok", 2)
    expect send("ridge", "OFFER 2 1 0\n".repeat(line_count)) == ""
    close("ridge")
    expect operate("TRAIL 64 1500") == "OK 1\n"
    expect receive("saddle") == "WINDOW 1 64 1\nSEND 1 1 0 2\n"
  })
}

test "a message whose bytes don't match its checksum has to be offered again" with scenarios {
  with_server(() => {
    since = checkpoint()
    give_window("ridge", "depth=142", 64)
    expect send("ridge", fragment(1, 1, "depth=143") + "QUEUE\n") == "CORRUPT 1\nERR empty\n"
    expect since.was_logged(`message discarded for a wrong checksum site="ridge" id=1`)
    expect not since.was_logged("reassembled")
    expect operate("MESSAGES\nPARTIAL\nREAD ridge 1") == "OK 0\nOK 0\nERR missing\n"
    expect send("ridge", offer(1, "depth=142")) == "OK 0\n"
  })
}

// ## What operators see of messages

test "a message is listed as partial until it's complete, and only then can be read"
    with scenarios {
  with_server(() => {
    give_window("saddle", "a\r\nb\nc", 12)
    expect send("saddle", fragment(1, 1, "a\r\nb")) == "STORED 1 1\n"
    give_window("ridge", "depth=142", 10)
    expect send("ridge", fragment(1, 1, "de")) == "STORED 1 1\n"
    close("ridge")
    expect operate("PARTIAL")
      == "OK 2\nridge 1 size=9 received=2 fragments=1\nsaddle 1 size=6 received=4 fragments=1\n"
    expect operate("PARTIAL ridge 1") == "OK 1\nsaddle 1 size=6 received=4 fragments=1\n"
    expect operate("MESSAGES") == "OK 0\n"
    expect operate("READ saddle 1") == "ERR missing\n"

    expect operate("TRAIL 64 1500") == "OK 3\n"
    expect send("saddle", "QUEUE\n") == "QUEUED 1\nWINDOW 3 64 1\nSEND 1 2 4 2\n"
    expect send("saddle", fragment(1, 2, "\nc")) == "COMPLETE 1\n"
    expect operate("PARTIAL") == "OK 1\nridge 1 size=9 received=2 fragments=1\n"
    expect untimed(operate("MESSAGES")) == "OK 1\n1 saddle 1 size=6\n"
    expect operate("READ saddle 1") == "OK 6\na\r\nb\nc\n"
  })
}

test "an operator can ask for just the messages completed since the last one seen" with scenarios {
  with_server(() => {
    for site in ["saddle", "ridge"] {
      give_window(site, "ok", 64)
      expect send(site, fragment(1, 1, "ok")) == "COMPLETE 1\n"
    }

    expect untimed(operate("MESSAGES 0")) == "OK 2\n1 saddle 1 size=2\n2 ridge 1 size=2\n"
    expect untimed(operate("MESSAGES 1")) == "OK 1\n2 ridge 1 size=2\n"
    expect operate("MESSAGES 2\nMESSAGES {1 << 56}") == "OK 0\nOK 0\n"
  })
}

test "a message is numbered when it's completed, and keeps that number" with scenarios {
  with_server(() => {
    give_window("ridge", "depth=142", 12)
    expect send("ridge", fragment(1, 1, "dept")) == "STORED 1 1\n"
    give_window("saddle", "ok", 64)
    expect send("saddle", fragment(1, 1, "ok")) == "COMPLETE 1\n"
    expect untimed(operate("MESSAGES")) == "OK 1\n1 saddle 1 size=2\n"

    // This one was begun earlier, and its site's name comes first.
    expect operate("TRAIL 64 1500") == "OK 3\n"
    expect send("ridge", "QUEUE\n") == "QUEUED 1\nWINDOW 3 64 1\nSEND 1 2 4 5\n"
    expect send("ridge", fragment(1, 2, "h=142")) == "COMPLETE 1\n"
    close("saddle")
    expect untimed(operate("MESSAGES")) == "OK 2\n1 saddle 1 size=2\n2 ridge 1 size=9\n"
  })
}

test "a message has the time of its last fragment, and a clock that's set back reorders nothing"
    with scenarios {
  with_server(() => {
    give_window("ridge", "depth=142", 14)
    expect send("ridge", fragment(1, 1, "depth=") + "QUEUE\n") == "STORED 1 1\nQUEUED 1\n"
    expect operate("TRAIL 64 1500") == "OK 2\n"
    set_clock("2027-01-07T13:05:09.900Z")
    expect send("ridge", fragment(1, 2, "142")).ends_with("COMPLETE 1\n")

    give_window("peak", "ok", 64)
    set_clock("2026-12-31T23:59:59Z")
    expect send("peak", fragment(1, 1, "ok")) == "COMPLETE 1\n"
    expect operate("MESSAGES") == """
      OK 2
      1 ridge 1 size=9 at=2027-01-07T13:05:09Z
      2 peak 1 size=2 at=2026-12-31T23:59:59Z

      """
  })
}

// ## Redials

test "a redial replaces a queued connection, and starts afresh at the back" with scenarios {
  with_server(() => {
    since = checkpoint()
    queue_site("ridge", "depth=142", 1)
    queue_site("peak", "depth=142", 2)
    expect send("redial", "SITE ridge\n") == "OK\n"
    expect_replaced("ridge")
    expect operate("QUEUE") == "OK 1\npeak messages=1 bytes=9\n"

    expect send("redial", "QUEUE\n{reading_offer}QUEUE\n") == "ERR empty\nOK 0\nQUEUED 2\n"
    expect operate("TRAIL 64 2000") == "OK 1\n"
    expect receive("peak") == "WINDOW 1 64 1\nSEND 1 1 0 9\n"
    expect receive("redial") == ""
    expect since.log_lines().count(line => line.contains("warn")) == 1
    expect since.was_logged(`warn: connection replaced site="ridge"`)
  })
}

test "a redial replaces a connection at any point in its conversation" with scenarios {
  queued = "{reading_offer}QUEUE\n"
  (sent, has_window) = each(
    ("", false),
    ("OFFER 1 ", false),
    (queued, false),
    (queued + "early", false),
    (queued, true),
  )
  with_server(() => {
    if has_window { expect operate("TRAIL 64 60000") == "OK 1\n" }
    expect send("ridge", "SITE ridge\n{sent}").starts_with("OK\n")
    expect send("redial", "SITE ridge\n{queued}") == "OK\nOK 0\nQUEUED 1\n"
    expect_replaced("ridge")
  })
}

test "an old connection's close doesn't disturb the new one" with scenarios {
  with_server(() => {
    queue_site("ridge", "depth=142", 1)
    expect send("redial", "SITE ridge\n{reading_offer}QUEUE\n") == "OK\nOK 0\nQUEUED 1\n"
    close("ridge")
    wait(2s)
    expect operate("QUEUE") == "OK 1\nridge messages=1 bytes=9\n"
    expect operate("TRAIL 64 2000") == "OK 1\n"
    expect receive("redial") == "WINDOW 1 64 1\nSEND 1 1 0 9\n"
  })
}

test "a redial in mid-window carries on after the last whole fragment, in a new window"
    with scenarios {
  with_server(() => {
    queue_site("ridge", "depth=142", 1)
    expect operate("TRAIL 14 60000") == "OK 1\n"
    expect send("ridge", fragment(1, 1, "depth=") + "QUEUE\n")
      == "WINDOW 1 14 1\nSEND 1 1 0 6\nSTORED 1 1\nQUEUED 1\n"
    expect operate("TRAIL 64 60000") == "OK 2\n"
    expect send("ridge", fragment(1, 2, "142")[..9]) == "WINDOW 2 64 1\nSEND 1 2 6 3\n"

    expect send("redial", "SITE ridge\n") == "OK\n"
    expect send("ridge", "42") == "ERR replaced\n"
    expect send("redial", "{reading_offer}QUEUE\n") == "OK 6\nQUEUED 1\n"
    expect consistently(2s, () => receive("redial") == "")
    expect operate("PARTIAL") == "OK 1\nridge 1 size=9 received=6 fragments=1\n"

    expect operate("TRAIL 64 2000") == "OK 3\n"
    expect send("redial", fragment(1, 2, "142")) == "WINDOW 3 64 1\nSEND 1 2 6 3\nCOMPLETE 1\n"
    expect operate("WINDOWS").contains("\n2 ridge budget=64 used=0\n")
    expect untimed(operate("MESSAGES\nREAD ridge 1")) == "OK 1\n1 ridge 1 size=9\nOK 9\ndepth=142\n"
  })
}

test "a redial is told HAVE for a message whose COMPLETE was never read" with scenarios {
  with_server(() => {
    give_window("ridge", "depth=142", 64)
    expect write_bytes("ridge", fragment(1, 1, "depth=142"), 0s).bytes().is_empty()
    wait(100ms)  // It has to be saved first.
    expect untimed(operate("MESSAGES")) == "OK 1\n1 ridge 1 size=9\n"
    expect send("redial", "SITE ridge\n{reading_offer}") == "OK\nHAVE\n"
    expect untimed(operate("MESSAGES")) == "OK 1\n1 ridge 1 size=9\n"
    expect_replaced("ridge", "COMPLETE 1\n")
  })
}

test "a redial replaces a connection that has stopped reading" with scenarios {
  with_server(() => {
    // These replies come to more than the 64 KB that may be unread.
    _ = write_bytes("ridge", "SITE ridge\n" + reading_offer.repeat(15_000), 0s)
    wait(10s)
    expect send("redial", "SITE ridge\n{reading_offer}QUEUE\n") == "OK\nOK 0\nQUEUED 1\n"
    ending = write_bytes("ridge", "", 200ms)
    expect ending.is_closed() and ending.bytes().size < "OK 0\n".size * 15_000
  })
}

// Sends each connection its bytes at the same moment, and returns what each got back. One may be
// held up until the other has stopped listening, so both listen again afterward.
fn race(writes: [(Text, List<u8>)]) -> List<Text> {
  early =
    simulate(only: [], () => tasks.map(writes, ((connection, bytes)) => send(connection, bytes)))
  List.filled_by(writes.size, i => early[i] + receive(writes[i].0))
}

test "a fragment that races with a redial is stored once or not at all" with scenarios {
  with_server(() => {
    since = checkpoint()
    give_window("ridge", "depth=142", 64)
    replies = race([
      ("ridge", fragment(1, 1, "depth=142")),
      ("redial", concat(["SITE ridge\n", reading_offer, "QUEUE\n"])),
    ])

    // The old connection isn't answered if it's replaced while its fragment is being saved.
    if replies[1] == "OK\nHAVE\nERR empty\n" {
      expect replies[0].trim_prefix("COMPLETE 1\n") == "ERR replaced\n"
    } else {
      expect replies == ["ERR replaced\n", "OK\nOK 0\nQUEUED 1\n"]
      expect operate("TRAIL 64 2000") == "OK 2\n"
      expect send("redial", fragment(1, 1, "depth=142"))
        == "WINDOW 2 64 1\nSEND 1 1 0 9\nCOMPLETE 1\n"
    }

    expect untimed(operate("MESSAGES\nREAD ridge 1")) == "OK 1\n1 ridge 1 size=9\nOK 9\ndepth=142\n"
    expect since.log_lines().count(line => line.contains("message reassembled")) == 1
  })
}

test "a trail that races with a redial goes to the old connection or the next site, never the new"
    with scenarios {
  with_server(() => {
    queue_site("ridge", "depth=142", 1)
    queue_site("peak", "depth=142", 2)
    replies = race([
      ("operator", concat(["TRAIL 64 100\n"])),
      ("redial", concat(["SITE ridge\n", reading_offer, "QUEUE\n"])),
    ])

    window = "WINDOW 1 64 1\nSEND 1 1 0 9\n"
    has_peak_won = receive("peak") == window
    expect_replaced("ridge", if has_peak_won { "" } else { window })
    expect replies[1] == "OK\nOK 0\nQUEUED 2\n"
      or (has_peak_won and replies[1] == "OK\nOK 0\nQUEUED 1\n")
  })
}

test "a QUEUE that races with a redial leaves the new connection out of the queue" with scenarios {
  with_server(() => {
    expect send("ridge", "SITE ridge\n{reading_offer}") == "OK\nOK 0\n"
    replies = race([("ridge", concat(["QUEUE\n"])), ("redial", concat(["SITE ridge\n"]))])
    expect replies[0].trim_prefix("QUEUED 1\n") == "ERR replaced\n" and replies[1] == "OK\n"
    expect operate("QUEUE") == "OK 0\n"
    expect send("redial", "{reading_offer}QUEUE\n") == "OK 0\nQUEUED 1\n"
  })
}

test "of twenty connections that give one name at once, just one is left" with scenarios {
  with_server(() => {
    replies = simulate(only: [], () => {
      // Each listens for the whole time, since the greeting that replaces it may be held up.
      tasks.map_index(20, i => write_bytes_until("twin-{i}", "SITE ridge\n", 5s, _ => false))
    })

    expect replies.count(reply => reply.is_closed() and reply.bytes() == "OK\nERR replaced\n") == 19
    left = replies.find_where(reply => not reply.is_closed()) else panic("none is left")
    expect replies[left].bytes() == "OK\n"
    wait(2s)
    expect send("twin-{left}", "{reading_offer}QUEUE\n") == "OK 0\nQUEUED 1\n"
  })
}

test "a greeting that's refused leaves the old connection as it was" with scenarios {
  (greeting, is_memory_short, refusal) =
    each(("SITE ridge now\n", false, "ERR bad\n"), ("SITE ridge\n", true, "ERR full\n"))
  with_server(() => {
    since = checkpoint()
    queue_site("ridge", "depth=142", 1)
    runtime.simulate_memory_shortage(is_memory_short)
    expect send("redial", greeting) == refusal
    runtime.simulate_memory_shortage(false)

    expect operate("QUEUE") == "OK 1\nridge messages=1 bytes=9\n"
    expect operate("TRAIL 64 2000") == "OK 1\n"
    expect send("ridge", fragment(1, 1, "depth=142")) == "WINDOW 1 64 1\nSEND 1 1 0 9\nCOMPLETE 1\n"
    expect not since.was_logged("replaced")
  })
}

// ## Limits

test "once memory is short, a fragment gets ERR full and nothing that had arrived is lost"
    with scenarios {
  with_server(() => {
    give_window("saddle", "ok", 64)
    expect send("saddle", fragment(1, 1, "ok")) == "COMPLETE 1\n"
    give_window("ridge", "depth=142", 12)
    expect send("ridge", fragment(1, 1, "dept") + "QUEUE\n") == "STORED 1 1\nQUEUED 1\n"

    runtime.simulate_memory_shortage(true)
    expect operate("TRAIL 64 1500") == "OK 3\n"
    expect receive("ridge") == "WINDOW 3 64 1\nSEND 1 2 4 5\n"
    reply = write_bytes("ridge", fragment(1, 2, "h=142"), 1s)
    expect reply.bytes() == "ERR full\n"
    expect reply.is_closed()
    expect operate("WINDOWS").ends_with("3 ridge budget=64 used=0\n")
    expect operate("PARTIAL") == "OK 1\nridge 1 size=9 received=4 fragments=1\n"
    expect untimed(operate("MESSAGES\nREAD saddle 1")) == "OK 1\n1 saddle 1 size=2\nOK 2\nok\n"
    expect send("redial", "SITE ridge\n") == "ERR full\n"

    runtime.simulate_memory_shortage(false)
    expect operate("TRAIL 64 1500") == "OK 4\n"
    expect send("ridge", "SITE ridge\n{offer(1, "depth=142")}QUEUE\n")
      == "OK\nOK 4\nQUEUED 1\nWINDOW 4 64 1\nSEND 1 2 4 5\n"
    expect send("ridge", fragment(1, 2, "h=142")) == "COMPLETE 1\n"
  })
}

test "a site may have 1,000 messages pending, and finishing one makes room" with scenarios {
  with_server(() => {
    offers = List.filled_by(1000, id => offer(id, "x")).join("")
    expect send("ridge", "SITE ridge\n{offers}") == "OK\n" + "OK 0\n".repeat(1000)
    expect send("ridge", offer(1000, "x") + offer(999, "x")) == "ERR many\nOK 0\n"

    expect operate("TRAIL 9 1500") == "OK 1\n"
    expect send("ridge", "QUEUE\n") == "QUEUED 1\nWINDOW 1 9 1\nSEND 0 1 0 1\n"
    expect send("ridge", fragment(0, 1, "x") + offer(1000, "x")) == "COMPLETE 0\nOK 0\n"
  })
}

test "a trail gets ERR busy while 1,000 windows are open, and uses no number" with scenarios {
  with_server(() => {
    expect send("operator", "TRAIL 64 5000\n".repeat(1001)).ends_with("\nOK 1000\nERR busy\n")
    wait(5s)
    expect operate("TRAIL 64 5000") == "OK 1001\n"
  })
}

// Ridge sends `depth=142` as each id up to `count`, through a window of its own that then fades.
fn take_windows(count: Int) {
  expect send("ridge", "SITE ridge\n") == "OK\n"
  for id in 1..=count {
    expect send("ridge", "{offer(id, "depth=142")}QUEUE\n") == "OK 0\nQUEUED 1\n"
    expect operate("TRAIL 64 500") == "OK {id}\n"
    expect send("ridge", fragment(u32(id), 1, "depth=142")).ends_with("COMPLETE {id}\n")
  }

  wait(1s)
}

fn used_windows(first: Int, last: Int) -> Text {
  List.filled_by(last - first + 1, i => "{first + i} ridge budget=64 used=17\n").join("")
}

test "windows that nobody takes don't push the used ones out of WINDOWS" with scenarios {
  with_server(() => {
    take_windows(3)
    expect send("operator", "TRAIL 64 60000\n".repeat(1001)).ends_with("\nOK 1003\nERR busy\n")
    expect operate("WINDOWS") == "OK 3 announced=1003 taken=3\n{used_windows(1, 3)}"
  })
}

test "WINDOWS lists the latest 1,000 that were taken" with scenarios {
  with_server(() => {
    take_windows(1100)
    expect send("operator", "TRAIL 64 60000\n".repeat(10)).ends_with("\nOK 1110\n")
    expect operate("WINDOWS") == "OK 1000 announced=1110 taken=1100\n{used_windows(101, 1100)}"
  })
}

// ## Silence

// Expects the master to close a connection with no reply, 60 s after it last heard from it. Up to
// two of those seconds may have gone on the test's own commands.
fn expect_timeout(connection: Str) {
  wait(57s)
  expect not write_bytes(connection, "", 200ms).is_closed()
  ending = write_bytes(connection, "", 4s)
  expect ending.is_closed() and ending.bytes().is_empty()
}

test "a site that falls silent at its turn loses its name after 60 s, and can then carry on"
    with scenarios {
  // It stops before the fragment, in its header, after that, or in its bytes.
  sent_size = each(0, 3, 8, 10)
  with_server(() => {
    give_window("ridge", "depth=142", 12)
    expect send("ridge", fragment(1, 1, "dept") + "QUEUE\n") == "STORED 1 1\nQUEUED 1\n"
    wait(2m)  // Time in the queue doesn't count.
    expect operate("TRAIL 64 60000") == "OK 2\n"
    expect send("ridge", fragment(1, 2, "h=142")[..sent_size]) == "WINDOW 2 64 1\nSEND 1 2 4 5\n"
    expect_timeout("ridge")

    since = checkpoint()
    expect operate("TRAIL 64 1500") == "OK 3\n"
    expect send("redial", "SITE ridge\n{offer(1, "depth=142")}QUEUE\n")
      == "OK\nOK 4\nQUEUED 1\nWINDOW 3 64 1\nSEND 1 2 4 5\n"
    expect send("redial", fragment(1, 2, "h=142")) == "COMPLETE 1\n"
    expect not since.was_logged("replaced")
  })
}

test "a site that's silent at its turn keeps its window, and holds up nobody" with scenarios {
  with_server(() => {
    queue_site("ridge", "depth=142", 1)
    queue_site("saddle", "ok", 2)
    expect operate("TRAIL 64 60000") == "OK 1\n"
    expect receive("ridge").starts_with("WINDOW 1 ")
    expect consistently(10s, () => receive("saddle") == "")

    expect operate("TRAIL 64 1500") == "OK 2\n"
    expect send("saddle", fragment(1, 1, "ok")) == "WINDOW 2 64 1\nSEND 1 1 0 2\nCOMPLETE 1\n"
  })
}

test "a site that's silent outside the queue loses its name after 60 s" with scenarios {
  (lines, replies) = each(
    ("", ""),
    ("SITE ri", ""),
    ("SITE ridge\n", "OK\n"),
    ("SITE ridge\nOFFER 1 ", "OK\n"),
    ("SITE ridge\n{offer(1, "x")}", "OK\nOK 0\n"),
  )
  with_server(() => {
    expect send("ridge", lines) == replies
    expect_timeout("ridge")
    since = checkpoint()
    expect send("redial", "SITE ridge\n") == "OK\n"
    expect not since.was_logged("replaced")
  })
}

test "a site's silence is counted from the last thing that it sent" with scenarios {
  with_server(() => {
    give_window("ridge", "depth=142", 64)
    wait(50s)
    expect send("ridge", fragment(1, 1, "depth=142")) == "LATE 1 1\n"
    wait(50s)
    expect send("ridge", offer(2, "x")) == "OK 0\n"
    expect_timeout("ridge")
  })
}

test "a site has to read promptly only as it joins the queue" with scenarios {
  with_server(() => {
    give_window("ridge", "x", 64)
    expect send("ridge", fragment(1, 1, "x")) == "COMPLETE 1\n"

    // These replies come to more than the 64 KB that may be unread.
    early = write_bytes("ridge", "QUEUE\n".repeat(8000), 0s).bytes()
    wait(10s)
    expect early.utf8_lossy() + receive("ridge") == "ERR empty\n".repeat(8000)
  })
}

test "a queued site may stay silent, and so may an operator after a valid command" with scenarios {
  with_server(() => {
    queue_site("ridge", "depth=142", 1)
    expect operate("MESSAGES") == "OK 0\n"
    connect_to("lurker", 9000)
    expect receive("lurker") == ""  // This opens the connection.
    expect_timeout("lurker")

    wait(24h)
    expect operate("TRAIL 64 1500") == "OK 1\n"
    expect receive("ridge") == "WINDOW 1 64 1\nSEND 1 1 0 9\n"
  })
}

// ## Against a plain model

type SmallBudget = Int where 9 <= it <= 32

// A site skips an action that its protocol doesn't allow just then.
type Action =
  | queue(Ridge)
  | trail(budget: SmallBudget)
  | brief_trail(budget: SmallBudget)
  | transmit(Ridge)
  | garble(Ridge)
  | hang_up(Ridge)
  | redial(Ridge)
  | drop(Ridge, is_second: Bool)
  | silence
  | restart(is_power_cut: Bool)

// Most of these are what a working network does, so that messages get somewhere.
data Round { queues: Ridge, budget: SmallBudget, transmits: [Ridge; 3], other: Action }

fn Round.actions(self) -> List<Action> {
  start: List<Action> = [:queue(@queues), :trail(@budget), @other]
  start + @transmits.map(ridge => Action.transmit(ridge))
}

// Takes the action in both. Returns the site that acts, if any does, and the bytes that it sends.
fn act(edit master: Model, action: Action) -> (Ridge, List<u8>)? {
  match action {
    :queue(ridge) => {
      link = master.links[Int(ridge)]
      if master.queue.has(ridge) or not link.wanted.is_empty() { return none }
      greeting = if link.is_connected { "" } else { "SITE {ridge.name}\n" }
      master.offer_and_queue(ridge)
      offers = offer(0, reading(ridge, 0)) + offer(1, reading(ridge, 1))
      return (ridge, concat([greeting, offers, "QUEUE\n"]))
    }
    :transmit(ridge) | :garble(ridge) => {
      wanted = copy try master.links[Int(ridge)].wanted.first()
      bytes = if action is :garble(_) { "?".repeat(wanted.bytes.size) } else { wanted.bytes }
      master.transmit(ridge, bytes, start_a_second())
      return (ridge, fragment(u32(wanted.id), u16(wanted.number), bytes))
    }
    :trail(budget) =>
      expect operate("TRAIL {budget} 60000") == "OK {master.announce(budget, false)}\n"
    :brief_trail(budget) =>
      expect operate("TRAIL {budget} 20") == "OK {master.announce(budget, true)}\n"
    :hang_up(ridge) => {
      if master.links[Int(ridge)].is_connected { close(master.connection(ridge)) }
      master.hang_up(ridge)
    }
    :redial(ridge) => {
      earlier = master.connection(ridge)
      was_connected = master.links[Int(ridge)].is_connected
      master.redial(ridge)
      expect send(master.connection(ridge), "SITE {ridge.name}\n")
        == replace(edit master.links[Int(ridge)].unread, "")
      if was_connected { expect_replaced(earlier) }
    }
    :drop(ridge, is_second) => {
      id = if is_second { 1 } else { 0 }
      expect operate("DROP {ridge.name} {id}") == master.drop(ridge, id)
    }
    :silence => {
      wait(62s)
      for ridge in Ridge.all {
        if master.links[Int(ridge)].is_connected and not master.queue.has(ridge) {
          expect write_bytes(master.connection(ridge), "", 200ms).is_closed()
        }
      }

      master.fall_silent()
    }
    :restart(is_power_cut) => {
      if is_power_cut { power_loss() } else { kill() }
      start([])
      for ridge in Ridge.all {
        if master.links[Int(ridge)].is_connected { close(master.connection(ridge)) }
      }

      _ = receive("operator")  // It may not have connected yet.
      close("operator")
      connect_to("operator", 9000)
      master.restart()
    }
  }

  none
}

// Ten rounds take under 60 s, so only `silence` makes a connection time out or a long trail fade.
test "every reply and listing agrees with a plain model" (rounds: [Round; 10]) with scenarios {
  with_server(() => {
    var master = model.new()
    for action in rounds.flat_map(round => round.actions()) {
      sent = act(edit master, action)
      for ridge in Ridge.all {
        connection = master.connection(ridge)
        edit link = master.links[Int(ridge)]
        if not link.is_connected { continue }
        bytes: List<u8> = if sent is some((sender, bytes)) and sender == ridge { bytes } else { [] }
        expect send(connection, bytes) == replace(edit link.unread, "")
      }

      views = master.views()
      expect operate(views.map(view => view.0).join("\n")) == views.map(view => view.1).join("")
    }
  })
}

// ## Stopping

test "a shutdown doesn't wait for idle operators or queued sites" with scenarios {
  with_server(() => {
    expect operate("TRAIL 64 1") == "OK 1\n"
    queue_site("ridge", "depth=142", 1)
    since = checkpoint()
    send_sigterm()
    expect since.exit_codes() == [0]
    expect checkpoint().at - since.at < 1000
  })
}
