// These tests run the real main through restarts, and on a disk that's slow or failing.
import runtime
import tasks
import server/scenarios {
  DiskFault, checkpoint, close, connect_to, kill, power_loss, read_file_bytes, run_command,
  send_sigterm, set_disk_fault, start, wait, write_bytes, write_bytes_until, write_file,
}
import ./main
import ./scenes {
  expect_replaced, fragment, give_window, offer, operate, queue_site, reading_offer, receive, send,
  start_a_second, untimed, with_server,
}

with scenarios

// ## Restarts

type Stop = sigkill | sigterm | power_cut

fn stop_by(stop: Stop) {
  match stop {
    :sigkill => kill()
    :sigterm => send_sigterm()
    :power_cut => power_loss()
  }
}

// The operator connects again, and so does each of `sites` when it next writes.
fn start_again(sites: [Str] = ["ridge"]) {
  start([])
  for site in sites { close(site) }
  close("operator")
  connect_to("operator", 9000)
}

fn restart(stop: Stop, sites: [Str] = ["ridge"]) {
  stop_by(stop)
  start_again(sites)
}

// A site connects, and sends a whole message through one window. Returns the time.
fn complete(site: Str, message: Str) -> Text {
  give_window(site, message, 64)
  time = start_a_second()
  expect send(site, fragment(1, 1, message)) == "COMPLETE 1\n"
  time
}

test "a complete message keeps its bytes, number and time, and new numbers carry on" {
  stop = each(Stop.all)
  with_server(() => {
    listing = "OK 1\n1 ridge 1 size=9 at={complete("ridge", "depth=142")}\n"
    expect operate("MESSAGES") == listing
    wait(2s)

    since = checkpoint()
    restart(stop)
    expect operate("MESSAGES\nREAD ridge 1") == "{listing}OK 9\ndepth=142\n"
    expect send("ridge", "SITE ridge\n{reading_offer}OFFER 1 9 8906f493\n")
      == "OK\nHAVE\nERR conflict\n"
    expect not since.was_logged("reassembled")

    time = complete("peak", "depth=142")
    expect operate("MESSAGES 1") == "OK 1\n2 peak 1 size=9 at={time}\n"
  })
}

test "a partial message carries on after a restart, and the queue and the windows start afresh" {
  stop = each(Stop.all)
  with_server(() => {
    give_window("ridge", "depth=142", 14)
    expect send("ridge", fragment(1, 1, "depth=") + "QUEUE\n") == "STORED 1 1\nQUEUED 1\n"

    restart(stop)
    expect operate("QUEUE\nWINDOWS") == "OK 0\nOK 0 announced=0 taken=0\n"
    expect operate("PARTIAL") == "OK 1\nridge 1 size=9 received=6 fragments=1\n"
    expect operate("READ ridge 1") == "ERR missing\n"
    expect send("ridge", "SITE ridge\n{reading_offer}QUEUE\n") == "OK\nOK 6\nQUEUED 1\n"
    expect operate("TRAIL 64 2000") == "OK 1\n"
    expect receive("ridge") == "WINDOW 1 64 1\nSEND 1 2 6 3\n"
    expect send("ridge", fragment(1, 2, "142")) == "COMPLETE 1\n"
  })
}

test "a message that was discarded stays discarded" {
  stop = each(Stop.all)
  with_server(() => {
    give_window("ridge", "depth=142", 14)
    expect send("ridge", fragment(1, 1, "depth=") + "QUEUE\n") == "STORED 1 1\nQUEUED 1\n"
    expect operate("TRAIL 64 2000") == "OK 2\n"
    expect send("ridge", fragment(1, 2, "143")).ends_with("\nCORRUPT 1\n")

    restart(stop)
    expect operate("PARTIAL\nMESSAGES") == "OK 0\nOK 0\n"
    expect send("ridge", "SITE ridge\n{reading_offer}") == "OK\nOK 0\n"
  })
}

// ## A slow disk

// Queues a site with a one-byte message for each id below `count`, and gives it a window for all.
fn give_window_for(site: Str, count: Int, ms: Int) {
  offers = List.filled_by(count, id => offer(id, "x")).join("")
  expect send(site, "SITE {site}\n{offers}QUEUE\n").ends_with("QUEUED 1\n")
  expect operate("TRAIL 64 {ms}").starts_with("OK ")
  expect receive(site).starts_with("WINDOW ")
}

// Sends the bytes, and returns all that arrives in the time.
fn send_and_listen(connection: Str, bytes: [u8], time: Duration) -> Text {
  write_bytes_until(connection, bytes, time, _ => false).bytes().utf8_lossy()
}

test "a thousand fragments that are sent at once are all in time, and so is the next site's" {
  with_server(() => {
    set_disk_fault(:slow(200ms))
    messages = List.filled_by(1000, id => id.zero_pad(100))
    offers = List.filled_by(1000, id => offer(id, messages[id])).join("")
    expect send("ridge", "SITE ridge\n{offers}QUEUE\n").ends_with("QUEUED 1\n")
    queue_site("peak", "depth=142", 2)
    expect operate("TRAIL 108000 1000") == "OK 1\n"
    expect receive("ridge").starts_with("WINDOW 1 108000 1000\n")

    burst = List.filled_by(1000, id => fragment(u32(id), 1, messages[id])).flatten()
    replies = tasks.all(
      () => send_and_listen("ridge", burst, 2s),
      () => {
        wait(50ms)
        expect write_bytes("operator", "TRAIL 64 100\n", 0s).bytes().is_empty()
        wait(30ms)
        send_and_listen("peak", fragment(1, 1, "depth=142"), 2s)
      },
    )

    expect replies.0 == List.filled_by(1000, id => "COMPLETE {id}\n").join("")
    expect replies.1 == "WINDOW 2 64 1\nSEND 1 1 0 9\nCOMPLETE 1\n"
  })
}

test "a fragment's time is when it arrives, and its reply waits for the earlier ones" {
  with_server(() => {
    give_window_for("ridge", 3, 1500)
    set_disk_fault(:slow(3s))
    time = start_a_second()
    expect send("ridge", fragment(0, 1, "x")) == ""
    expect send("ridge", fragment(1, 1, "x")) == ""
    wait(1500ms)
    expect send_and_listen("ridge", fragment(2, 1, "x") + offer(0, "x"), 7s)
      == "COMPLETE 0\nCOMPLETE 1\nLATE 2 1\nHAVE\n"
    expect operate("MESSAGES") == "OK 2\n1 ridge 0 size=1 at={time}\n2 ridge 1 size=1 at={time}\n"
  })
}

test "a site may wait for each reply, even in the middle of its next fragment" {
  early_size = each(0, 3, 8)
  with_server(() => {
    give_window_for("ridge", 2, 5000)
    set_disk_fault(:slow(500ms))
    second = fragment(1, 1, "x")
    expect send_and_listen("ridge", fragment(0, 1, "x") + second[..early_size], 1s)
      == "COMPLETE 0\n"
    expect send_and_listen("ridge", second[early_size..], 1s) == "COMPLETE 1\n"
  })
}

test "a fragment is answered before the ERR bad or ERR full for the next" {
  (next_id, is_memory_short, refusal) = each((u32(7), false, "ERR bad"), (u32(1), true, "ERR full"))
  with_server(() => {
    give_window_for("ridge", 2, 5000)
    set_disk_fault(:slow(500ms))
    expect send("ridge", fragment(0, 1, "x")) == ""
    runtime.simulate_memory_shortage(is_memory_short)
    expect send_and_listen("ridge", fragment(next_id, 1, "x"), 1s) == "COMPLETE 0\n{refusal}\n"
  })
}

test "nobody hears of a fragment until it's saved, and only its own answers wait" {
  (sent, budget, reply, view) = each(
    ("depth=142", 64, "HAVE", "OK 0\nOK 1\n1 ridge 1 size=9\nOK 9\ndepth=142\n"),
    ("depth=", 14, "OK 6", "OK 1\nridge 1 size=9 received=6 fragments=1\nOK 0\nERR missing\n"),
    ("depth=143", 64, "OK 0", "OK 0\nOK 0\nERR missing\n"),
  )
  with_server(() => {
    since = checkpoint()
    give_window("ridge", "depth=142", budget)
    set_disk_fault(:slow(3s))
    expect send("ridge", fragment(1, 1, sent)) == ""
    expect send("redial", "SITE ridge\n{offer(2, "x")}{reading_offer}") == "OK\nOK 0\n"
    expect_replaced("ridge")
    expect operate("PARTIAL\nMESSAGES\nREAD ridge 1") == "OK 0\nOK 0\nERR missing\n"
    give_window("peak", "ok", 64)
    expect not since.was_logged("reassembled") and not since.was_logged("discarded")

    expect send_and_listen("redial", "", 3s) == "{reply}\n"
    set_disk_fault(:ok)
    restart(:power_cut)
    expect operate("PARTIAL") + untimed(operate("MESSAGES")) + operate("READ ridge 1") == view
  })
}

test "a shutdown answers a fragment that's being saved" {
  with_server(() => {
    give_window("ridge", "depth=142", 64)
    set_disk_fault(:slow(1s))
    expect send("ridge", fragment(1, 1, "depth=142")) == ""
    since = checkpoint()
    send_sigterm()
    expect receive("ridge") == "COMPLETE 1\n" and since.exit_codes() == [0]
  })
}

// ## A disk that fails

fn expect_disk_error(connection: Str, bytes: [u8]) {
  since = checkpoint()
  ending = write_bytes(connection, bytes, 10s)
  expect ending.bytes() == "ERR disk\n" and ending.is_closed()
  expect since.was_logged("error: a fragment couldn't be saved")
  close(connection)
}

test "what can't be saved gets ERR disk, and the master works again when the disk does" {
  fault = each(DiskFault.full, :error, :slow(30s))
  with_server(() => {
    first = "1 ridge 1 size=9 at={complete("ridge", "depth=142")}\n"
    set_disk_fault(fault)
    expect send("ridge", "OFFER 2 6 8ba44e4f\nQUEUE\n") == "OK 0\nQUEUED 1\n"
    expect operate("TRAIL 64 2000") == "OK 2\n"
    expect receive("ridge") == "WINDOW 2 64 1\nSEND 2 1 0 6\n"
    second = "2 ridge 2 size=6 at={start_a_second()}\n"
    expect_disk_error("ridge", fragment(2, 1, "swe=38"))
    expect operate("MESSAGES\nPARTIAL") == "OK 1\n{first}OK 0\n"
    expect operate("READ ridge 1\nREAD ridge 2") == "OK 9\ndepth=142\nERR missing\n"

    expect send("ridge", "SITE ridge\n{reading_offer}") == "OK\nHAVE\n"
    expect_disk_error("ridge", "OFFER 2 6 8ba44e4f\n")

    set_disk_fault(:ok)
    if fault is :slow(time) { wait(time) }
    expect send("ridge", "SITE ridge\n") == "OK\n"
    expect write_bytes("ridge", "OFFER 2 6 8ba44e4f\n", 10s).bytes() == "HAVE\n"
    expect operate("MESSAGES") == "OK 2\n{first}{second}"
    restart(:power_cut)
    expect operate("MESSAGES") == "OK 2\n{first}{second}"
  })
}

test "ERR disk comes in time for a site that's still in its turn" {
  rest = each(List<u8>(), copy fragment(1, 1, "x")[..5])
  with_server(() => {
    give_window_for("ridge", 2, 60_000)
    set_disk_fault(:full)
    expect_disk_error("ridge", fragment(0, 1, "x") + rest)
  })
}

test "ERR disk comes in time for an offer that waited behind another" {
  with_server(() => {
    give_window_for("ridge", 2, 60_000)
    set_disk_fault(:slow(7s))
    expect send("ridge", fragment(0, 1, "x")) == ""
    expect send("ridge", fragment(1, 1, "x")) == ""
    expect send_and_listen("redial", "SITE ridge\n{offer(0, "x")}{offer(1, "x")}", 10s)
      == "OK\nHAVE\nERR disk\n"
  })
}

test "a failure that soon passes costs a site nothing but time" {
  fault = each(DiskFault.full, :error)
  with_server(() => {
    give_window("ridge", "depth=142", 64)
    set_disk_fault(fault)
    expect send_and_listen("ridge", fragment(1, 1, "depth=142"), 3s) == ""
    set_disk_fault(:ok)
    expect send_and_listen("ridge", "", 4s) == "COMPLETE 1\n"
  })
}

// ## Any fault

// The site offers `depth=142` on a new connection, and sends whatever is missing. Returns the reply
// to its offer.
fn finish_reading(site: Str) -> Text {
  connection = "{site}-again"
  expect send(connection, "SITE {site}\n") == "OK\n"
  reply = write_bytes(connection, reading_offer, 10s).bytes().utf8_lossy()
  if reply == "HAVE\n" { return reply }

  (number, rest) = if reply == "OK 6\n" { (u16(2), "142") } else { (u16(1), "depth=142") }
  expect operate("TRAIL 64 2000").starts_with("OK ")
  expect send(connection, "QUEUE\n").starts_with("QUEUED 1\nWINDOW ")
  expect write_bytes(connection, fragment(1, number, rest), 10s).bytes() == "COMPLETE 1\n"
  reply
}

test "whatever fails, nothing that a site or an operator was told is taken back" {
  set_time_limit(120s)
  is_rewrite_due = each(false, true)
  with_server(() => {
    first = "1 saddle 1 size=2 at={complete("saddle", "ok")}\n"
    if is_rewrite_due {
      // This waste falls short of a rewrite by less than col's message, which is garbled too.
      send_large_messages("garbler", 0, is_garbled: true)
      send_large_messages("garbler-again", 0, is_garbled: true, count: 7)
      wait(1s)
    }

    give_window("ridge", "depth=142", 64)
    give_window("peak", "depth=142", 14)
    give_window("col", large_message(0), 100_000)
    writes: List<(Text, List<u8>)> = [
      ("ridge", fragment(1, 1, "depth=142")),
      ("peak", fragment(1, 1, "depth=")),
      ("col", fragment(1, 1, large_message(1))),
    ]

    expect (folder_size() > 900_000) == is_rewrite_due
    (told, listing) = simulate(() => {
      replies = tasks.map(writes, ((site, bytes)) => send(site, bytes))
      (replies, operate("MESSAGES 1"))
    })

    close("operator")
    connect_to("operator", 9000)
    ridge_offer = finish_reading("ridge")
    expect ridge_offer == "HAVE\n" or (ridge_offer == "OK 0\n" and told[0] != "COMPLETE 1\n")
    peak_offer = finish_reading("peak")
    expect peak_offer == "OK 6\n" or (peak_offer == "OK 0\n" and told[1] != "STORED 1 1\n")

    restart(:power_cut)
    all = operate("MESSAGES")
    expect untimed(all) == "OK 3\n1 saddle 1 size=2\n2 ridge 1 size=9\n3 peak 1 size=9\n"
    expect all.contains(first) and all.contains(listing.cut('\n').1 else "")
    expect operate("PARTIAL\nREAD ridge 1\nREAD peak 1") == "OK 0\n" + "OK 9\ndepth=142\n".repeat(2)
  })
}

// ## Dropping

// Ridge completes its messages 1 and 2, and then peak its message 1. Returns their listing's lines.
fn complete_three() -> List<Text> {
  first = "1 ridge 1 size=9 at={complete("ridge", "depth=142")}\n"
  expect send("ridge", "{offer(2, "swe=38")}QUEUE\n") == "OK 0\nQUEUED 1\n"
  expect operate("TRAIL 64 1500") == "OK 2\n"
  expect receive("ridge") == "WINDOW 2 64 1\nSEND 2 1 0 6\n"
  second = "2 ridge 2 size=6 at={start_a_second()}\n"
  expect send("ridge", fragment(2, 1, "swe=38")) == "COMPLETE 2\n"
  [first, second, "3 peak 1 size=9 at={complete("peak", "depth=142")}\n"]
}

test "a message that's dropped is gone for good, and the others are as they were" {
  stop = each(Stop.all)
  with_server(() => {
    lines = complete_three()
    since = checkpoint()
    expect operate("DROP ridge 1") == "OK\n"
    expect since.was_logged(`info: message dropped site="ridge" id=1`)

    commands = "READ ridge 1\nREAD peak 1\nMESSAGES\nDROP ridge 1"
    replies = "ERR missing\nOK 9\ndepth=142\nOK 2\n{lines[1]}{lines[2]}ERR missing\n"
    expect operate(commands) == replies
    restart(stop)
    expect operate(commands) == replies
    expect since.log_lines().count(line => line.contains("message dropped")) == 1
  })
}

test "only a complete message can be dropped, and only by an operator" {
  with_server(() => {
    lines = complete_three()
    expect send("ridge", "OFFER 3 9 8906f493\nQUEUE\n") == "OK 0\nQUEUED 1\n"
    expect operate("TRAIL 14 2000") == "OK 4\n"
    expect send("ridge", fragment(3, 1, "depth=")) == "WINDOW 4 14 1\nSEND 3 1 0 6\nSTORED 3 1\n"
    expect operate("DROP ridge 3\nDROP ridge 4\nDROP nobody 1") == "ERR missing\n".repeat(3)
    expect operate("PARTIAL") == "OK 1\nridge 3 size=9 received=6 fragments=1\n"

    expect operate("TRAIL 64 2000") == "OK 5\n"
    expect send("ridge", "QUEUE\n") == "QUEUED 1\nWINDOW 5 64 1\nSEND 3 2 6 3\n"
    expect send("ridge", fragment(3, 2, "143")) == "COMPLETE 3\n"

    expect send("ridge", "DROP ridge 1\n") == "ERR bad\n"
    expect send("stranger", "DROP ridge 1\n") == "ERR bad\n"
    expect operate("MESSAGES").starts_with("OK 4\n{lines.join("")}")
  })
}

test "a dropped message can't be sent again, and no other gets its id or its number" {
  stop: Stop? = each(none, :sigkill, :sigterm)
  with_server(() => {
    _ = complete("ridge", "depth=142")
    expect operate("DROP ridge 1") == "OK\n"
    if stop is some(how) { restart(how) }
    expect send("redial", "SITE ridge\n{reading_offer}OFFER 1 9 8906f493\nQUEUE\n")
      == "OK\nHAVE\nERR conflict\nERR empty\n"

    time = complete("peak", "depth=142")
    expect operate("MESSAGES") == "OK 1\n2 peak 1 size=9 at={time}\n"
  })
}

test "of two operators who drop a message at once, one gets OK, and nobody sees it go sooner" {
  with_server(() => {
    lines = complete_three()
    for name in ["first", "second"] { connect_to(name, 9000) }
    set_disk_fault(:slow(500ms))
    since = checkpoint()
    for name in ["first", "second"] { _ = write_bytes(name, "DROP ridge 1\n", 0s) }
    wait(100ms)
    expect operate("READ ridge 1\nTRAIL 64 100\nMESSAGES")
      == "OK 9\ndepth=142\nOK 4\nOK 3\n{lines.join("")}"
    expect send("ridge", reading_offer) == "HAVE\n"
    for name in ["first", "second"] { expect write_bytes(name, "", 0s).bytes().is_empty() }
    expect checkpoint().at - since.at < 500 and not since.was_logged("dropped")

    replies = ["first", "second"].map(name => send_and_listen(name, "", 1s))
    expect replies.sorted() == ["ERR missing\n", "OK\n"]
    expect since.log_lines().count(line => line.contains("message dropped")) == 1
  })
}

test "of operators who race to drop the same messages, just one gets OK for each" {
  with_server(() => {
    lines = complete_three()
    for i in 0..3 { connect_to("racer-{i}", 9000) }
    replies = simulate(only: [], () => tasks.map_index(3, i => {
      send_and_listen("racer-{i}", "DROP ridge 1\nDROP peak 1\nREAD ridge 1\n", 5s)
        .lines()
        .map(line => copy line)
    }))

    for i in 0..2 {
      expect replies.map(reply => reply[i]).sorted() == ["ERR missing", "ERR missing", "OK"]
    }

    expect replies.all(reply => reply[2..] == ["ERR missing"])
    expect operate("MESSAGES") == "OK 1\n{lines[1]}"
  })
}

test "later commands wait for a DROP, and earlier replies don't" {
  with_server(() => {
    _ = complete("ridge", "depth=142")
    queue_site("peak", "ok", 1)
    set_disk_fault(:slow(1s))
    expect operate("PARTIAL\nDROP ridge 1\nTRAIL 64 5000\nREAD ridge 1") == "OK 0\n"
    expect receive("peak") == ""
    expect send_and_listen("operator", "", 1s) == "OK\nOK 2\nERR missing\n"
    expect receive("peak").starts_with("WINDOW 2 ")
  })
}

test "a message whose last fragment is still being saved can't be dropped yet" {
  with_server(() => {
    give_window("ridge", "depth=142", 64)
    set_disk_fault(:slow(1s))
    expect send("ridge", fragment(1, 1, "depth=142")) == ""
    expect operate("DROP ridge 1") == "ERR missing\n"
    expect send_and_listen("ridge", "", 2s) == "COMPLETE 1\n"
    expect operate("READ ridge 1") == "OK 9\ndepth=142\n"
  })
}

test "a site is told COMPLETE even if a DROP races with its last fragment" {
  with_server(() => {
    give_window_for("ridge", 1, 60_000)
    since = checkpoint()
    replies = simulate(
      only: [],
      () => tasks.all(
        () => send_and_listen("ridge", fragment(0, 1, "x"), 5s),
        () => send_and_listen("operator", "DROP ridge 0\n".repeat(3), 5s),
      ),
    )

    expect replies.0 == "COMPLETE 0\n"
    expect (replies.1 + operate("DROP ridge 0")).count("OK") == 1
    expect since.log_lines().count(line => line.contains("message dropped")) == 1
  })
}

test "a removal that can't be saved gets ERR disk, and the message stays until it is" {
  fault = each(DiskFault.full, :error, :slow(30s))
  with_server(() => {
    lines = complete_three()
    set_disk_fault(fault)
    for name in ["first", "second"] {
      connect_to(name, 9000)
      since = checkpoint()
      ending = write_bytes(name, "DROP ridge 1\nDROP ridge 2\n", 10s)
      expect ending.bytes() == "ERR disk\n" and ending.is_closed()
      expect since.was_logged(`error: a removal couldn't be saved in time site="ridge" id=1`)
    }

    expect operate("MESSAGES\nREAD ridge 1\nREAD ridge 2\nREAD peak 1")
      == "OK 3\n{lines.join("")}OK 9\ndepth=142\nOK 6\nswe=38\nOK 9\ndepth=142\n"
    expect operate("DROP ridge 3") == "ERR missing\n"

    set_disk_fault(:ok)
    if fault is :slow(time) { wait(time) }
    expect write_bytes("operator", "DROP ridge 1\n", 10s).bytes() == "ERR missing\n"
    restart(:sigkill)
    expect operate("MESSAGES") == "OK 2\n{lines[1]}{lines[2]}"
  })
}

test "a shutdown answers a DROP that's being saved" {
  with_server(() => {
    _ = complete("ridge", "depth=142")
    set_disk_fault(:slow(1s))
    expect operate("DROP ridge 1") == ""
    since = checkpoint()
    send_sigterm()
    expect receive("operator") == "OK\n" and since.exit_codes() == [0]
  })
}

test "DROP works while memory is short" {
  with_server(() => {
    _ = complete("ridge", "depth=142")
    runtime.simulate_memory_shortage(true)
    expect operate("DROP ridge 1\nMESSAGES") == "OK\nOK 0\n"
  })
}

// After `complete_three`, the log's file grows in steps to 1.35 MB. That's due a rewrite once col's
// message 0 is dropped, and it has two left.
fn bring_rewrite_near() {
  send_large_messages("col", 0)
  send_large_messages("garbler", 0, is_garbled: true, count: 8)
  wait(1s)
  drop_messages("col", 3, 7)
  expect is_past_allowed_size()
}

// README.md allows twice the total plus 1 MB. This is for when col has two messages left.
fn is_past_allowed_size() -> Bool { folder_size() > 2 * (120_024 + 13 * 160) + (1 << 20) }

test "whatever fails, a message that was seen to go stays gone, and no other goes" {
  set_time_limit(120s)
  is_rewrite_due = each(false, true)
  with_server(() => {
    lines = complete_three()
    if is_rewrite_due { bring_rewrite_near() }
    expect (folder_size() > 1 << 20) == is_rewrite_due
    for name in ["first", "second"] { connect_to(name, 9000) }
    commands: List<(Text, Text)> = [
      ("first", "DROP col 0\nDROP ridge 1\n"),
      ("second", "DROP ridge 1\n"),
    ]
    (told, seen) = simulate(() => {
      replies = tasks.map(commands, ((name, command)) => send(name, command))
      (replies, operate("READ ridge 1"))
    })

    answers = [told[0].cut('\n').1 else "", told[1][..]]
    expect answers.count(answer => answer == "OK\n") <= 1
    restart(:power_cut)
    if seen == "ERR missing\n" or answers.has("OK\n") or answers.has("ERR missing\n") {
      expect operate("READ ridge 1") == "ERR missing\n"
    }

    if told[0].starts_with("OK\n") { expect operate("READ col 0") == "ERR missing\n" }
    _ = send_and_listen("operator", "DROP col 0\nDROP ridge 1\n", 1s)
    if is_rewrite_due { drop_messages("col", 1, 2) }
    expect operate("MESSAGES") == "OK 2\n{lines[1]}{lines[2]}"
    expect folder_size() < 1 << 20
    expect send("ridge", "SITE ridge\n{reading_offer}") == "OK\nHAVE\n"
  })
}

// ## The folder's size

fn saved_files() -> List<List<u8>?> {
  ["0", "1", "end", "torn", "probe", "limit"].map(
    ending => read_file_bytes("data/messages.{ending}")
  )
}

fn folder_size() -> Int { saved_files().sum(file => file?.size else 0) }

fn large_message(id: Int) -> Text { id.zero_pad(10).repeat(6000) }

// Sends messages of 60 KB, from `first_id` on, and doesn't wait for the replies.
fn send_large_messages(site: Str, first_id: Int, is_garbled: Bool = false, count: Int = 10) {
  ids = List.filled_by(count, i => first_id + i)
  offers = ids.map(id => offer(id, large_message(id))).join("")

  // A scene runs both cores as one, so there the blocking syncs of a checkpoint do hold these up.
  expect write_bytes(site, "SITE {site}\n{offers}QUEUE\n", 10s).bytes().ends_with("QUEUED 1\n")
  expect write_bytes("operator", "TRAIL 1000000 60000\n", 10s).bytes().starts_with("OK ")
  expect write_bytes(site, "", 10s).bytes().starts_with("WINDOW ")
  burst = ids.map(id => fragment(u32(id), 1, large_message(if is_garbled { id + 1 } else { id })))
  _ = write_bytes(site, burst.flatten(), 0s)
}

test "the folder doesn't grow with discarded messages or restarts, and keeps the rest" {
  stop = each(Stop.all)
  with_server(() => {
    _ = complete("peak", "ok")
    give_window("saddle", "depth=142", 11)
    expect send("saddle", fragment(1, 1, "dep") + "QUEUE\n") == "STORED 1 1\nQUEUED 1\n"
    expect operate("TRAIL 11 1500") == "OK 3\n"
    expect send("saddle", fragment(1, 2, "th=")).ends_with("STORED 1 2\n")
    views = "MESSAGES\nPARTIAL\nREAD peak 1"
    kept = operate(views)

    for _ in 0..8 {
      send_large_messages("ridge", 0, is_garbled: true)
      expect send_and_listen("ridge", "", 1s).count("CORRUPT") == 10
      restart(stop)
      expect operate(views) == kept
      expect 0 < folder_size() < 1200 << 10
    }

    close("saddle")
    expect operate("TRAIL 64 1500") == "OK 1\n"
    expect send("saddle", "SITE saddle\n{reading_offer}QUEUE\n").ends_with("SEND 1 3 6 3\n")
    expect send("saddle", fragment(1, 3, "142")) == "COMPLETE 1\n"
  })
}

test "messages that are being saved as the log is rewritten are kept, once each and in order" {
  sync_time = each(10ms, 300ms, 700ms, 1s)
  with_server(() => {
    // The checkpoint is large enough to pause for the disk, and more messages come meanwhile.
    sites = List.filled_by(18, i => "site-{i}")
    for i in 0..10 { send_large_messages(sites[i], 10 * i) }
    for i in 0..11 { send_large_messages("garbler-{i}", 0, is_garbled: true) }
    set_disk_fault(:slow(sync_time))
    send_large_messages("garbler", 0, is_garbled: true)
    for i in 10..18 { send_large_messages(sites[i], 10 * i) }
    wait(20s)
    expect folder_size() < 12_000_000
    for site in sites { expect receive(site).count("COMPLETE") == 10 }
    listing = operate("MESSAGES")
    lines = List.filled_by(180, id => "{id + 1} {sites[id / 10]} {id} size=60000\n")
    expect untimed(listing) == "OK {lines.size}\n{lines.join("")}"

    set_disk_fault(:ok)
    restart(:power_cut, [])
    expect operate("MESSAGES") == listing
    for id in 0..lines.size {
      expect operate("READ {sites[id / 10]} {id}") == "OK 60000\n{large_message(id)}\n"
    }
  })
}

// Drops the site's messages from `first_id` on, and waits for the replies.
fn drop_messages(site: Str, first_id: Int, count: Int) {
  commands = List.filled_by(count, i => "DROP {site} {first_id + i}\n").join("")
  expect write_bytes("operator", commands, 10s).bytes() == "OK\n".repeat(count)
}

test "the folder stays small if each message is dropped once the next is complete" {
  with_server(() => {
    expect send("ridge", "SITE ridge\n") == "OK\n"
    for id in 1..=300 {
      expect send("ridge", "{offer(id, large_message(id))}QUEUE\n") == "OK 0\nQUEUED 1\n"
      expect operate("TRAIL 60008 1500") == "OK {id}\n"
      expect receive("ridge").starts_with("WINDOW {id} ")
      expect send("ridge", fragment(u32(id), 1, large_message(id))) == "COMPLETE {id}\n"
      if id > 1 { drop_messages("ridge", id - 1, 1) }
    }

    for _ in 0..2 {
      expect folder_size() < 5_000_000
      expect untimed(operate("MESSAGES")) == "OK 1\n300 ridge 300 size=60000\n"
      restart(:sigkill, [])
    }
  })
}

test "dropping shrinks the folder though nothing more arrives, and the messages stay known" {
  stop = each(Stop.all)
  with_server(() => {
    for i in 0..6 { send_large_messages("site-{i}", 0) }
    wait(1s)
    expect folder_size() > 3_600_000
    for i in reverse 0..6 { drop_messages("site-{i}", 0, 10) }
    wait(1s)
    expect folder_size() < 1200 << 10

    restart(stop, [])
    expect send("redial", "SITE site-5\n{offer(0, large_message(0))}{offer(1, "x")}")
      == "OK\nHAVE\nERR conflict\n"
    time = complete("peak", "ok")
    expect operate("MESSAGES") == "OK 1\n61 peak 1 size=2 at={time}\n"
  })
}

test "messages that are dropped as the log is rewritten stay dropped, and the rest are kept" {
  sync_time = each(10ms, 300ms, 700ms)
  with_server(() => {
    // The checkpoint is large enough to pause for the disk, after it has written site-0's messages
    // and before site-9's.
    for i in 0..10 { send_large_messages("site-{i}", 0) }
    for i in 0..11 { send_large_messages("garbler-{i}", 0, is_garbled: true) }
    set_disk_fault(:slow(sync_time))
    send_large_messages("garbler", 0, is_garbled: true)
    _ = tasks.map(["site-0", "site-9"], site => {
      connect_to("dropper-{site}", 9000)
      for id in 0..10 {
        expect write_bytes("dropper-{site}", "DROP {site} {id}\n", 10s).bytes() == "OK\n"
      }
    })

    wait(20s)
    expect folder_size() < 7_000_000
    listing = operate("MESSAGES")
    lines = List.filled_by(80, i => "{i + 11} site-{i / 10 + 1} {i % 10} size=60000\n")
    expect untimed(listing) == "OK 80\n{lines.join("")}"

    set_disk_fault(:ok)
    restart(:power_cut, [])
    expect operate("MESSAGES") == listing
  })
}

test "whatever fails, a rewrite that's due is done within 30 s, with nothing more sent" {
  set_time_limit(120s)
  with_server(() => {
    _ = complete_three()
    bring_rewrite_near()
    _ = simulate(() => operate("DROP col 0"))
    wait(30s)
    is_small = not is_past_allowed_size()
    close("operator")
    connect_to("operator", 9000)
    expect is_small or operate("READ col 0").starts_with("OK ")
  })
}

fn failed_rewrite_count(since: scenarios.Checkpoint) -> Int {
  since.log_lines().count(line => line.contains("compaction failed"))
}

// Lets the time pass, and expects no ten seconds of it to have two failed rewrites in the log.
fn watch_failed_rewrites(since: scenarios.Checkpoint, seconds: Int) {
  var counts = List.filled(9, 0)
  for second in 0..seconds {
    counts.push(failed_rewrite_count(since))
    expect counts[second + 9] - counts[second] <= 1
    wait(1s)
  }
}

test "wherever a rewrite's syncs begin to fail, and for however long, it's done once they work" {
  set_time_limit(120s)
  (good_syncs, seconds) = (each(1..=8), each(1, 70))
  with_server(() => {
    _ = complete_three()
    bring_rewrite_near()
    since = checkpoint()
    set_disk_fault(:error_after(good_syncs), optional: true)
    drop_messages("col", 0, 1)
    watch_failed_rewrites(since, seconds)

    set_disk_fault(:ok)
    wait(30s)
    expect not is_past_allowed_size()
    restart(:power_cut, [])
    expect untimed(operate("MESSAGES 3")) == "OK 2\n5 col 1 size=60000\n6 col 2 size=60000\n"
  })
}

test "a failed rewrite isn't logged again at once if the log's own hourly one has just failed" {
  set_time_limit(120s)
  with_server(() => {
    _ = complete_three()
    bring_rewrite_near()
    wait(59m, jumps: 10)
    since = checkpoint()
    set_disk_fault(:full)
    expect scenarios.becomes_true(2m, () => failed_rewrite_count(since) == 1)

    set_disk_fault(:error_after(1))
    drop_messages("col", 0, 1)
    watch_failed_rewrites(since, 30)
    expect is_past_allowed_size()  // So rewrites were due, and kept failing.
  })
}

// ## Starting

const other_ports = "--listen 127.0.0.1:8091 --control 127.0.0.1:9001"

fn expect_refusal(folder: Str, reason: Str) {
  before = saved_files()
  outcome = run_command("{other_ports} --data {folder}")
  expect saved_files() == before
  expect outcome.exit_code == 1 and outcome.stdout == ""
  expect outcome.stderr.contains("folder {folder}: ") and outcome.stderr.contains(reason)
}

test "the folder has to be given, and can't be a plain file" {
  scenarios.run(main.main, autostart: false, files: [("plain", "text")], () => {
    expect run_command(other_ports).exit_code == 2
    expect_refusal("plain", "it isn't a folder")
  })
}

test "a second master can't use the folder, and the first carries on" {
  with_server(() => {
    expect_refusal("data", "another master is using it")
    _ = complete("ridge", "depth=142")
  })
}

test "a folder that can't be written is refused, and opens again once it can be" {
  (stop, fault) = (each(Stop.all), each(DiskFault.full, :error))
  with_server(() => {
    _ = complete("ridge", "depth=142")
    stop_by(stop)
    set_disk_fault(fault)
    expect_refusal("data", "it can't be ")

    set_disk_fault(:ok)
    start_again()
    expect operate("READ ridge 1") == "OK 9\ndepth=142\n"
  })
}

// Completes `count` messages, each through a window of its own, and returns their listing.
fn complete_many(count: Int) -> Text {
  for i in 0..count { _ = complete("site-{i}", "reading {i}.") }
  operate("MESSAGES")
}

test "a change to a byte of the first message is refused as damage" {
  stop = each(Stop.all)
  with_server(() => {
    _ = complete_many(100)
    stop_by(stop)
    var log = read_file_bytes("data/messages.0") else panic("there's no log")
    at = log.find_bytes("reading 0.") else panic("the message isn't there")
    log[at] = 'R'
    write_file("data/messages.0", log)
    expect_refusal("data", "what's saved is damaged")
  })
}

test "a last write that was cut short needs no repair" {
  kept_size = each(-20, 0, 5, 9)  // counted from the start of the message's bytes
  with_server(() => {
    listing = complete_many(2)
    _ = complete("ridge", "depth=142")
    kill()
    log = read_file_bytes("data/messages.0") else panic("there's no log")
    at = log.find_bytes("depth=142") else panic("the message isn't there")
    write_file("data/messages.0", log[..at + kept_size])

    start_again()
    expect operate("MESSAGES") == listing
    time = complete("ridge", "depth=142")
    restart(:power_cut)
    expect operate("MESSAGES 2") == "OK 1\n3 ridge 1 size=9 at={time}\n"
  })
}

test "a master that stopped while memory was short starts again" {
  with_server(() => {
    listing = complete_many(2)
    runtime.simulate_memory_shortage(true)
    restart(:sigkill, [])
    expect operate("MESSAGES\nREAD site-1 1") == "{listing}OK 10\nreading 1.\n"
    expect send("ridge", "SITE ridge\n") == "ERR full\n"
  })
}
