// These tests run the real main through restarts, and on a disk that's slow or failing.
import server/scenarios {
  checkpoint, close, connect_to, kill, power_loss, run_command, send_sigterm, start, wait,
}
import ./main
import ./scenes {
  fragment, give_window, operate, queue_site, reading_offer, receive, send, start_a_second,
  with_server,
}

with scenarios

// ## Restarts

type Stop = sigkill | sigterm | power_cut

fn stop_by(stop: Stop) {
  match stop {
    :sigkill => kill()
    :sigterm => send_sigterm()
    :power_cut => power_loss()
  }
}

// The operator connects again, and so does each of `sites` when it next writes.
fn restart(stop: Stop, sites: [Str] = ["ridge"]) {
  stop_by(stop)
  start([])
  for site in sites { close(site) }
  close("operator")
  connect_to("operator", 9000)
}

// A site connects, and sends a whole message through one window. Returns the time.
fn complete(site: Str, message: Str) -> Text {
  give_window(site, message, 64)
  time = start_a_second()
  expect send(site, fragment(1, 1, message)) == "COMPLETE 1\n"
  time
}

test "a complete message keeps its bytes, number and time, and new numbers carry on" {
  stop = each(Stop.all)
  with_server(() => {
    listing = "OK 1\n1 ridge 1 size=9 at={complete("ridge", "depth=142")}\n"
    expect operate("MESSAGES") == listing
    wait(2s)

    since = checkpoint()
    restart(stop)
    expect operate("MESSAGES\nREAD ridge 1") == "{listing}OK 9\ndepth=142\n"
    expect send("ridge", "SITE ridge\n{reading_offer}OFFER 1 9 8906f493\n")
      == "OK\nHAVE\nERR conflict\n"
    expect not since.was_logged("reassembled")

    time = complete("peak", "depth=142")
    expect operate("MESSAGES 1") == "OK 1\n2 peak 1 size=9 at={time}\n"
  })
}

test "a partial message carries on after a restart, and the queue and the windows start afresh" {
  stop = each(Stop.all)
  with_server(() => {
    give_window("ridge", "depth=142", 14)
    expect send("ridge", fragment(1, 1, "depth=") + "QUEUE\n") == "STORED 1 1\nQUEUED 1\n"

    restart(stop)
    expect operate("QUEUE\nWINDOWS") == "OK 0\nOK 0 announced=0 taken=0\n"
    expect operate("PARTIAL") == "OK 1\nridge 1 size=9 received=6 fragments=1\n"
    expect operate("READ ridge 1") == "ERR missing\n"
    expect send("ridge", "SITE ridge\n{reading_offer}QUEUE\n") == "OK\nOK 6\nQUEUED 1\n"
    expect operate("TRAIL 64 2000") == "OK 1\n"
    expect receive("ridge") == "WINDOW 1 64 1\nSEND 1 2 6 3\n"
    expect send("ridge", fragment(1, 2, "142")) == "COMPLETE 1\n"
  })
}

test "a message that was discarded stays discarded" {
  stop = each(Stop.all)
  with_server(() => {
    give_window("ridge", "depth=142", 14)
    expect send("ridge", fragment(1, 1, "depth=") + "QUEUE\n") == "STORED 1 1\nQUEUED 1\n"
    expect operate("TRAIL 64 2000") == "OK 2\n"
    expect send("ridge", fragment(1, 2, "143")).ends_with("\nCORRUPT 1\n")

    restart(stop)
    expect operate("PARTIAL\nMESSAGES") == "OK 0\nOK 0\n"
    expect send("ridge", "SITE ridge\n{reading_offer}") == "OK\nOK 0\n"
  })
}

// ## Starting

const other_ports = "--listen 127.0.0.1:8091 --control 127.0.0.1:9001"

fn expect_refusal(folder: Str, reason: Str) {
  outcome = run_command("{other_ports} --data {folder}")
  expect outcome.exit_code == 1 and outcome.stdout == ""
  expect outcome.stderr.contains("folder {folder}: ") and outcome.stderr.contains(reason)
}

test "the folder has to be given, and can't be a plain file" {
  scenarios.run(main.main, autostart: false, files: [("plain", "text")], () => {
    expect run_command(other_ports).exit_code == 2
    expect_refusal("plain", "not_folder")
  })
}

test "a second master can't use the folder, and the first carries on" {
  with_server(() => {
    expect_refusal("data", "another")
    _ = complete("ridge", "depth=142")
  })
}
