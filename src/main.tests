// These tests run the real main on a simulated network and clock.
import tasks
import server/scenarios { checkpoint, send_sigterm, wait, write_bytes }

fn with_server(scenario: fn()) {
  scenarios.run(main, settings: ["--control", "127.0.0.1:8090"], scenario)
}

// Sends bytes on the named connection, which stays open, and returns what arrives within 200 ms.
fn send(connection: Str, bytes: [u8]) -> Text {
  write_bytes(connection, bytes, 200ms).bytes().utf8_lossy()
}

fn operate(command: Str) -> Text { send("operator", "{command}\n") }

test "each trail is announced as a numbered window, and logged" with scenarios {
  with_server(() => {
    since = checkpoint()
    expect operate("TRAIL 64 1500") == "OK 1\n"
    wait(10m)
    expect operate("TRAIL 32 1000") == "OK 2\n"
    expect since.was_logged("window announced window=1 budget=64 ms=1500")
  })
}

test "trails that are announced at once get different numbers" with scenarios {
  with_server(() => {
    replies = simulate(only: [], () => tasks.map_index(3, i => send("radio-{i}", "TRAIL 64 900\n")))
    expect replies.sorted() == ["OK 1\n", "OK 2\n", "OK 3\n"]
  })
}

test "an operator's bad line closes the connection" with scenarios {
  line = each(
    "",
    "HELLO",
    "TRAIL 64",
    "TRAIL 8 900",
    "TRAIL 1000001 900",
    "TRAIL 64 0",
    "TRAIL 64 60001",
  )
  with_server(() => {
    reply = write_bytes("operator", "{line}\nTRAIL 64 900\n", 1s)
    expect reply.bytes() == "ERR bad\n"
    expect reply.is_closed()
  })
}

test "a shutdown doesn't wait for idle clients" with scenarios {
  with_server(() => {
    expect operate("TRAIL 64 1") == "OK 1\n"
    since = checkpoint()
    send_sigterm()
    expect since.exit_codes() == [0]
    expect checkpoint().at - since.at < 1000
  })
}
