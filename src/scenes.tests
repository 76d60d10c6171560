// The steps of a test that runs the real main on a simulated network, disk and clock.
import crc
import time
import server/scenarios { checkpoint, connect_to, move_clock, write_bytes }
import ./main

pub fn with_server(scenario: fn()) {
  scenarios.run(
    main.main,
    settings: ["--listen", "127.0.0.1:8090", "--control", "127.0.0.1:9000", "--data", "data"],
    () => {
      connect_to("operator", 9000)
      scenario()
    },
  )
}

// Sends bytes on the named connection, which stays open, and returns what arrives within 200 ms.
pub fn send(connection: Str, bytes: [u8]) -> Text {
  write_bytes(connection, bytes, 200ms).bytes().utf8_lossy()
}

pub fn operate(command: Str) -> Text { send("operator", "{command}\n") }

pub fn receive(connection: Str) -> Text { send(connection, "") }

pub fn offer(id: Int, message: Str) -> Text {
  "OFFER {id} {message.size} {Int(crc.crc32(0, message)).hex(8)}\n"
}

// Connects a site that has one new message, and expects it to be queued at `position`.
pub fn queue_site(site: Str, message: Str, position: Int) {
  expect send(site, "SITE {site}\n{offer(1, message)}QUEUE\n") == "OK\nOK 0\nQUEUED {position}\n"
}

// Written from README.md, and not with `Fragment.header`.
pub fn fragment(id: u32, number: u16, payload: [u8]) -> List<u8> {
  concat([id.be_bytes(), number.be_bytes(), u16(payload.size).be_bytes(), payload])
}

// Leaves out the time that each message in a listing has to end with.
pub fn untimed(reply: Str) -> Text {
  reply.split('\n')
    .map(line => {
      if not line.contains(" size=") { return copy line }
      (rest, at) = line.cut_text(" at=")
      expect at is some(text) and text.starts_with("2027-03-01T") and text.size == 20
      copy rest
    })
    .join("\n")
}

pub fn set_clock(to: Str) {
  moment = time.parse(to) else panic("a bad time")
  move_clock(moment - Moment.from_ms(checkpoint().at))
}

// Sets the clock to the start of a second, and returns that as `MESSAGES` would show it.
pub fn start_a_second() -> Text {
  move_clock(Duration.from_ms(1000 - checkpoint().at % 1000))
  "{Moment.from_ms(checkpoint().at)}".first_bytes(19) + "Z"
}

// Queues a site with one new message, and opens a window for it.
pub fn give_window(site: Str, message: Str, budget: Int) {
  queue_site(site, message, 1)
  expect operate("TRAIL {budget} 1500").starts_with("OK ")
  expect receive(site).starts_with("WINDOW ")
}

pub const reading_offer = "OFFER 1 9 fe01c405\n"

pub fn expect_replaced(connection: Str, earlier_replies: Str = "") {
  ending = write_bytes(connection, "", 200ms)
  expect ending.bytes().utf8_lossy() == "{earlier_replies}ERR replaced\n"
  expect ending.is_closed()
}
