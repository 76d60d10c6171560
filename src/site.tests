// Scripted sites join, send fragments and disconnect on a simulated network.
import crc
import fake_net
import tasks
import test_peers { Client, PeerEvent, Step, with_peers }
import ./fragments { Budget }

const port = 7000

// What the sites were told, from their side of the network.
shared port Heard = Transcript { note_window, windows }
type Transcript { windows: List<(Int, Text)> = [] }

fn Transcript.note_window(edit self, number: Int, site: Str) { @windows.push((number, site)) }
fn Transcript.windows(self) -> List<(Int, Text)> { @windows }

with fake_net, Station = station.new(), Heard = Transcript {}

fn no_window_serves_two_sites() -> Bool {
  heard = Heard.windows()
  recorded = Station.usage().windows
  Set.of(heard.map(((number, _)) => number)).size == heard.size and heard.all(((number, site)) => {
    recorded.first_where(window => window.number == number)?.site == site
  })
}

// Serves the sites, and announces a window with each budget in turn, one every 100 ms.
fn run_master(budgets: [Budget]) {
  _ = listener.serve(
    "127.0.0.1",
    port,
    listener.Options {},
    _ => {},
    connection => handle_connection(edit connection),
    (_, _) => {},
    background: () => _ = tasks.all(() => announce_each(budgets), pretend_to_save),
  )
}

fn announce_each(budgets: [Budget]) {
  for budget in budgets {
    if tasks.sleep(100ms) is not :woke { return }
    _ = Station.announce(budget, 150ms)
  }
}

// Stands in for the journal, on a disk that takes 2 ms to save.
fn pretend_to_save() {
  while station.arrival_signal.wait_until(() => Station.has_unsaved()) {
    if tasks.sleep(2ms) is not :woke { return }
    while Station.confirm_next(Int.max_value()) is not none {}
  }
}

// A site that follows README.md. A message's id is its index.
data Pillow {
  name: Text,
  messages: List<List<u8>>,
  boot: Int = 0,  // tells apart the runs of a logger that resets without closing its connection
  is_replaced: Bool = false,
  completed: List<Int> = [],
  budget_left: Int = 0,
  replies_due: Int = 0,
  connection: Int = -1,
  outbox: List<u8> = [],  // bytes that go out a moment later, unless it has redialed by then
}

fn Pillow.peer(self) -> Text { "{@name}/{@boot}" }

fn dial(after_ms: Int) -> Step { Step { after_ms, action: :dial(port) } }

fn Pillow.hear(edit self, event: PeerEvent, edit received: List<u8>) -> List<Step> {
  match event.kind {
    :opened => {
      @connection = event.connection
      @is_replaced = false
      @outbox = @greeting().into_bytes()
      [Step { action: :wake }]
    }
    :ended | :reset | :refused => if @is_replaced { [] } else { [dial(20)] }
    :timer if event.connection != @connection => []
    :timer => [Step { action: :send(replace(edit @outbox, [])) }]
    :bytes => {
      var steps = List<Step>()
      while test_peers.read_line(edit received) is some(line) {
        steps.append(@answer(line.utf8_lossy()))
      }

      steps
    }
  }
}

// It offers even the messages that it has finished, as a site that lost its memory would.
fn Pillow.greeting(self) -> Text {
  var text = "SITE {@name}\n"
  for id, bytes in @messages {
    text.add("OFFER {id} {bytes.size} {Int(crc.crc32(0, bytes)).hex(8)}\n")
  }

  text + "QUEUE\n"
}

fn Pillow.answer(edit self, line: Str) -> List<Step> {
  words = line.words().list()
  numbers = words.filter_map(word => word.to_int())
  match words {
    ["WINDOW", ..] => {
      Heard.note_window(numbers[0], @name)
      @budget_left = numbers[1]
      @replies_due = numbers[2]
      []
    }
    ["SEND", ..] => {
      [id, number, offset, length] = numbers else panic("a bad line: {line}")
      payload = @messages[id][offset..offset + length]
      bytes = concat([u32(id).be_bytes(), u16(number).be_bytes(), u16(length).be_bytes(), payload])
      @budget_left -= bytes.size
      expect @budget_left >= 0
      @outbox.extend(bytes)
      [Step { after_ms: 10, action: :wake }]
    }
    ["STORED" | "LATE" | "COMPLETE", ..] => {
      if words[0] == "COMPLETE" {
        expect not @completed.has(numbers[0])
        @completed.push(numbers[0])
      }

      @replies_due -= 1
      if @replies_due == 0 { [test_peers.send(0, "QUEUE\n")] } else { [] }
    }
    ["ERR", "replaced"] => {
      @is_replaced = true
      []
    }
    ["OK" | "HAVE" | "QUEUED", ..] | ["ERR", "empty"] => []
    else => panic("a site that follows the protocol was told {line}")
  }
}

// Runs each pillow with the script at the same index, until the windows are over.
fn relay(edit pillows: List<Pillow>, scripts: [List<Step>], budgets: [Budget]) {
  clients = List.filled_by(pillows.size, i => Client { name: pillows[i].peer(), steps: scripts[i] })
  _ = always(
    no_window_serves_two_sites,
    () => with_peers(
      100ms * (budgets.size + 3),
      [],
      clients,
      (event, received) => {
        edit pillow = pillows.first_where(each_pillow => each_pillow.peer() == event.peer)
          else panic("an unknown peer")
        pillow.hear(event, edit received)
      },
      () => run_master(budgets),
    ),
  )
}

fn pillow_with(name: Str, messages: [Str]) -> Pillow {
  Pillow { name, messages: messages.map(text => copy text.bytes) }
}

fn served_sites() -> List<Text> { Heard.windows().map(((_, site)) => site) }

fn Pillow.has_arrived(self, id: Int) -> Bool {
  Station.message(MessageKey { site: @name, id: u32(id) }) == @messages[id]
}

test "sites take turns until their messages are whole" {
  var pillows: List<Pillow> = [
    pillow_with("a", ["0123456789"]),
    pillow_with("b", ["wxyz"]),
    pillow_with("c", ["abcde"]),
  ]
  relay(edit pillows, [[dial(10)], [dial(20)], [dial(30)]], List.filled(8, 12))
  expect served_sites() == ["a", "b", "c", "a", "c", "a"]
  expect pillows.all(pillow => pillow.has_arrived(0) and pillow.completed == [0])
}

test "however the front site leaves, its window goes to the next, and it rejoins at the back" {
  var pillows = ["a", "b", "c"].map(name => pillow_with(name, ["depth=142"]))
  leave = Step { after_ms: each(30, 89), action: each(test_peers.Action.close, :reset, :shutdown) }
  relay(edit pillows, [[dial(10), leave, dial(120)], [dial(20)], [dial(30)]], List.filled(4, 64))
  expect Heard.windows() == [(1, "b"), (2, "c"), (3, "a")]
}

test "a site that queues and hangs up at once leaves an open window for the next" {
  var pillows = ["a", "b"].map(name => pillow_with(name, ["depth=142"]))
  leave = Step { action: each(test_peers.Action.shutdown, :close, :reset) }
  hasty = [dial(110), test_peers.send(0, pillows[0].greeting()), leave]
  relay(edit pillows, [hasty, [dial(120)]], [64])
  expect Heard.windows() == [(1, "b")]
}

test "a site that dials twice at once is served on its second connection" {
  var pillows: List<Pillow> = [pillow_with("a", ["depth=142"])]
  relay(edit pillows, [[dial(10), dial(0)]], [64])
  expect pillows[0].has_arrived(0)
}

test "a site that has stopped reading doesn't hold up the queue" {
  // The replies before QUEUED come as close as they can to filling the 64 KB that may be unread.
  deaf = [
    dial(1),
    Step { action: :limit_reads(0, 1000) },
    test_peers.send(0, "SITE deaf\n" + "OFFER 0 1 0\n".repeat(13_106) + "QUEUE\n"),
  ]
  var pillows: List<Pillow> = [pillow_with("deaf", []), pillow_with("b", ["depth=142"])]
  relay(edit pillows, [deaf, [dial(50)]], List.filled(4, 64))
  expect pillows[1].has_arrived(0)
}

test "whatever the network does, a window serves one site and only true messages arrive" {
  var pillows = ["a", "b", "c"].map(name => pillow_with(name, ["{name}: depth=142", "{name}!"]))
  scripts: List<List<Step>> = [[dial(10)], [dial(10), dial(195)], [dial(10), dial(295)]]
  simulate(() => relay(edit pillows, scripts, [20, 64, 9, 30, 16, 64, 64, 64]))

  for pillow in pillows {
    for id, _ in pillow.messages {
      is_stored = Station.message(MessageKey { site: pillow.name, id: u32(id) }) is not none
      expect pillow.has_arrived(id) or not (is_stored or pillow.completed.has(id))
    }
  }
}

type Reading = List<u8> where 1 <= it.size <= 40
type Pause = Int where 1 <= it <= 400
type SmallBudget = Int where 9 <= it <= 60

data Story { messages: List<Reading>, redials: List<Pause> }
  where messages.size <= 3 and redials.size <= 3

test "every message arrives whole, for any budgets and disconnections" (
  stories: [Story; 3],
  weak: [SmallBudget; 12],
) {
  var pillows = List.filled_by(3, i => {
    Pillow { name: "site-{i}", messages: stories[i].messages.map(bytes => copy bytes[..]) }
  })

  scripts = stories.map(story => [dial(10)] + story.redials.map(pause => dial(pause)))

  // The redials are over before these last windows, each of which can carry all that a site has.
  budgets: List<Budget> = List.filled_by(18, i => if i < 12 { weak[i] } else { 200 })
  relay(edit pillows, scripts, budgets)

  for pillow in pillows {
    for id, _ in pillow.messages { expect pillow.has_arrived(id) }
  }

  expect Station.partial_messages(none, 1).is_empty() and Station.queue().is_empty()
}

// Site a boots three times, at `boot_times`, and never closes a connection. Site b stays connected.
fn relay_with_resets(boot_times: [Pause; 3], budgets: [Budget]) -> List<Pillow> {
  var pillows = List.filled_by(3, boot => Pillow { ..pillow_with("a", ["depth=142", "a!"]), boot })
  pillows.push(pillow_with("b", ["depth=87", "b!"]))
  scripts: List<List<Step>> = List.filled_by(4, i => [dial(if i < 3 { boot_times[i] } else { 10 })])
  relay(edit pillows, scripts, budgets)

  for id in 0..2 {
    expect pillows[..3].count(pillow => pillow.completed.has(id)) <= 1
  }

  pillows
}

test "whenever a site redials without closing, its messages arrive whole, and once" (
  boot_times: [Pause; 3],
  weak: [SmallBudget; 4],
) {
  pillows = relay_with_resets(boot_times, List.filled_by(8, i => if i < 4 { weak[i] } else { 64 }))
  expect pillows.all(pillow => pillow.has_arrived(0) and pillow.has_arrived(1))
  expect pillows[..3].count(pillow => pillow.is_replaced) == 2 and not pillows[3].is_replaced
}

test "whatever the network does to a site that redials, only its true messages arrive" {
  // One redial comes with a trail, and the other with a fragment.
  for pillow in simulate(() => relay_with_resets([5, 100, 310], [14, 14, 14, 64, 64])) {
    for id, _ in pillow.messages {
      is_stored = Station.message(MessageKey { site: pillow.name, id: u32(id) }) is not none
      expect pillow.has_arrived(id) or not (is_stored or pillow.completed.has(id))
    }
  }
}
