// A slow, plain master station, for main.tests to compare the real one with. It's written from
// README.md and NOTES.md, and uses none of the program's code.

pub type Ridge = a | b | c

// Every site has two messages, whose ids are 0 and 1.
pub fn reading(ridge: Ridge, id: Int) -> Text {
  if id == 0 { "{ridge.name}:depth=142" } else { "{ridge.name}!" }
}

data Message { got: Text = "", fragment_count: Int = 0, is_complete: Bool = false }
data Trail { budget: Int, is_open: Bool = true, ridge: Ridge? = none, used: Int = 0 }

// A fragment that a site has been asked for.
pub data Wanted { window: Int, id: Int, number: Int, bytes: Text }

pub data Link {
  is_connected: Bool = false,
  pending: List<Int> = [],  // ids, in the order that they were offered
  wanted: List<Wanted> = [],
  unread: Text = "",  // what the master has told the site since the test last looked
}

pub type Model {
  pub links: List<Link> = List.filled(3, Link {}),  // by ridge
  pub readonly queue: List<Ridge> = [],
  messages: List<List<Message>> = List.filled(3, List.filled(2, Message {})),  // by ridge and id
  redial_counts: List<Int> = List.filled(3, 0),                                // by ridge
  trails: List<Trail> = [],
  completed: List<(Ridge, Int, Text)> = [],
  dropped: List<(Ridge, Int)> = [],
}

pub fn new() -> Model { Model {} }

fn Model.tell(edit self, ridge: Ridge, line: Str) { @links[Int(ridge)].unread.add("{line}\n") }

fn Model.unsent(self, ridge: Ridge, id: Int) -> Text {
  reading(ridge, id)[@messages[Int(ridge)][id].got.size..]
}

// The site gives its name if it has just connected, offers both messages, and asks to queue.
pub fn Model.offer_and_queue(edit self, ridge: Ridge) {
  if not @links[Int(ridge)].is_connected { @tell(ridge, "OK") }
  @links[Int(ridge)].is_connected = true
  for id, message in copy @messages[Int(ridge)] {
    if not message.is_complete { @links[Int(ridge)].pending.push_unique(id) }
    @tell(ridge, if message.is_complete { "HAVE" } else { "OK {message.got.size}" })
  }

  if @links[Int(ridge)].pending.is_empty() { return @tell(ridge, "ERR empty") }
  @queue.push(ridge)
  @tell(ridge, "QUEUED {@queue.size}")
  @hand_out_windows()
}

pub fn Model.hang_up(edit self, ridge: Ridge) {
  @links[Int(ridge)] = Link {}
  @queue.retain(queued => queued != ridge)
}

// The site gives its name on a new connection, and any old one has then disconnected.
pub fn Model.redial(edit self, ridge: Ridge) {
  @hang_up(ridge)
  @redial_counts[Int(ridge)] += 1
  @links[Int(ridge)].is_connected = true
  @tell(ridge, "OK")
}

// What the test calls the site's latest connection.
pub fn Model.connection(self, ridge: Ridge) -> Text { "{ridge.name}-{@redial_counts[Int(ridge)]}" }

// Returns the window's number. A brief one has faded before anything else happens.
pub fn Model.announce(edit self, budget: Int, is_brief: Bool) -> Int {
  @trails.push(Trail { budget })
  @hand_out_windows()
  if is_brief { @trails[@trails.size - 1].is_open = false }
  @trails.size
}

// Over a minute passes.
pub fn Model.fall_silent(edit self) {
  for edit trail in @trails { trail.is_open = false }
  for ridge in Ridge.all {
    if not @queue.has(ridge) { @hang_up(ridge) }
  }
}

// The master is stopped and started again. Only the messages are left.
pub fn Model.restart(edit self) {
  for ridge in Ridge.all { @hang_up(ridge) }
  @trails = []
}

fn Model.hand_out_windows(edit self) {
  for at in 0..@trails.size {
    if @trails[at].is_open and @trails[at].ridge is none and not @queue.is_empty() {
      ridge = @queue.remove(0)
      @trails[at].ridge = ridge
      @ask_for_fragments(ridge, at + 1, @trails[at].budget)
    }
  }
}

fn Model.ask_for_fragments(edit self, ridge: Ridge, window: Int, budget: Int) {
  var wanted = List<Wanted>(), sends = "", room = budget
  for id in @links[Int(ridge)].pending {
    if room < 9 { break }
    message = @messages[Int(ridge)][id]
    number = message.fragment_count + 1
    bytes = copy @unsent(ridge, id).first_bytes(room - 8)
    room -= 8 + bytes.size
    sends.add("\nSEND {id} {number} {message.got.size} {bytes.size}")
    wanted.push(Wanted { window, id, number, bytes })
  }

  @tell(ridge, "WINDOW {window} {budget} {wanted.size}{sends}")
  @links[Int(ridge)].wanted = wanted
}

// The site sends `bytes` as the next fragment that it was asked for, when the clock shows `time`.
pub fn Model.transmit(edit self, ridge: Ridge, bytes: Str, time: Str) {
  Wanted { window, id, number, .. } = @links[Int(ridge)].wanted.remove(0)
  if not @trails[window - 1].is_open { return @tell(ridge, "LATE {id} {number}") }

  @trails[window - 1].used += 8 + bytes.size
  got = @messages[Int(ridge)][id].got + bytes
  is_complete = got == reading(ridge, id)
  @messages[Int(ridge)][id] = Message { got, fragment_count: number, is_complete }
  if got.size < reading(ridge, id).size { return @tell(ridge, "STORED {id} {number}") }

  @links[Int(ridge)].pending.retain(other => other != id)
  if is_complete {
    @completed.push((ridge, id, time))
  } else {
    @messages[Int(ridge)][id] = Message {}
  }

  @tell(ridge, if is_complete { "COMPLETE {id}" } else { "CORRUPT {id}" })
}

fn Model.can_read(self, ridge: Ridge, id: Int) -> Bool {
  @messages[Int(ridge)][id].is_complete and not @dropped.has((ridge, id))
}

// Returns the reply.
pub fn Model.drop(edit self, ridge: Ridge, id: Int) -> Text {
  if not @can_read(ridge, id) { return "ERR missing\n" }
  @dropped.push((ridge, id))
  "OK\n"
}

// ## What operators see

fn listing(lines: [Text], totals: Str = "") -> Text {
  "OK {lines.size}{totals}\n" + lines.map(line => "{line}\n").join("")
}

// Each of an operator's commands that changes nothing, with its reply.
pub fn Model.views(self) -> List<(Text, Text)> {
  queue = @queue.map(ridge => {
    pending = @links[Int(ridge)].pending
    "{ridge.name} messages={pending.size} bytes={pending.sum(id => @unsent(ridge, id).size)}"
  })

  var windows = List<Text>(), partial = List<Text>(), complete = List<Text>()
  for at, trail in @trails {
    ridge = trail.ridge else continue
    windows.push("{at + 1} {ridge.name} budget={trail.budget} used={trail.used}")
  }

  for at, (ridge, id, time) in @completed {
    if not @can_read(ridge, id) { continue }
    complete.push("{at + 1} {ridge.name} {id} size={reading(ridge, id).size} at={time}")
  }

  var views = List<(Text, Text)>()
  for ridge in Ridge.all {
    for id, message in @messages[Int(ridge)] {
      whole = reading(ridge, id)
      reply = if @can_read(ridge, id) { "OK {whole.size}\n{whole}\n" } else { "ERR missing\n" }
      views.push(("READ {ridge.name} {id}", reply))
      if 0 < message.got.size < whole.size {
        progress = "received={message.got.size} fragments={message.fragment_count}"
        partial.push("{ridge.name} {id} size={whole.size} {progress}")
      }
    }
  }

  views.push(("QUEUE", listing(queue)))
  views.push(("WINDOWS", listing(windows, " announced={@trails.size} taken={windows.size}")))
  views.push(("PARTIAL", listing(partial)))
  views.push(("MESSAGES", listing(complete)))
  views.push(("MESSAGES 1", listing(complete.filter(line => not line.starts_with("1 ")))))
  views
}
