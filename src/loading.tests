import ./inbox { Partial }

type Id = u32 where it <= 3
type Length = Int where 1 <= it <= 4

// Each is skipped if the master wouldn't have saved it just then.
type Step = send(Id, Length) | garble(Id, Length) | drop(Id) | rewrite

const reading: [u8] = "swe=38"
const label: Label = Label { size: 6, checksum: 0x8ba44e4f }

fn key_of(id: Id) -> MessageKey { MessageKey { site: "ridge", id } }

// What a rewrite would leave in the log.
fn rewritten(state: station.State) -> List<Record> {
  counts = state.counts()
  List.filled_by(counts.complete, i => state.complete_record(i))
    + List.filled_by(counts.partial, i => state.partial_record(i))
}

// Returns the log, and the state that just replaying it gives.
fn play(steps: [Step]) -> (List<Record>, station.State) {
  var log = List<Record>(), state = station.new()
  for step in steps {
    record: Record = match step {
      :send(id, length) | :garble(id, length) => {
        some(:unfinished(progress)) = state.status(key_of(id), label) else continue
        sent = if step is :send(_, _) { reading } else { "??????".bytes }
        :delivery(Delivery {
          key: key_of(id),
          label,
          number: progress.fragment_count + 1,
          payload: copy sent[progress.received..].first_items(length),
          at: Moment.from_ms(log.size),
        })
      }
      :drop(id) => :removal(key_of(id))
      :rewrite => {
        log = rewritten(state)
        continue
      }
    }

    if state.restore(record) { log.push(record) }
  }

  (log, state)
}

// Fragments are sent between the drawn steps, so that most histories have messages to drop.
test "loading by a survey gives just what replaying every record does" (rounds: List<Step>)
    with Station = station.new() {
  (log, replayed) = play(rounds.flat_map(step => [Step.send(0, 4), :send(1, 2), step, :send(2, 3)]))
  var survey = new_survey()
  for record in log { expect survey.add(record) }
  var plan = survey.finish()
  expect plan.kept_sizes.sum(size => Int(size)) == replayed.kept_bytes()

  // No byte is loaded and then freed.
  for record in log {
    before = Station.kept_bytes()
    expect plan.load(record) and Station.kept_bytes() >= before
  }

  counts = Station.counts()
  expect counts == replayed.counts()
  for i in 0..counts.complete {
    expect Station.complete_record(i) == replayed.complete_record(i)
  }

  for i in 0..counts.partial { expect rewritten(replayed).has(Station.partial_record(i)) }
}

test "a survey refuses just the records that replaying would" (steps: List<Step>, id: Id) {
  key = key_of(id)
  record = each(
    Record.removal(key),
    :tombstone(key, label),
    :partial(key, Partial { label, bytes: ['s'], fragment_count: 1 }),
    :delivery(Delivery {
      key,
      label: each(label, Label { ..label, size: 7 }),
      number: each(0..3),
      payload: copy reading[..each(0, 3, 6)],
      at: Moment.epoch(),
    }),
  )

  (log, replayed) = play(steps)
  var survey = new_survey(), state = copy replayed
  for earlier in log { expect survey.add(earlier) }
  expect survey.add(record) == state.restore(record)
}
