// Loads the log's records so that the inbox needs no more memory than it had when they were saved.
//
// Just replaying them can need far more. Bytes that are loaded and then dropped leave gaps among
// the rest, and a message or a table that grows step by step ends up with room to spare. So a
// survey reads the log first, and then just what's kept is loaded, into room of its final size.
import bitset { BitSet }
import crc
import ./inbox { Delivery, Label, MessageKey, Record }
import ./station { Station }

// An attempt is one sending of a message, from its first fragment until it's complete or discarded.
// Attempts and records are each counted from 0, in the log's order.
data Unfinished { attempt: Size, label: Label, fragment_count: Size = 0, checksum: u32 = 0 }
data Finished { attempt: Size, last_record: Size }

pub type Survey {
  plan: Plan = Plan {},
  partial: Map<MessageKey, Unfinished> = Map(),
  complete: Map<MessageKey, Finished?> = Map(),  // with none once it's dropped
}

pub type Plan {
  record_count: Size = 0,
  kept_sizes: List<u16> = [],         // how many of each attempt's bytes are there in the end
  tombstones: BitSet = BitSet.new(),  // the last fragments of the messages that were dropped
  most_partial: Size = 0,             // at any one time
  next_record: Size = 0,
  next_attempt: Size = 0,
}

pub fn new_survey() -> Survey { Survey {} }

// Returns false if the record doesn't follow on from those before it.
pub fn Survey.add(edit self, record: Record) -> Bool {
  key = record.key()
  match record {
    :delivery(delivery) => if not @add_fragment(delivery) { return false }
    :partial(_, message) => {
      if @partial.has(key) or @complete.has(key) { return false }
      @partial[key] = Unfinished {
        attempt: @plan.begin_attempt(message.bytes.size),
        label: message.label,
        fragment_count: message.fragment_count,
        checksum: crc.crc32(0, message.bytes),
      }
    }
    :removal(_) => {
      some(some(finished)) = @complete.put(key, none) else return false
      @plan.kept_sizes[finished.attempt] = 0
      @plan.tombstones.add(finished.last_record)
    }
    :tombstone(_, _) => {
      if @partial.has(key) or @complete.has(key) { return false }
      @complete[key] = none
    }
  }

  @plan.record_count += 1
  @plan.most_partial = max(@plan.most_partial, @partial.size)
  true
}

fn Plan.begin_attempt(edit self, size: Size) -> Size {
  @kept_sizes.push(u16(size))
  @kept_sizes.size - 1
}

fn Survey.add_fragment(edit self, delivery: Delivery) -> Bool {
  Delivery { key, label, number, payload, .. } = delivery
  earlier = @partial.swap_remove(key) else Unfinished { attempt: @plan.begin_attempt(0), label }
  attempt = earlier.attempt
  size = @plan.kept_sizes[attempt] + payload.size
  is_next = earlier.label == label and number == earlier.fragment_count + 1
  if not is_next or payload.is_empty() or size > label.size or @complete.has(key) { return false }

  @plan.kept_sizes[attempt] = u16(size)
  checksum = crc.crc32(earlier.checksum, payload)
  if size < label.size {
    @partial[key] = Unfinished { attempt, label, fragment_count: number, checksum }
  } else if checksum == label.checksum {
    @complete[key] = Finished { attempt, last_record: @plan.record_count }
  } else {
    @plan.kept_sizes[attempt] = 0
  }

  true
}

// Frees the survey's tables, and only then makes the inbox's.
pub fn Survey.finish(take self) -> Plan {
  Survey { plan, partial, complete } = take self
  complete_count = complete.size
  _ = (take partial, take complete)
  Station.reserve(complete_count, plan.most_partial)
  plan
}

// Gives the station what's kept of the log's next record. Returns false if it's refused.
pub fn Plan.load(edit self, take record: Record) -> Bool {
  if @next_record == @record_count { return Station.restore(record) }  // It wasn't surveyed.
  ends_dropped_message = @tombstones.has(@next_record)
  @next_record += 1

  key = copy record.key()
  final_size = if begins_attempt(record) { @take_kept_size() } else { 0 }
  match record {
    :delivery(delivery) if ends_dropped_message => Station.restore(:tombstone(key, delivery.label))
    :delivery(_) | :partial(_, _) if final_size > 0 => {
      is_restored = Station.restore(record)
      Station.set_room(key, final_size)
      is_restored
    }
    :delivery(_) if Station.is_partial(key) => Station.restore(record)
    :tombstone(_, _) => Station.restore(record)
    :delivery(_) | :partial(_, _) | :removal(_) => true
  }
}

fn begins_attempt(record: Record) -> Bool {
  record is :partial(_, _) | :delivery(Delivery { number: 1, .. })
}

fn Plan.take_kept_size(edit self) -> Size {
  @next_attempt += 1
  @kept_sizes[@next_attempt - 1]
}
