// Splits a site's pending messages into the fragments that one window carries.

pub const header_size = 8

// A message can be sent a byte at a time, so its size has to fit in a fragment's number.
pub const max_message_size = 65_535
pub const max_budget = 1_000_000

pub type MessageId = u32
pub type MessageSize = Int where 1 <= it <= max_message_size

// The smallest budget has room for a header and one byte.
pub type Budget = Int where header_size < it <= max_budget

// How much of an unfinished message has reached the master.
pub data Progress { id: MessageId, size: MessageSize, received: Size = 0, fragment_count: Size = 0 }
  where fragment_count <= received < size

// The `length` bytes of message `id` that begin at `offset`. Numbers count from 1.
pub data Fragment { id: MessageId, number: MessageSize, offset: Size, length: MessageSize }

// The bytes that a site sends ahead of the fragment's own.
pub fn Fragment.header(self) -> List<u8> {
  claim result.size == header_size
  claim result.be32(0) == @id and result.be16(4) == u16(@number) and result.be16(6) == u16(@length)

  var header = List<u8>()
  header.put_be32(@id)
  header.put_be16(u16(@number))
  header.put_be16(u16(@length))
  header
}

// Whether `fragment` carries on from where the message left off, and stays inside it.
pub spec fn continues(fragment: Fragment, message: Progress) -> Bool {
  fragment.id == message.id
    and fragment.number == message.fragment_count + 1
    and fragment.offset == message.received
    and fragment.offset + fragment.length <= message.size
}

pub spec fn airtime(fragments: [Fragment]) -> Int {
  fragments.sum(fragment => header_size + fragment.length)
}

// Fills a window with the messages in order, one fragment for each, until the budget runs out.
pub fn plan(pending: [Progress], budget: Budget) -> List<Fragment> {
  // The fragments fit in the window, headers included.
  claim airtime(result) <= budget

  // No message is passed over, and no byte is skipped or sent again.
  claim result.size <= pending.size
  claim every i, fragment in result { continues(fragment, pending[i]) }

  // A message is cut short only where the budget ends, and is left out only if no byte of it fits.
  claim every i, fragment in result {
    fragment.offset + fragment.length == pending[i].size
      or (i == result.size - 1 and airtime(result) == budget)
  }

  claim result.size == pending.size or budget - airtime(result) <= header_size

  var fragments = List<Fragment>(), room: Int = budget
  for message in pending {
    if room <= header_size { break }
    length = min(message.size - message.received, room - header_size)
    number = message.fragment_count + 1
    fragments.push(Fragment { id: message.id, number, offset: message.received, length })
    room -= header_size + length
  }

  fragments
}
