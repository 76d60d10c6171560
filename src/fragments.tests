expect Fragment { id: 0x01020304, number: 0x0506, offset: 9, length: 0x0708 }.header()
  == [1, 2, 3, 4, 5, 6, 7, 8]

expect plan([], 64) == []

test "a message is split only if it doesn't fit with its header" {
  message = Progress { id: 7, size: 20 }
  expect plan([message], 28) == [Fragment { id: 7, number: 1, offset: 0, length: 20 }]
  expect plan([message], 27) == [Fragment { id: 7, number: 1, offset: 0, length: 19 }]
  expect plan([message], 9) == [Fragment { id: 7, number: 1, offset: 0, length: 1 }]
}

test "the next message starts in the room that's left, if a byte of it fits" {
  pending = [
    Progress { id: 7, size: 20, received: 15, fragment_count: 2 },
    Progress { id: 3, size: 10 },
  ]
  last_of_first = Fragment { id: 7, number: 3, offset: 15, length: 5 }
  expect plan(pending, 21) == [last_of_first]
  expect plan(pending, 22) == [last_of_first, Fragment { id: 3, number: 1, offset: 0, length: 1 }]
}

test "the largest message can be sent a byte at a time" {
  message = Progress { id: 1, size: 65_535, received: 65_534, fragment_count: 65_534 }
  expect plan([message], 9).map(fragment => fragment.header()) == [[0, 0, 0, 1, 255, 255, 0, 1]]
}
