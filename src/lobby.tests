test "a client that falls behind gets whole messages, and then a goodbye" {
  var state = Lobby {}, tx = Tx.for_test()
  id = state.connect()
  _ = state.take_outbox(id)
  message = "x".repeat(128 * 1024)  // Two of these are just the 256 KB that it may leave unread.
  for text in [message, message, "x", message] { state.tell(edit tx, id, text) }
  expect state.take_outbox(id)
    == Outbox { text: "{message}{message}goodbye: you fell too far behind\n", is_last: true }
}

test "nothing is kept of a client or a room once everyone has gone" {
  var state = Lobby {}, tx = Tx.for_test()
  id = state.connect()
  state.run(edit tx, id, :join("den", "ann"))
  state.disconnect(edit tx, id)
  state.disconnect(edit tx, id)
  expect state.clients.is_empty() and state.rooms.is_empty()
}
