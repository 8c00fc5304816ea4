// These tests run the real main on a simulated network and clock, so a wait takes no time and a
// race can be repeated. Each is a scene, and scenes/ has a file of them for each topic. The one
// here covers every topic at once.
import random
import server/scenarios { checkpoint, wait }
import ./lobby_model { Model, client_count, random_action }
import ./scenes/helpers { expect_replaced, receive, send }
import ./view

pub fn with_server(scenario: fn()) {
  scenarios.run(main, settings: ["--listen", "0.0.0.0:8090"], scenario)
}

test "the server tells everyone what a plain model of rooms would" (seed: Int) with scenarios {
  with_server(() => {
    var rng = random.new(seed), model = Model()
    for client in 0..client_count { expect receive(model.connection(client)) == view.welcome }
    for _ in 0..300 {
      if rng.below(10) == 0 { wait(rng.below(70) * 1s) }
      now = Moment.from_ms(checkpoint().at)
      (sender, line) = model.act(random_action(edit rng), now) else continue
      reply = send(sender, line)
      if model.take_replaced() is some(connection) { expect_replaced(connection) }
      for client in 0..client_count {
        connection = model.connection(client)
        model.expect_heard(client, if connection == sender { reply } else { receive(connection) })
      }
    }
  })
}
