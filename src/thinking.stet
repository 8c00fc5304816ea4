// Takes the bots' turns. They think on other threads, so that no connection has to wait for them.
import cores
import shared_state
import tasks
import ./bot
import ./lobby { BotTurn, Shared, bot_turn_added }

// Other turns wait in line, so that many rooms with bots can't use up the memory.
const max_thinking = 4

pub fn run_bots() {
  tasks.workers(
    max_tasks: max_thinking,
    () => bot_turn_added.wait_for_item(
      () => shared_state.change(Shared, (state, _) => state.next_bot_turn())
    ),
    turn => take_turn(turn),
  )
}

fn take_turn(turn: BotTurn) {
  // This is only none when the server is stopping.
  chosen = cores.compute(() => bot.plan(turn.position)) else return
  shared_state.change(Shared, (state, tx) => state.play_bot(edit tx, turn.room, chosen))
}
