// Plays the house merchants' turns. They think on helper threads, so that nobody waits for them.
import cores
import shared_state
import tasks
import server/listener
import ./house
import ./market { Cue, Shared }

// A panic only costs that merchant its turn, which the clock then ends.
pub fn run() {
  tasks.workers(
    // The rest wait here, and not on the threads, where a reckoning would be in line behind them.
    max_tasks: max(cores.count() - 1, 1),
    () => market.cue_added.wait_for_item(take_cue),
    cue => play(cue),
  )
}

// A shutdown abandons the games, so no house merchant starts to think or moves during one.
fn take_cue() -> Cue? {
  if listener.is_draining() { return none }
  shared_state.change(Shared, (state, _) => state.take_cue())
}

fn play(cue: Cue) {
  seed = Random.below(Int.max_value())
  move = cores.compute(() => house.choose(cue.kind, cue.view, seed)) else return
  if listener.is_draining() { return }
  shared_state.change(
    Shared,
    (state, tx) => state.play_for_house(edit tx, cue, move),
  ) catch refusal {
    panic("a house merchant's move was refused: {refusal.name}")
  }
}
