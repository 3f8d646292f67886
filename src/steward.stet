// Plays the house merchants' turns. They think on helper threads, so that nobody waits for them.
import cores
import shared_state
import tasks
import server/listener
import ./game { Move }
import ./house
import ./market { Cue, Market, Shared }

// A panic only costs that merchant its turn, which the clock then ends.
pub fn run() {
  tasks.workers(
    // The rest wait here, and not on the threads, where a reckoning would be in line behind them.
    max_tasks: max(cores.count() - 1, 1),
    () => market.cue_added.wait_for_item(take_cue),
    cue => play(cue),
  )
}

// A shutdown abandons the games, so no house merchant starts to think or moves during one.
fn take_cue() -> Cue? {
  if listener.is_draining() { return none }
  shared_state.change(Shared, (state, _) => state.take_cue())
}

fn play(cue: Cue) {
  // The move that's made is the one that was chosen for this cue.
  claim before Market.play_for_house(_, _, answered, made) {
    answered == cue and any think(given) returned chosen { given == cue and chosen == made }
  }

  if think(cue) is some(move) { make_move(cue, move) }
}

fn make_move(cue: Cue, move: Move) {
  if listener.is_draining() { return }
  shared_state.change(
    Shared,
    (state, tx) => state.play_for_house(edit tx, cue, move),
  ) catch refusal {
    panic("a house merchant's move was refused: {refusal.name}")
  }
}

// Returns none if it's canceled.
fn think(cue: Cue) -> Move? {
  claim before house.choose(kind, view, _) { kind == cue.kind and view == cue.view }
  claim if result is some(move) { house.choose returned move }

  seed = Random.below(Int.max_value())
  cores.compute(() => house.choose(cue.kind, cue.view, seed))
}
