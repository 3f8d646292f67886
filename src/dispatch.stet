// Answers a client's request, by passing it to the market or refusing it.
import shared_state { Tx }
import server/listener
import ./client { ClientId }
import ./command { Command }
import ./game { Game }
import ./input { Request }
import ./market { Market, Shared }
import ./refusal { Refusal }
import ./words { Goodbye }

// What the connection does next. Any other reply is in the client's outbox.
pub type Next = read_on | hang_up(Goodbye)

pub fn answer(id: ClientId, request: Request) -> Next {
  match request {
    :command(given) => obey(id, given) catch refusal { refuse(id, refusal) }
    :mistake(refusal) => refuse(id, refusal)
  }
}

fn refuse(id: ClientId, refusal: Refusal) -> Next {
  shared_state.change(Shared, (state, tx) => state.tell(edit tx, id, words.refused(refusal)))
  :read_on
}

fn obey(id: ClientId, given: Command) -> Next {
  is_draining = listener.is_draining()
  shared_state.change(Shared, (state, tx) => run(edit state, edit tx, id, given, is_draining))
}

fn run(edit state: Market, edit tx: Tx, id: ClientId, given: Command, is_draining: Bool) -> Next {
  claim before Game.depart(_, _) { not is_draining }
  claim before Game.abandon(_) { not is_draining }

  if is_draining and goodbye_in_shutdown(state, id, given) is some(goodbye) {
    return :hang_up(goodbye)
  }

  match given {
    :join(name, table_name) => state.join(edit tx, id, name, table_name)
    :rejoin(key) => state.rejoin(edit tx, id, key)
    :invite(kind) => state.invite(edit tx, id, kind)
    :dismiss(name) => state.dismiss(edit tx, id, name)
    :start => state.start(edit tx, id)
    :play(move) => state.play(edit tx, id, move)
    :look => state.look(edit tx, id)
    :clues => state.list_clues(edit tx, id)
    :leave => state.leave(edit tx, id)
    :help => state.tell(edit tx, id, words.help)
    :quit => {
      state.quit(edit tx, id)
      return :hang_up(:quit)
    }
  }

  :read_on
}

// During a shutdown, a command that could change a game isn't run, and only gets a goodbye. Returns
// none for one that's run as usual.
fn goodbye_in_shutdown(state: Market, id: ClientId, given: Command) -> Goodbye? {
  match given {
    :start | :play(_) => :shutting_down
    :leave => if state.has_game(id) { :shutting_down } else { none }
    :quit => :quit
    :join(_, _) | :rejoin(_) | :invite(_) | :dismiss(_) | :look | :clues | :help => none
  }
}
