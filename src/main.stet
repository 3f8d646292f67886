// spice-balance --listen HOST:PORT [--turn-seconds N]
//
// Serves The Spice Merchants' Balance to players who connect with a line-by-line client.

import cli
import cores
import net
import tasks
import server/listener
import ./backlog { Backlog }
import ./dispatch
import ./game
import ./hourglass { TurnSeconds }
import ./reckoning
import ./market { Shared }
import ./seat_key
import ./steward
import ./talk
import ./timekeeper

// A view of a game only leaves by a briefing or a cue for its own merchant, or by the reckoning at
// the end, whole or in part.
claim never uses game.Game.seen_from except [
  game.Game.view_from,
  reckoning.report,
  reckoning.own_part,
]

claim never uses game.Game.view_from except [market.Market.brief, market.Market.cue_at]

// Nothing moves or leaves for a merchant, except their own client, the house for one of its own, or
// the clock once their time is up.
claim never uses game.Game.play except [market.Market.play, market.Market.play_for_house]
claim never uses market.Market.play_for_house except [steward.play]

claim never uses game.Game.depart except [
  market.Market.leave,
  market.Market.quit,
  market.Market.ring,
]

claim never uses game.Game.time_out except [market.Market.ring]

// The weights only leave by a reckoning, and a game is only cut short as its table is freed.
claim never uses game.Game.final_weights except [reckoning.report, reckoning.own_part]
claim never uses game.Game.abandon except [market.Market.wind_up]

// A key is only put into words for its own merchant.
claim never uses seat_key.SeatKey.instructions except [market.Market.send_key]

// Once a shutdown has begun, no person, house merchant or clock changes a game. None of these
// functions waits, so a shutdown can't begin between its test and its change.
claim before game.Game.new(_, _, _) inside dispatch.obey { is_open() }
claim before game.Game.play(_, _, _) inside dispatch.obey, steward.make_move { is_open() }
claim before game.Game.time_out(_) inside timekeeper.ring { is_open() }

claim before game.Game.depart(_, _) inside dispatch.obey, talk.disconnect, timekeeper.ring {
  is_open()
}

claim before game.Game.abandon(_) inside dispatch.obey,
    talk.disconnect,
    steward.make_move,
    timekeeper.ring {
  is_open()
}

spec fn is_open() -> Bool { last listener.is_draining returned false }

data Options is cli.Cli {
  listen: net.Address,                                    // where players connect
  turn_seconds: TurnSeconds = hourglass.default_seconds,  // how long a turn may last
}

fn main() {
  Options { listen: address, turn_seconds } = cli.read<Options>("spice-balance")
  with Shared = market.new(turn_seconds), Backlog = backlog.new(cores.count()) {
    has_listened = listener.serve(
      address.host,
      address.port,
      talk.options,
      port => Console.line("listening on {address.line_with_port(port)}"),
      connection => talk.handle_connection(edit connection),
      talk.send_goodbye,
      background: () => { _ = tasks.all(timekeeper.run, steward.run) },
    )
    if not has_listened { tasks.quit(1) }
  }
}
