// Times one turn. It uses no ports: the caller says what the time is.
import ./event { Turn }

pub type TurnSeconds = Int where 1 <= it <= 3600

pub const default_seconds: TurnSeconds = 120
pub const warning_seconds = 30

pub type Alarm = warning | time_up

pub type Hourglass {
  pub readonly turn: Turn,
  pub readonly ends: MonotonicTime,
  pub readonly next_alarm: MonotonicTime,
}
  claim @next_alarm <= @ends

  // Nothing stops or restarts it.
  claim every method { @turn == old @turn and @ends == old @ends }

pub fn Hourglass.new(turn: Turn, now: MonotonicTime, seconds: TurnSeconds) -> Hourglass {
  claim result.turn == turn and result.ends == now + Duration.from_seconds(seconds)

  Hourglass {
    turn,
    ends: now + Duration.from_seconds(seconds),
    next_alarm: now + time_to_first_alarm(seconds),
  }
}

pub fn time_to_first_alarm(seconds: TurnSeconds) -> Duration {
  Duration.from_seconds(if seconds > warning_seconds { seconds - warning_seconds } else { seconds })
}

// This is rounded up. A turn lasts until its alarm is rung, which may be a moment late, so it
// always has some time left.
pub fn Hourglass.seconds_left(self, now: MonotonicTime) -> Int {
  max((@ends - now).micros().ceil_div(1_000_000), 1)
}

// Returns the alarm that's due, if any. A warning is only given once.
pub fn Hourglass.ring(edit self, now: MonotonicTime) -> Alarm? {
  claim (result == :time_up) == (now >= @ends)

  if now >= @ends { return :time_up }
  if now < @next_alarm { return none }
  @next_alarm = @ends
  :warning
}
