import sim

test "parts go one at a time, in order, and take no thread from whole reckonings" {
  var lines = new(core_count: 3)
  parts = List.filled_by(3, _ => lines.add(:parts, 0))
  wholes = List.filled_by(3, _ => lines.add(:wholes, 0))
  for (lane, number) in [
    (Lane.parts, parts[0]),
    (Lane.wholes, wholes[0]),
    (Lane.wholes, wholes[1]),
  ] {
    expect lines.next(lane) == number
    lines.set_working(number, true)
  }

  expect lines.next(:parts) is none and lines.next(:wholes) is none
  lines.remove(parts[0])
  expect lines.next(:parts) == parts[1] and lines.next(:wholes) is none
}

test "a job keeps its place between steps, unless one of a lower rank has come" {
  var lines = new(core_count: 1)
  long = lines.add(:wholes, 9)
  lines.set_working(long, true)
  rank = each(8, 9, 10)
  later = lines.add(:wholes, rank)
  lines.set_working(long, false)
  expect lines.next(:wholes) == if rank < 9 { later } else { long }
}

test "however jobs race or are canceled, the rest are done, and no place is left behind"
    with Backlog = new(core_count: 3) {
  simulate(only: [], () => tasks.each_index(8, _ => {
    (step_count, is_canceled) = (Sim.below(4), Sim.below(4) == 0)
    place = line_up(sim.one_of(Lane.all), Sim.below(3))
    tasks.limit_waits(if is_canceled { 0s } else { forever }, () => {
      for step in 0..step_count {
        done = place.work(() => step) catch _ {
          expect is_canceled
          return
        }

        expect done == step
      }
    })
  }))

  expect Backlog.jobs.is_empty()
}
