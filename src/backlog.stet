// The lines in which reckonings wait for a helper thread. The threads take their work as it comes,
// so a crowd of reckonings that waited there would hold up everything else, such as the house.
import cores
import tasks

// Whole reckonings and leavers' parts have a line each, so that neither waits in the other's.
pub type Lane = wholes | parts

pub type Canceled {}

pub shared port Backlog = Lines { add, next, set_working, remove }

// A job keeps its place from one step of its work to the next, but one of a lower rank can get
// ahead of it in between.
data Job { number: Int, lane: Lane, rank: Int, is_working: Bool = false }

pub type Lines { core_count: Int, jobs: List<Job> = [], last_number: Int = 0 }

pub fn new(core_count: Int) -> Lines { Lines { core_count } }

// Parts get the one thread that neither the house nor the whole reckonings would use.
fn Lines.thread_count(self, lane: Lane) -> Int {
  match lane {
    :wholes => max(@core_count - 1, 1)
    :parts => 1
  }
}

fn Lines.add(edit self, lane: Lane, rank: Int) -> Int {
  @last_number += 1
  at = @jobs.find_where(job => job.rank > rank) else @jobs.size
  @jobs.insert(at, Job { number: @last_number, lane, rank })
  @last_number
}

// Returns the number of the lane's job that may begin a step now.
fn Lines.next(self, lane: Lane) -> Int? {
  if @jobs.count(job => job.lane == lane and job.is_working) >= @thread_count(lane) { return none }
  @jobs.first_where(job => job.lane == lane and not job.is_working)?.number
}

fn Lines.set_working(edit self, number: Int, is_working: Bool) {
  for edit job in @jobs {
    if job.number == number { job.is_working = is_working }
  }
}

fn Lines.remove(edit self, number: Int) { @jobs.retain(job => job.number != number) }

const turn_came = tasks.Notify.new()

// The jobs behind a place wait for it, so its owner mustn't wait for anything else, such as a
// client.
pub unique type Place { lane: Lane, number: Int } cleanup leave(lane, number)

// The lowest rank goes first, and then whoever came first.
pub fn line_up(lane: Lane, rank: Int = 0) -> Place {
  Place { lane, number: Backlog.add(lane, rank) }
}

// Waits for this place's turn, and then runs one step of its work on a helper thread.
pub inline fn Place.work<R: Copy + Owned>(self, step: pure fn() -> R) -> R {
  if not turn_came.derive(@number).wait_until(() => Backlog.next(@lane) == @number) {
    fail Canceled {}
  }

  @set_working(true)
  done = cores.compute(step) else fail Canceled {}
  @set_working(false)
  done
}

fn Place.set_working(self, is_working: Bool) {
  Backlog.set_working(@number, is_working)
  wake_next(@lane)
}

fn leave(lane: Lane, number: Int) {
  Backlog.remove(number)
  wake_next(lane)
}

fn wake_next(lane: Lane) {
  if Backlog.next(lane) is some(number) { turn_came.derive(number).wake_all() }
}
