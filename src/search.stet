// Searches for the order of jobs that costs the car the least time. A job that isn't in the order
// is dropped. The search keeps taking a few jobs out and putting them back where they fit best, so
// it may miss the very best order. It does a bounded amount of work, and repeats exactly.
import random
import ./schedule { Bay, Problem, Step, Task }
import ./timing

const rounds_per_task = 60
const max_effort = 600_000  // A round's effort is the square of the number of tasks.
const max_tasks_per_round = 4
const max_group_effort = 2_000_000  // This is for a whole search.

// Lower is better, and each field only breaks a tie in those above it.
data Rank {
  cost: Int,  // The penalty, and the worth of what's dropped.
  drops: Int,
  ready_at: Int,
  urgency: Int,  // This puts important jobs first, so that a later overrun costs only minor ones.
}

Rank is Ordered

pub type Order { pub readonly steps: List<Step>, rank: Rank }

pub fn Order.new(problem: Problem, take steps: List<Step>) -> Order {
  rank = Tally(problem).rank_after(problem, steps)
  Order { steps, rank }
}

pub fn Order.beats(self, other: Order) -> Bool { @rank < other.rank }

pub fn Order.has_drops(self) -> Bool { @rank.drops > 0 }

fn Order.has(self, task: Size) -> Bool { @steps.any(step => step.task == task) }

// Where an order stands after its first few steps.
type Tally { bay: Bay, lost: Int, drops: Int, urgency: Int = 0 }

fn Tally.new(problem: Problem) -> Tally {
  Tally {
    bay: problem.bay,
    lost: problem.tasks.sum(task => loss_without(task)),
    drops: problem.tasks.size,
  }
}

fn Tally.add(edit self, problem: Problem, step: Step) {
  task = problem.tasks[step.task]
  end = @bay.place(problem, step).end
  @lost -= loss_without(task)
  @drops -= 1
  @urgency += weight(task) * (end - problem.now)
}

fn Tally.rank_after(self, problem: Problem, steps: [Step]) -> Rank {
  var tally = copy self
  for step in steps { tally.add(problem, step) }
  ready_at = tally.bay.finish(problem.terms)
  Rank {
    cost: problem.terms.penalty(ready_at) + tally.lost,
    drops: tally.drops,
    ready_at,
    urgency: tally.urgency,
  }
}

// A required task is always added in the end, so an order isn't charged for lacking it meanwhile.
fn loss_without(task: Task) -> Int {
  match task.priority {
    :required => 0
    :optional(worth) => worth
  }
}

fn weight(task: Task) -> Int {
  match task.priority {
    :required => timing.max_span + 1
    :optional(worth) => worth
  }
}

// The first and last places that are after each step that the task follows, and before each that
// follows it.
fn Order.places_for(self, problem: Problem, task: Size) -> (Size, Size) {
  followed = @steps.find_last_where(step => problem.tasks[task].follows.has(step.task))
  follower = @steps.find_where(step => problem.tasks[step.task].follows.has(task))
  (followed.map(at => at + 1) else 0, follower else @steps.size)
}

// Returns the order with one more step, in the place where it ranks best.
fn Order.adding(self, problem: Problem, step: Step) -> Order {
  (first, last) = @places_for(problem, step.task)
  var before = Tally(problem), best: (Rank, Size)? = none
  for earlier in @steps[..first] { before.add(problem, earlier) }
  for at in first..=last {
    var tally = copy before
    tally.add(problem, step)
    rank = tally.rank_after(problem, @steps[at..])
    if best is not some((best_rank, _)) or rank < best_rank { best = (rank, at) }
    if at < @steps.size { before.add(problem, @steps[at]) }
  }

  (rank, at) = best else panic("there's always a place to try")
  Order { steps: @steps[..at] + [step] + @steps[at..], rank }
}

// Adds the step and the tasks that it needs, if it's required or forced, or if they pay for
// themselves. Otherwise the tasks that need it have to go too.
fn Order.consider(
  edit self,
  problem: Problem,
  step: Step,
  edit spare: Int,
  is_forced: Bool = false,
) {
  if @has(step.task) { return }
  longer = @adding_with_needs(problem, step, edit spare)
  others = @steps.filter(other => not problem.tasks[other.task].needs.has(step.task))
  if others.size < @steps.size { self = Order(problem, others) }
  if longer is some(order)
      and (is_forced or problem.tasks[step.task].is_required() or order.beats(self)) {
    self = order
  }
}

// Dozens of tasks may each need dozens that are missing, which would take seconds to try. So such a
// group uses up `spare` effort, and the result is none once that has run out.
fn Order.adding_with_needs(self, problem: Problem, step: Step, edit spare: Int) -> Order? {
  missing = problem.tasks[step.task].needs.filter(task => not @has(task))
  is_rationed = missing.size > max_tasks_per_round and not problem.tasks[step.task].is_required()
  if is_rationed and spare <= 0 { return none }

  var longer = copy self
  for task in missing {
    if is_rationed { spare -= longer.steps.size * longer.steps.size }
    longer = longer.adding(problem, Step { task })
  }

  longer.adding(problem, step)
}

// Considers each task that's missing, starting with the most important.
fn Order.fill(edit self, problem: Problem, edit spare: Int) {
  tasks = List.filled_by(problem.tasks.size, task => task)
  for task in tasks.sorted_by(each => -weight(problem.tasks[each])) {
    @consider(problem, Step { task }, edit spare)
  }
}

// Takes a few tasks out, if they're in, and considers them again.
fn Order.shaken(self, problem: Problem, edit rng: random.Rng, edit spare: Int) -> Order {
  var chosen = List<Size>()
  for _ in 0..rng.between(1, max_tasks_per_round) {
    chosen.push_unique(rng.below(problem.tasks.size))
  }

  // Jobs that run side by side can pay for a penalty together when none would alone, so sometimes
  // they're all forced in. And the mechanic who can start first may be needed for something else.
  is_forced = rng.chance(0.3)
  var order = Order(problem, @steps.filter(step => not chosen.has(step.task)))
  for task in chosen {
    mechanic = if rng.chance(0.3) { rng.choice(problem.tasks[task].mechanics) } else { none }
    order.consider(problem, Step { task, mechanic }, edit spare, is_forced)
  }

  order
}

// The steps, with each missing task that's required or pays for itself. It doesn't search.
pub fn filled_order(problem: Problem, steps: [Step]) -> Order {
  var order = Order(problem, steps), spare = max_group_effort
  order.fill(problem, edit spare)
  order
}

// The earlier steps stand unless something better is found, so that the crew isn't reshuffled for
// nothing.
pub fn best_order(problem: Problem, earlier: [Step]) -> Order {
  var best = Order(problem, earlier), spare = max_group_effort
  size = problem.tasks.size
  if size == 0 { return best }
  best.fill(problem, edit spare)

  var current = Order(problem, best.steps.map(step => Step { task: step.task }))
  var fresh = Order(problem, []), rng = random.new(1)
  fresh.fill(problem, edit spare)
  if fresh.beats(current) { current = fresh }
  if current.beats(best) { best = current }

  for _ in 0..min(rounds_per_task * size, max_effort / (size * size)) {
    candidate = current.shaken(problem, edit rng, edit spare)
    if candidate.beats(best) { best = candidate }

    // Now and then a worse order is taken up, to get out of a dead end.
    if not current.beats(candidate) or rng.chance(0.1) { current = candidate }
  }

  best.fill(problem, edit spare)
  best
}
