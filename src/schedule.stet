// Turns an order of jobs into times, by starting each as early as those before it allow. The search
// does this many thousands of times, so jobs, mechanics and positions are numbers here.
import ./jobs { Car, Job, Position, Stance }
import ./links { linked }
import ./plan { Plan, Slot, Spell }
import ./stop { Stop }
import ./timing { Elapsed, Span, Terms }

// A plan may not leave out a safety job, one that's kept, or one that either of those needs.
pub type Priority = required | optional(worth: Span)

// A job that has yet to start.
pub data Task {
  name: Text,
  duration: Span,
  priority: Priority,
  positions: List<Size>,
  stance: Stance?,
  mechanics: List<Size>,     // Those who can do it, with the least skilled first.
  not_before: Elapsed = 0,   // When the jobs under way that it follows will have ended.
  follows: List<Size> = [],  // This includes the tasks that it follows through others.
  needs: List<Size> = [],    // So does this, which has each after those that it follows.
}

pub fn Task.is_required(self) -> Bool { @priority is :required }

// One place in an order. With no mechanic, the task goes to whoever can start it first.
pub data Step { task: Size, mechanic: Size? = none }

// When each thing is next free, after the jobs that have been placed so far.
pub type Bay {
  mechanics: [Elapsed; stop.max_mechanics],
  positions: [Elapsed; Position.all.size],
  ends: [Elapsed; stop.max_jobs],  // A task that hasn't been placed holds up nothing.
  stance: Stance,
  stance_since: Elapsed,
  stance_needed_until: Elapsed,
  last_end: Elapsed,
}

// What's left to plan at one moment.
pub type Problem {
  pub readonly tasks: List<Task>,
  pub readonly mechanics: List<Text>,
  pub readonly terms: Terms,
  pub readonly now: Elapsed,
  pub readonly bay: Bay,  // It has only the jobs that are under way.
  running: List<Slot>,
}

pub fn Problem.new(stop: Stop, now: Elapsed) -> Problem {
  mechanics = stop.crew.keys().sorted_by(name => stop.crew[name].skills.size)
  skills = mechanics.map(name => Set.of(stop.crew[name].skills))
  var tasks = List<Task>(), running = List<Slot>(), bay = Bay.empty(stop.car, now)
  for name, job in stop.jobs {
    if job.is_pending() { tasks.push(to_task(name, job, skills)) }
    if job.progress is :running(mechanic, due) {
      end = timing.expected_end(due, now)
      running.push(Slot { job: name, mechanic, start: now, end })
      index = mechanics.find(mechanic) else panic("a mechanic can't be dismissed during a job")
      bay.occupy(to_task(name, job, skills), index, end)
    }
  }

  link_tasks(edit tasks, stop, running)
  Problem { tasks, mechanics, terms: stop.terms, now, bay, running }
}

fn link_tasks(edit tasks: List<Task>, stop: Stop, running: [Slot]) {
  numbers = Map.of(List.filled_by(tasks.size, task => task), task => (tasks[task].name, task))
  for edit task in tasks {
    followed = linked(stop.jobs, :follows, task.name)
    task.follows = followed.filter_map(name => numbers.get(name))
    task.needs = linked(stop.jobs, :needs, task.name).filter_map(name => numbers.get(name))
    for slot in running {
      if followed.has(slot.job) { task.not_before = max(task.not_before, slot.end) }
    }
  }

  // A task follows more tasks than any that it follows does.
  depths = tasks.map(task => task.follows.size)
  for edit task in tasks { task.needs.sort_by(needed => depths[needed]) }

  required = tasks.filter(task => task.is_required()).flat_map(task => task.needs)
  for needed in required { tasks[needed].priority = :required }
}

// The same problem, for a chief who won't drop anything.
pub fn Problem.without_drops(self) -> Problem {
  Problem { ..self, tasks: @tasks.map(task => Task { ..task, priority: :required }) }
}

// The steps that repeat an earlier plan, as far as its jobs, their order and the crew still allow.
pub fn Problem.steps_of(self, slots: [Slot]) -> List<Step> {
  var steps = List<Step>()
  for slot in slots {
    task = @tasks.find_where(each => each.name == slot.job) else continue
    is_too_late = steps.any(step => @tasks[step.task].follows.has(task))
    has_needs = @tasks[task].needs.all(needed => steps.any(step => step.task == needed))
    if is_too_late or not has_needs { continue }
    mechanic = @tasks[task].mechanics.first_where(each => @mechanics[each] == slot.mechanic)
    steps.push(Step { task, mechanic })
  }

  steps
}

// The same slots, except that a job whose mechanic is busy when it starts goes to one who is free,
// if anyone is. It goes to whoever's next slot is furthest off, and that slot may then move too.
pub fn Problem.restaffed(self, slots: [Slot]) -> List<Slot> {
  var staffed = copy slots, free_at = @bay.mechanics
  for at, slot in slots {
    task = @tasks.first_where(each => each.name == slot.job) else continue
    free = task.mechanics.filter(each => free_at[each] <= slot.start)
    mechanic = free.first_where(each => @mechanics[each] == slot.mechanic)
      else free.max_by(
        each => slots[at..].find_where(later => later.mechanic == @mechanics[each]) else slots.size
      )
      else continue
    staffed[at].mechanic = @mechanics[mechanic]
    free_at[mechanic] = slot.end
  }

  staffed
}

// `skills` has each mechanic's. They're sets because the countdown asks several times a second, and
// a job may name hundreds.
fn to_task(name: Str, job: Job, skills: [Set<Text>]) -> Task {
  var able = List<Size>()
  for mechanic, known in skills {
    if job.details.skills.all(skill => known.has(skill)) { able.push(mechanic) }
  }

  Task {
    name,
    duration: job.details.duration,
    priority: priority_of(job),
    positions: job.details.positions.map(position => Size(Int(position))),
    stance: job.details.stance,
    mechanics: able,
  }
}

fn priority_of(job: Job) -> Priority {
  if job.progress is :waiting and job.worth() is some(worth) { :optional(worth) } else { :required }
}

fn Bay.empty(car: Car, now: Elapsed) -> Bay {
  // A move that's overdue is expected to end at any second.
  (stance, since) = match car {
    :standing(stance) => (stance, now)
    :moving(to, due) => (to, max(due, now + 1))
  }

  Bay {
    mechanics: [now; stop.max_mechanics],
    positions: [now; Position.all.size],
    ends: [now; stop.max_jobs],
    stance,
    stance_since: since,
    stance_needed_until: since,
    last_end: now,
  }
}

pub data Placement { mechanic: Size, start: Elapsed, end: Elapsed }

pub fn Bay.place(edit self, problem: Problem, step: Step) -> Placement {
  task = problem.tasks[step.task]
  var earliest = max(problem.now, task.not_before)
  if task.stance is some(needed) {
    @move_car(needed, problem.terms)
    earliest = max(earliest, @stance_since)
  }

  for earlier in task.follows { earliest = max(earliest, @ends[earlier]) }
  for position in task.positions { earliest = max(earliest, @positions[position]) }
  mechanic = step.mechanic else @first_to_start(task, earliest)
  start = max(earliest, @mechanics[mechanic])
  @occupy(task, mechanic, start + task.duration)
  @ends[step.task] = start + task.duration
  Placement { mechanic, start, end: start + task.duration }
}

// Most of a search's time goes here, so it stops at the first mechanic who is free in time.
fn Bay.first_to_start(self, task: Task, earliest: Elapsed) -> Size {
  task.mechanics.first_where(each => @mechanics[each] <= earliest)
    else task.mechanics.min_by(each => @mechanics[each])
    else panic("a stop has a mechanic for each job that's waiting")
}

fn Bay.occupy(edit self, task: Task, mechanic: Size, end: Elapsed) {
  @mechanics[mechanic] = end
  for position in task.positions { @positions[position] = end }
  if task.stance is not none { @stance_needed_until = max(@stance_needed_until, end) }
  @last_end = max(@last_end, end)
}

fn Bay.move_car(edit self, to: Stance, terms: Terms) {
  if @stance == to { return }
  @stance = to
  @stance_since = @stance_needed_until + terms.jack
  @stance_needed_until = @stance_since
}

// Lowers the car, and returns when it can leave.
pub fn Bay.finish(edit self, terms: Terms) -> Elapsed {
  @move_car(:lowered, terms)
  max(@last_end, @stance_since)
}

fn Bay.spell(self) -> Spell {
  Spell { stance: @stance, start: @stance_since, end: @stance_needed_until }
}

pub fn Problem.to_plan(self, order: [Step]) -> Plan {
  var bay = @bay, slots = copy @running, spells = List<Spell>()
  for step in order {
    before = bay.spell()
    Placement { mechanic, start, end } = bay.place(self, step)
    slots.push(Slot { job: @tasks[step.task].name, mechanic: @mechanics[mechanic], start, end })
    if bay.stance != before.stance { spells.push(before) }
  }

  if bay.stance is :raised { spells.push(bay.spell()) }
  ready_at = bay.finish(@terms)
  spells.push(Spell { ..bay.spell(), end: ready_at })
  slots.sort_by(slot => slot.start)
  Plan { made_at: @now, slots, spells, ready_at }
}
