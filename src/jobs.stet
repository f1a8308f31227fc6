// What a job is. The rules for changing one are in stop.stet.
import ./timing { Elapsed, Span }

// The places to work around the car. They're a fixed list, so that one place can't get two names.
pub table Position | label: Str {
  front            | "front"
  front_left       | "front-left"
  front_right      | "front-right"
  left             | "left"
  right            | "right"
  rear_left        | "rear-left"
  rear_right       | "rear-right"
  rear             | "rear"
  under            | "under"
  cabin            | "cabin"
}

// A lowered car is on its wheels.
pub type Stance = raised | lowered

// While the car is moving, it suits only the jobs that can be done either way.
pub type Car = standing(Stance) | moving(to: Stance, due: Elapsed)

// A job's worth is the time that the car would lose on the stages without it.
pub type Importance = safety | worth(Span)

// What the chief says about a job when listing it.
pub data Details {
  duration: Span,
  importance: Importance,
  positions: List<Position>,
  stance: Stance? = none,  // This is none if the job can be done either way.
  skills: List<Text> = [],
  parts: List<Text> = [],  // What comes off the car when the job starts.
  needs: List<Text> = [],  // The jobs that have to be done before it.
  after: List<Text> = [],  // The jobs that have to be done before it, unless they're dropped.
}

// The lists in a job's details, by the words that the chief types.
pub type ListName = skills | parts | needs | after

// What AMEND says about a job. Of the lists in `details`, only those that it gives count.
pub data Amendment { details: Details, given: List<ListName> }

// The details that the job then has. It keeps each list that isn't given.
pub fn Amendment.applied_to(self, earlier: Details) -> Details {
  Details {
    ..@details,
    skills: if @given.has(:skills) { @details.skills } else { earlier.skills },
    parts: if @given.has(:parts) { @details.parts } else { earlier.parts },
    needs: if @given.has(:needs) { @details.needs } else { earlier.needs },
    after: if @given.has(:after) { @details.after } else { earlier.after },
  }
}

pub type Progress =
  | waiting  // A plan may leave it out, unless it's a safety job.
  | kept     // It's waiting, and the chief wants it in every plan.
  | dropped  // The chief wants it in no plan.
  | running(mechanic: Text, due: Elapsed)
  | done

pub data Job { details: Details, progress: Progress = :waiting, parts_off: List<Text> = [] }

pub data Mechanic { skills: List<Text> }

pub fn Job.is_safety(self) -> Bool { @details.importance is :safety }

// This is none for a safety job.
pub fn Job.worth(self) -> Span? {
  if @details.importance is :worth(seconds) { seconds } else { none }
}

// Whether it has yet to start, and the chief hasn't dropped it.
pub fn Job.is_pending(self) -> Bool { @progress is :waiting | :kept }

pub fn Job.is_running(self) -> Bool { @progress is :running(_, _) }

pub fn Job.has_started(self) -> Bool { @progress is :running(_, _) | :done }

// Whether the jobs that follow it are free to start.
pub fn Job.is_settled(self) -> Bool { @progress is :done | :dropped }

pub fn Job.is_worked_by(self, name: Str) -> Bool {
  @progress is :running(mechanic, _) and mechanic == name
}

pub fn Details.allows(self, car: Stance) -> Bool { @stance is none or @stance == car }

pub fn Details.shares_position(self, other: Details) -> Bool {
  @positions.any(position => other.positions.has(position))
}

pub fn Mechanic.can_do(self, details: Details) -> Bool {
  claim result == every skill in details.skills { @skills.has(skill) }

  details.skills.all(skill => @skills.has(skill))
}

pub fn Car.description(self) -> Text {
  match self {
    :standing(stance) => stance.name
    :moving(to, _) => "being {to.name}"
  }
}
