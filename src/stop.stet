// One service stop, and the rules for changing it. Other modules can't write its fields.
import bytes { Bytes }
import ./refusal { Refusal }

pub const max_mechanics = 20

pub data Mechanic { skills: List<Text> }

pub type Stop { pub readonly crew: Map<Text, Mechanic> = Map() }

pub Stop is Bytes

pub fn Stop.new() -> Stop { Stop {} }

// ## The crew

// A mechanic who is already in the crew gets these skills in place of their old ones.
pub fn Stop.set_mechanic(edit self, name: Str, take mechanic: Mechanic) {
  if not @crew.has(name) and @crew.size >= max_mechanics {
    fail Refusal.full(max_mechanics, "mechanics")
  }

  @crew[name] = mechanic
}
