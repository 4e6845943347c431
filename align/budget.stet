// Limits a search by counting its work, so that the result is the same on every machine.

// A step is about as much work as comparing two vectors.
pub data Budget { steps: F64 }

pub fn Budget.spend(edit self, steps: Int) { @steps -= F64(steps) }

pub fn Budget.is_spent(self) -> Bool { @steps <= 0.0 }
