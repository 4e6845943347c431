// Limits a search by counting its work, so that the result is the same on every machine.

// A step is about as much work as comparing two vectors.
pub data Budget {
  steps: F64,
  // A pairing carries on when the steps are spent, until it has overrun them by this many.
  overdraft: F64 = F64.infinity(),
}

pub fn Budget.spend(edit self, steps: Int) { @steps -= F64(steps) }

pub fn Budget.is_spent(self) -> Bool { @steps <= 0.0 }

pub fn Budget.is_overdrawn(self) -> Bool { @steps < -@overdraft }
