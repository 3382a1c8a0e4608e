// What a craft still has to be paid.

import ./catalog { Amount, KindId }

// A count for each of a recipe's kinds, in the recipe's order.
pub type Owed = Map<KindId, Int>

// Returns what's owed once these are paid, or none if they're more than is owed.
pub fn owed_after(take owed: Owed, payments: [Amount]) -> Owed? {
  claim if result is some(after) {
    every kind, count in old owed {
      after.get(kind) is some(rest) and (rest == count or 0 <= rest < count)
    }
  }

  for payment in payments {
    count = try owed.get(payment.kind)
    if not 1 <= payment.count <= count { return none }
    owed[payment.kind] = count - payment.count
  }

  owed
}
