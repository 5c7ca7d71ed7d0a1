// Mexican pesos, exact to the centavo.

pub type Pesos = Decimal(2)
pub type Amount = Pesos where it >= 0, "can't be negative"

// The inputs add up to more than 64 bits can hold.
pub data TooLarge {}

TooLarge is Shown {
  fn text(self) -> Text { "the amounts or distances are too large to add up" }
}

// Splits an amount in proportion to the weights. Each part is rounded down, and the centavos that
// are left go to the parts that lost the most, or to the earlier of two that lost the same.
pub fn split(amount: Amount, weights: [Int]) -> List<Amount> {
  proved require weights.all(weight => weight >= 0) and weights.sum() > 0

  claim result.size == weights.size
  claim result.sum(part => part.units) == amount.units
  claim every at in 0..weights.size {
    is_within_a_centavo(result[at].units, amount.units, weights[at], weights.sum())
  }

  parts = Pesos(amount).split_by_weights(weights) else panic("some weight is positive")
  parts.map(part => Amount(part))
}

// Pays each amount that's owed in full, or else pays all that's available in one proportion.
pub fn pro_rata(owed: [Amount], available: Amount) -> List<Amount> {
  spec needed = owed.sum(amount => amount.units)

  claim result.size == owed.size

  // It pays all that it can and no more, and nobody gets more than they're owed.
  claim result.sum(amount => amount.units) == min(needed, available.units)
  claim every at, due in owed { result[at] <= due }

  // Each is met in full, or else in the proportion `available / needed`.
  claim every at, due in owed {
    if needed <= available.units {
      result[at] == due
    } else {
      is_within_a_centavo(result[at].units, available.units, due.units, needed)
    }
  }

  if owed.sum(amount => i128(amount.units)) <= available.units { return copy owed }

  split(available, owed.map(amount => amount.units))
}

// Whether `part` is less than a centavo from the exact value of `amount * weight / whole`.
pub spec fn is_within_a_centavo(part: Int, amount: Int, weight: Int, whole: Int) -> Bool {
  (part - 1) * whole < amount * weight < (part + 1) * whole
}

expect split(1.00, [1, 1, 1]) == [0.34, 0.33, 0.33]
expect split(0.01, [0, 1, 2]) == [0.00, 0.00, 0.01]
