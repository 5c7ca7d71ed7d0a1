// Funds the operators' guaranteed minimums from the reserve.

import ./money { Amount, is_within_a_centavo }

pub fn shortfall(earned: Amount, minimum: Amount) -> Amount {
  claim earned.units + result.units == max(earned.units, minimum.units)

  if earned < minimum { minimum - earned } else { 0 }
}

// Returns what the reserve pays toward each shortfall.
pub fn top_ups(shortfalls: [Amount], available: Amount) -> List<Amount> {
  spec needed = shortfalls.sum(amount => amount.units)

  claim result.size == shortfalls.size

  // The reserve pays all that it can and no more, and nobody gets more than they lack.
  claim result.sum(amount => amount.units) == min(needed, available.units)
  claim every at, lacking in shortfalls { result[at] <= lacking }

  // Each shortfall is met in full, or else in the proportion `available / needed`.
  claim every at, lacking in shortfalls {
    if needed <= available.units {
      result[at] == lacking
    } else {
      is_within_a_centavo(result[at].units, available.units, lacking.units, needed)
    }
  }

  if shortfalls.sum(amount => i128(amount.units)) <= available.units { return copy shortfalls }

  money.split(available, shortfalls.map(amount => amount.units))
}
