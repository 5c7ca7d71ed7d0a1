// What each party is due from one fare or pass, in exact centavos. Only claims use this module, so
// keep it apart from the code that it judges.

import ./ledger { Receipt }
import ./money { is_within_a_centavo }

pub spec fn price(receipts: [Receipt]) -> Int { receipts.sum(receipt => receipt.amount.units) }

pub spec fn taken_by(receipts: [Receipt], operator: Int) -> Int {
  receipts.sum(receipt => if receipt.operator == operator { receipt.amount.units } else { 0 })
}

// What one operator carried in complete journeys, or what they all did.
pub spec data Load { boardings: Int, meters: Int }

// Whether `share` is within a centavo of what's due for carrying `own` out of `all`.
pub spec fn is_due(
  share: Int,
  paid: Int,
  own: Load,
  all: Load,
  incomplete_rides: Int,
  percent: Int,
) -> Bool {
  rides = all.boardings + incomplete_rides
  if own.boardings == 0 { return share == 0 }
  if all.meters == 0 {
    return is_within_a_centavo(share, paid, own.boardings, rides)
  }

  weight = percent * own.boardings * all.meters + (100 - percent) * own.meters * all.boardings
  is_within_a_centavo(share, paid, weight, 100 * rides * all.meters)
}

// The reserve is due an equal part for each ride of an incomplete journey, or everything if no
// journey was complete.
pub spec fn is_due_to_reserve(share: Int, paid: Int, all: Load, incomplete_rides: Int) -> Bool {
  if all.boardings == 0 { return share == paid }
  is_within_a_centavo(share, paid, incomplete_rides, all.boardings + incomplete_rides)
}
