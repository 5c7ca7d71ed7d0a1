// Divides one fare by boardings and distance. A pass or a discount is divided as a fare is.

import ./money { Amount, TooLarge, is_within_a_centavo }

pub type Percent = Int where 0 <= it <= 100

// What one operator carried, in the complete rides that a fare paid for.
pub data Usage { operator: Size, boardings: Size, meters: Size } where boardings > 0

// There's a share for each Usage, in the same order.
pub data Division { shares: List<Amount>, to_reserve: Amount }

// The reserve takes an equal part of the fare for each ride that lacks its exit, or all of it if
// no ride was complete. Of the rest, `boarding_percent` goes by boardings and the remainder by
// distance. If nobody was carried any distance, it all goes by boardings.
pub fn divide(
  fare: Amount,
  usages: [Usage],
  incomplete_rides: Size,
  boarding_percent: Percent,
) -> Division {
  spec all_boardings = usages.sum(usage => usage.boardings)
  spec all_meters = usages.sum(usage => usage.meters)
  spec all_rides = all_boardings + incomplete_rides

  claim fails == (usages.size > 0 and 100 * all_rides * max(all_meters, 1) > Int.max_value())
  claim if succeeds {
    result.shares.size == usages.size
      and result.shares.sum(share => share.units) + result.to_reserve.units == fare.units
  }

  claim if succeeds and all_rides > 0 {
    is_within_a_centavo(result.to_reserve.units, fare.units, incomplete_rides, all_rides)
  }

  claim if succeeds {
    every at, usage in usages {
      if all_meters == 0 {
        is_within_a_centavo(result.shares[at].units, fare.units, usage.boardings, all_rides)
      } else {
        is_within_a_centavo(
          result.shares[at].units,
          fare.units,
          boarding_percent * usage.boardings * all_meters
            + (100 - boarding_percent) * usage.meters * all_boardings,
          100 * all_rides * all_meters,
        )
      }
    }
  }

  if usages.is_empty() { return Division { shares: [], to_reserve: fare } }

  boardings = usages.sum(usage => usage.boardings)
  meters = usages.sum(usage => usage.meters)
  if i128(boardings + incomplete_rides) * max(meters, 1) > Int.max_value() / 100 {
    fail TooLarge {}
  }

  // Both parts are put over one denominator, so that each share is rounded only once.
  per_boarding = if meters == 0 { 1 } else { boarding_percent * meters }
  per_meter = (100 - boarding_percent) * boardings
  per_incomplete_ride = if meters == 0 { 1 } else { 100 * meters }

  var weights = List<Int>()
  for at, usage in usages {
    invariant weights.sum()
      == per_boarding * usages[..at].sum(done => done.boardings)
        + per_meter * usages[..at].sum(done => done.meters)
    invariant weights.size == at and every i in 0..at {
      weights[i] == per_boarding * usages[i].boardings + per_meter * usages[i].meters
    }

    weights.push(per_boarding * usage.boardings + per_meter * usage.meters)
  }

  weights.push(per_incomplete_ride * incomplete_rides)
  prove weights.sum() == per_incomplete_ride * all_rides

  var shares = money.split(fare, weights)
  to_reserve = shares.pop() else panic("the reserve has the last weight")
  Division { shares, to_reserve }
}
