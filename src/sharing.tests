import ./city { largest_amount }

fn carried(boardings: Size, meters: Size) -> Usage { Usage { operator: 0, boardings, meters } }

test "a fare goes partly by boardings and partly by distance" {
  usages = [carried(1, 2000), carried(1, 8000)]
  expect divide(10.00, usages, 0, 40) == Division { shares: [3.20, 6.80], to_reserve: 0 }
  expect divide(10.00, usages, 0, 100).shares == [5.00, 5.00]
  expect divide(10.00, usages, 0, 0).shares == [2.00, 8.00]
}

test "the odd centavo of a tie goes to the operator that was boarded first" {
  expect divide(10.00, [carried(1, 5); 3], 0, 40).shares == [3.34, 3.33, 3.33]
}

test "with no distance, a fare goes by boardings alone" {
  expect divide(9.00, [carried(2, 0), carried(1, 0)], 0, 0).shares == [6.00, 3.00]
}

test "the reserve takes the part of the rides that lack an exit" {
  expect divide(100.00, [carried(2, 1000), carried(1, 3000)], 1, 60)
    == Division { shares: [37.50, 37.50], to_reserve: 25.00 }
  expect divide(7.50, [], 2, 40) == Division { shares: [], to_reserve: 7.50 }
  expect divide(7.50, [], 0, 40) == Division { shares: [], to_reserve: 7.50 }
}

test "the largest fare is divided exactly, and weights that can't be held are refused" {
  expect divide(largest_amount, [carried(3, 40_000_000)], 0, 40).shares == [largest_amount]
  expect divide(1.00, [carried(1 << 30, 1 << 40)], 0, 40) fails TooLarge {}
}
