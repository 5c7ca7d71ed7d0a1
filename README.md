# One Fare, Several Operators

A library, with a small command, that divides transfer fares and travel passes among bus, metro and cable car operators. It links card taps into journeys, shares each fare by boardings and distance, funds guaranteed minimums from a common reserve, and prints the net payments.

    stet build
    tmp/main example

That settles the files in example/, and prints [example/report.txt](example/report.txt). The command exits with 1 for a mistake in the files, with 2 for a wrong argument or a file that it can't read, and with 3 if it can't write the report. It settled 28 million taps in about 7 seconds and 850 MB.

To use the library, make a `Clearinghouse`, call `add_tap` and `add_pass` in any order, and then `settle`. [example/library.stet](example/library.stet) is a whole program that does so.

## The files
Amounts are in pesos, with at most two decimal places. Times carry their offset, as in `2027-01-04T07:00:00-06:00`.

| File | What it holds |
|-|-|
| taps.csv | `card,time,route,stop,direction`, in any order. The direction is `entry` or `exit`. |
| routes.json | Each route's `name` and `operator`. Where riders only tap in, `typical_km` is the length of every ride, and a tap's stop may be blank. Where they tap out too, `lines` gives each stop's kilometer mark. List lines that riders change between without tapping as one route. |
| fares.csv | `route,fare,transfer_fare`: the price of beginning a journey on that route, and of continuing one. |
| passes.csv | `id,card,seller,price,valid_from,valid_until`. The seller is an operator. If no passes were sold, give just the header. |
| agreement.json | The terms below. |

| Term | Meaning |
|-|-|
| `operators` | Each one's `name`, and the `minimum` that it's guaranteed in this settlement, if any. |
| `opening_reserve` | The reserve's balance, which is the last settlement's closing balance. |
| `boarding_percent` | How much of a fare goes by boardings. The rest goes by distance. |
| `transfer_minutes`, `max_transfers` | How long after a journey's first boarding a rider may transfer, and how often. |
| `max_ride_minutes` | How long after a boarding its exit may come. |
| `repeat_seconds` | A card that taps again within this time, on the same route and in the same direction, has tapped once. |
| `period` | Optional: `{"from": TIME, "until": TIME}`. Without it, everything in the files is settled. |

With a period, a journey is settled in the period in which it begins, and a pass in the one in which it ends. So supply every pass that's valid during the period, the taps since the earliest of those passes began, and the taps of the days on either side. Nothing that belongs to another period is counted twice.

## How the money is divided
- **A journey's fare** goes to its operators by boardings and distance. With `boarding_percent` at 40, a fare of 10.00 for 2 km by bus and 8 km by metro gives the bus 2.00 + 1.20, and the metro 2.00 + 4.80.
- **A pass** is divided in the same way, as one fare for all the rides that were taken on it.
- **The reserve** gets the fare of a journey that lacks an exit tap, and the price of a pass that's never used. From a pass that was used, it gets an equal part for each ride of an incomplete journey.
- **Guarantees** are then paid from the reserve. If it can't cover them all, it meets the same proportion of each shortfall.

[NOTES.md](NOTES.md) has the finer rules, and the questions that the planners should confirm.

## What's proved, and what's tested
These are proved for every input:
- In every statement, the operators' shares and the change in the reserve equal the fares collected, to the centavo.
- The reserve meets every shortfall if it can. Otherwise it's spent in full, and each top-up is within a centavo of the same proportion. It's never overdrawn, and lifts nobody above its minimum.
- After the net payments, each operator holds its share and the reserve its closing balance. Nobody both pays and receives.
- Given what each operator carried, its part of a fare or a pass is within a centavo of the exact figure.
- Dropping a card's repeats leaves no two taps that repeat each other, and loses nothing but repeats. Each later step keeps the count: a boarding is one ride, a ride is paid for by one pass or one fare, and it counts as one boarding when that money is divided.

The rest is only tested: that those steps are put together correctly, which rides make a journey, their distances and prices, which pass pays for a ride, crediting each part to the right operator, periods, reading the files and printing the report. The tests compare whole settlements with a separate slow model, and check that repeating or reordering taps changes nothing.

Totals that are too large for 64 bits are refused at run time.
