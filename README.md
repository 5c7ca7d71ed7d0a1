# One Fare, Several Operators

This is a library, with a small command, for a city whose bus, metro and cable car operators share one fare. The planners supply the card taps, routes, fares, pass sales and sharing agreement. The program works out what each operator has earned, funds guaranteed minimums from a common reserve, and prints who has to pay whom.

## Running a settlement
Build the command, and give it a folder that holds [the files](#the-files):

    stet build
    tmp/main example

That prints this report:

    Taps                      12
      repeated                 1
      exits with no boarding   0
    Journeys                   4
      incomplete               1
    Passes                     1
      never used               0

    Operator    Collected  Earned  Minimum  Shortfall  Top-up  Share
    Autobuses        9.00   49.80    50.00       0.20    0.07  49.87
    Metro          131.00   51.30    80.00      28.70    9.39  60.69
    Teleférico       3.00   33.90    60.00      26.10    8.54  42.44

    Opening reserve                                10.00
      from incomplete journeys and unused passes    8.00
      to guarantees                               -18.00
    Closing reserve                                 0.00

    Operator shares        153.00
    Change in the reserve  -10.00
    Fares collected        143.00

    From       To          Net payment
    Metro      Autobuses         40.87
    Metro      Teleférico        29.44
    (reserve)  Teleférico        10.00

The example has three riders. Ana paid 15.00 for a journey by bus, metro and cable car, and her second tap on the bus was dropped as a repeat. Beto paid 8.00 on the metro and never tapped out, so his fare went to the reserve. Carla made two journeys on a pass that the Metro sold her for 120.00.

- **Collected** is what an operator took at its readers or for passes, and **Earned** is its part of all the fares and passes.
- **Shortfall** is how far its earnings are below its guaranteed **Minimum**, and **Top-up** is what the reserve pays toward that. Here the reserve has 18.00 for shortfalls of 55.00, so it meets about a third of each.
- **Share** is what the operator ends up with, which is its earnings and its top-up. The shares and the change in the reserve add up to the fares collected.
- **The net payments** leave each operator holding its share. The Metro collected 131.00 and its share is 60.69, so it pays the others 70.31.

Any mistake in the files stops the whole settlement, and the command exits with 1. It exits with 2 for a wrong argument or a file that it can't read, and with 3 if it can't write the report. It has settled 28 million taps, with a third of the cards on reduced fares, in about 9 seconds and 1 GB.

### The files
| File | What it holds |
|-|-|
| taps.csv | Each row is `card,time,route,stop,direction`, and the rows may be in any order. The direction is `entry` or `exit`. |
| routes.json | Each route has a `name` and an `operator`. Where riders only tap in, `typical_km` is the length of every ride, and a tap's stop may be blank. Where they tap out too, `lines` gives each stop's kilometer mark. List lines that riders change between without tapping as one route. |
| fares.csv | Each row is `route,fare,transfer_fare`, with the prices of beginning a journey on that route and of continuing one. |
| passes.csv | Each row is `id,card,seller,price,valid_from,valid_until`, and the seller is an operator. If no passes were sold, give just the header. |
| cards.csv | Each row is `card,class,valid_from,valid_until`. The file is only needed for [reduced fares](#reduced-fares). |
| agreement.json | It has the terms below, of which the last two are optional. |

| Term | What it gives |
|-|-|
| `operators` | Each operator has a `name`, and may have a guaranteed `minimum` and an [`advance`](#advances). |
| `opening_reserve` | This is the last settlement's closing balance. |
| `boarding_percent` | This much of a fare goes by boardings, and the rest by distance. |
| `transfer_minutes`, `max_transfers` | A rider may transfer for this long after a journey's first boarding, and this often. |
| `max_ride_minutes` | An exit may come this long after its boarding. |
| `repeat_seconds` | A card that taps again within this time, on the same route and in the same direction, has tapped once. |
| `subsidy_limit` | The city pays at most this much for discounts. It's 0.00 if it's left out. |
| `period` | Only this [period](#periods) is settled. Without it, everything in the files is. |

Amounts are in pesos, with at most two decimal places, and can't be negative. Times carry their offset, as in `2027-01-04T07:00:00-06:00`. A pass, a card's class or a period includes its start, and not its end. A CSV cell can't hold a line break.

A card, a pass's id, a class or an operator's name is refused if it has a space at either end, has an invisible character such as U+200B or U+2800, or isn't in Unicode's composed form (NFC). **Beyond that, ids and names are matched exactly as they're spelled.** So `00123` and `123` are two cards, as are `Ana` and `ana`, or two with different letters that look alike.

### How the money is divided
- **A journey's fare** goes to its operators by boardings and distance. With `boarding_percent` at 40, a fare of 10.00 for 2 km by bus and 8 km by metro gives the bus 2.00 + 1.20, and the metro 2.00 + 4.80.
- **A pass** is divided in the same way, as one fare for all the rides that were taken on it.
- **The reserve** gets an equal part of a fare or a pass for each ride that lacks its exit tap, and the price of a pass that's never used. If the metro exit is missed in the journey above, the bus gets 5.00 and the reserve 5.00.
- **Guarantees** are then paid from the reserve. If it can't cover them all, it meets the same proportion of each shortfall.

A rider who taps in and straight out at one stop has made a false start, and a later exit can still end that ride. **With no such exit, it's a ride of no distance,** even if the rider went in again and traveled. Its operator earns only for the boarding, and the reserve gets nothing. That's also so if the later exit comes within `repeat_seconds` of the first, since it's then a repeat. [NOTES.md](NOTES.md) has the finer rules.

### Periods
To settle only January, add this to the agreement:

    "period": {"from": "2027-01-01T00:00:00-06:00", "until": "2027-02-01T00:00:00-06:00"},

**Each `from` must be the last period's `until`.** A time that isn't on a quarter of an hour in UTC, such as 23:59:59, is refused. That's the only check, since a settlement knows nothing of the last one. A gap of 15 minutes or more still loses the journeys and passes that fall in it, and such an overlap settles them twice.

A journey is settled in the period in which it begins, and a pass in the one in which it ends. So supply at least these records. More do no harm, since what belongs to another period is left to it.
- **Give the taps** of the period, of the whole life of each pass that ends in it, and of a day more on either side. A day is enough if no journey lasts longer, and each card rests at some time in it for longer than `transfer_minutes` and `repeat_seconds`.
- **Give every pass that's valid on any of those days,** even one that's settled in another period. Otherwise its rides are taken for paid ones, or for another pass's, with no warning.
- **Give every row of cards.csv that's valid on any of those days,** or its boardings are priced as ordinary ones.

With only the month's taps, a pass can go to the wrong operators. So if any of the period's passes began more than 24 hours before the earliest tap, the report begins with the total price of those passes:

    Warning: taps may be missing for passes worth 120.00.

With no taps at all, each of the period's passes is counted. The warning changes no figure, and the exit code is still 0. **It can't see other missing taps,** such as those of one card or route, of a pass's first 24 hours, or of any time after the earliest tap.

### Reduced fares
fares.csv may have a `class` column. A row with a blank class is the route's ordinary fare, which every route needs, and any other row gives that class's fares. cards.csv says which cards are in which class, and when. If a listed route has a reduced fare, the command exits with 2 without that file, though it may have just the header.

Each boarding is priced by the card's class at that instant, or at the ordinary fare if the class has no row for the route. A journey's discount is its ordinary price less what was paid, and is divided just as a fare is. Rides on a pass have none.

The city's subsidy makes up all the discounts if `subsidy_limit` covers them, and otherwise the same proportion of each party's. Nothing unpaid carries over. An operator's subsidy is part of its "Earned", so it counts toward its minimum, and the city pays it in the net payments as `(city)`.

`tmp/main example/reduced` settles a student and a senior who make the same journey, whose ordinary price is 12.00. They pay 6.00 and 9.00, so [the report](example/reduced/report.txt) shows 9.00 of discounts, by class and by party, of which the city pays its limit of 5.01.

**A fare for a route that isn't listed is ignored,** with no warning, even if the name differs from a listed one only by a space. With a space after `Metro` in the student's fare, the student pays the Metro's ordinary fare, and the fares collected are 21.51 in place of 20.01.

### Advances
The reserve may pay an operator part of its guarantee early. Give what it has paid since the last settlement as that operator's `advance`, and don't take it off `opening_reserve`.

An advance is the first part of the top-up, so it changes the net payments and no other figure. If you add `"advance": 6.00` to Teleférico in [example/agreement.json](example/agreement.json), the report gains an "Advance" column, and the reserve pays it 4.00 in place of 10.00. An operator gives back any advance above its top-up, even one above its whole minimum.

## Using the library
In another Stet project, run `stet add THIS_FOLDER city/one_fare`, and `import city/one_fare`. Make a `Clearinghouse`, call `add_tap`, `add_pass` and `add_card_class` in any order, and then call `settle`. [one_fare.stet](one_fare.stet) lists what the library offers, and [example/library.stet](example/library.stet) is a whole program that uses it.

Records that contradict each other are refused with a `Problem`. A value that's wrong in itself, such as a negative `Amount`, panics when it's used, so check it first with `of`, as in `QuarterHour.of(time)`. If you set a period, look at `Settlement.doubtful_passes`, which has the warning's amount, or is none if there's no warning.

## What's proved
These hold for every settlement that the library returns, whatever the agreement's limits and period:
- **It balances.** The operators' shares and the change in the reserve equal the fares collected, to the centavo.
- **Nothing is left out, or counted twice.** Every record that's accepted is kept on its own card, and a sale that's reported twice is kept once. The fares collected are exactly the prices of the period's passes, the fares of the period's journeys that no pass paid for, and the subsidy.
- **Each boarding is priced by the card's class at that instant,** and never above the ordinary price. What a journey paid and its discount add up to its ordinary price.
- **Money is booked to the operator that took it,** which is the route's operator or the pass's seller.
- **Each operator earns its due,** which is its subsidy and its part of each fare and pass, by boardings and distance. Discounts are divided alike. Each part is within a centavo of the exact figure, but those differences can add up over a settlement.
- **The reserve gets only its own parts.** Those are the parts for rides that lack an exit, each within a centavo, the subsidy for those rides, and the prices of unused passes.
- **The city pays all the discounts or exactly its limit,** whichever is less. Every party gets the same proportion of its discounts, to within a centavo, and never more than them.
- **A repeated tap never earns a second share or a second subsidy.** Every party's amounts are the same with repeats as without them, in whatever order the taps come, with one exception. A repeat can come so soon before a later tap that it makes a repeat of that one too, and then a share may rise or fall.
- **A card or a sale can't pass for a second by how its accents are encoded.**
- **An exit on a route where riders needn't tap out never moves a centavo.**
- **Guarantees are met in full, or in one proportion.** If the reserve can't meet every shortfall, it's spent in full, and each top-up is within a centavo of the same proportion. It's never overdrawn, and lifts nobody above its minimum.
- **The net payments settle everything.** After the advances and the payments, each operator holds its share, the reserve holds its closing balance, and the city has paid just the subsidy. Nobody both pays and receives, and no two parties have exactly the same name.
- **Nobody gains or loses by an advance.** The same earnings and discounts give the same top-ups, shares and closing reserve, whatever the advances.
- **The warning is given for just the passes that are [described above](#periods),** with each sale counted once.

If one period begins less than 15 minutes from where another ends, it's proved that each journey and pass from the first's start to the second's end belongs to exactly one of them.

The library is also proved to refuse these records, and no others:
- It refuses a tap on an unknown route, or at an unknown stop where riders tap out.
- It refuses a pass with an unknown seller, or with the id of a different sale.
- It refuses a card's class that has no fare on a listed route, or that puts the card in two classes at once.
- It refuses an operator, route or fare that's listed twice, and an operator named `(reserve)` or `(city)`.
- It refuses a route with an unknown operator, no ordinary fare, a reduced fare or transfer fare above the ordinary one, or lines that were found not to join up.
- It refuses advances that add up to more than the opening reserve, whatever this settlement adds to it.

**The proofs take what's supplied as true and complete.** Apart from that warning, nothing can tell you of a missing tap, pass or class, or of an advance that's left out, or left in from the last settlement. What a reader collected is worked out from the fares, since a tap carries no amount.

The main claims are in [settlement.stet](src/settlement.stet), [statement.stet](src/statement.stet), [clearinghouse.stet](src/clearinghouse.stet), [repeat_laws.stet](src/repeat_laws.stet) and [exit_laws.stet](src/exit_laws.stet). They take their meaning from definitions that the code doesn't use, which are `originals` in [repeats.stet](src/repeats.stet), and [travel.stet](src/travel.stet), [transactions.stet](src/transactions.stet), [totals.stet](src/totals.stet) and [dues.stet](src/dues.stet).

## What's only tested
The proofs stop short of these, which the tests check:
- Stops are found by name, a route's lines join up, and its distances are the shortest ways along them. The proofs take each route's table of distances as given.
- The right party gets an odd centavo, and the net payments pair the parties in the right order.
- `settle` returns an answer, unless the totals are too large for 64 bits.
- The order of the passes, or of the rows of cards.csv, doesn't matter.
- One period after another adds up to the whole, apart from each one's subsidy limit, and the records asked for above are enough for a period.
- The counts of taps, journeys and passes are right, and so is the table of classes.
- Ids in the composed form are accepted, and those with characters that can't be seen are refused.
- The command reads the files, asks for cards.csv when it's needed, and prints the report correctly.

The tests also compare whole settlements with [a separate slow model](src/model.tests), which varies every limit and the period. The command's own tests are grouped by rule in [src/command/](src/command/).
