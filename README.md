# One Fare, Several Operators

A library, with a small command, that divides transfer fares and travel passes among bus, metro and cable car operators. It links card taps into journeys, shares each fare by boardings and distance, adds the city's subsidy for reduced fares, funds guaranteed minimums from a common reserve, and prints the net payments.

    stet build
    tmp/main example

That settles the files in example/, and prints [example/report.txt](example/report.txt). The command exits with 1 for a mistake in the files, with 2 for a wrong argument or a file that it can't read, and with 3 if it can't write the report. It settled 28 million taps in about 8 seconds and 850 MB, and in 9 seconds and 1 GB with a third of the cards reduced and 1.3 million rows in cards.csv.

To use the library in another Stet project, run `stet add THIS_FOLDER city/one_fare` there, and `import city/one_fare`. [one_fare.stet](one_fare.stet) lists what it offers. Make a `Clearinghouse`, call `add_tap`, `add_pass` and `add_card_class` in any order, and then `settle`. If you set a period, look at the settlement's `doubtful_passes`, which warns that taps may be missing. [example/library.stet](example/library.stet) is a whole program that does so.

## The files
Amounts are in pesos, with at most two decimal places. Times carry their offset, as in `2027-01-04T07:00:00-06:00`. Each row of a CSV file is one line, so a cell can't hold a line break.

A card, a pass's id, a class in either file or an operator's name in the agreement is refused if it has a space at either end, or an invisible character such as U+200B or the blank U+2800. It's also refused if it isn't in Unicode's composed form (NFC), so `ñ` has to be U+00F1, and not `n` and U+0303. The exception is a class in fares.csv that's empty or all spaces, which is the ordinary fare. **Beyond that, ids and names are matched exactly as they're spelled.** `00123` and `123` are still two cards, as are `Ana` and `ana`, or two with different letters that look alike.

| File | What it holds |
|-|-|
| taps.csv | `card,time,route,stop,direction`, in any order. The direction is `entry` or `exit`. |
| routes.json | Each route's `name` and `operator`. Where riders only tap in, `typical_km` is the length of every ride, and a tap's stop may be blank. Where they tap out too, `lines` gives each stop's kilometer mark. List lines that riders change between without tapping as one route. |
| fares.csv | `route,fare,transfer_fare`: the price of beginning a journey on that route, and of continuing one. An optional `class` column gives [reduced fares](#reduced-fares). |
| cards.csv | `card,class,valid_from,valid_until`, in any order. A row includes its start, and not its end. A card may have several rows, and those of one class may overlap. If a listed route has a reduced fare, the command needs this file, and exits with 2 without it. If no card has a class, give just the header. With no such fare, the file is optional. |
| passes.csv | `id,card,seller,price,valid_from,valid_until`. The seller is an operator. If no passes were sold, give just the header. |
| agreement.json | The terms below. |

| Term | Meaning |
|-|-|
| `operators` | Each one's `name`, the `minimum` that it's guaranteed in this settlement, if any, and any [`advance`](#advances) that it has had. The names `(reserve)` and `(city)` are taken, and are refused. |
| `opening_reserve` | The reserve's balance, which is the last settlement's closing balance, from before any advance. |
| `boarding_percent` | How much of a fare goes by boardings. The rest goes by distance. |
| `transfer_minutes`, `max_transfers` | How long after a journey's first boarding a rider may transfer, and how often. |
| `max_ride_minutes` | How long after a boarding its exit may come. |
| `repeat_seconds` | A card that taps again within this time, on the same route and in the same direction, has tapped once. |
| `subsidy_limit` | Optional: the most that the city pays for discounts in this settlement. Without it, the limit is 0.00. |
| `period` | Optional: `{"from": TIME, "until": TIME}`, each exactly on a quarter of an hour, in UTC. Without it, everything in the files is settled. |

**Each `from` must be the last period's `until`.** So January ends at 00:00:00 on February 1. A time that isn't on a quarter of an hour, such as 23:59:59, is refused, though taps, passes and classes may have any time. That's the only check, since a settlement knows nothing of the last one. A gap of 15 minutes or a day still loses the journeys that begin in it and the passes that end in it, and such an overlap settles them twice.

With a period, a journey is settled in the period in which it begins, and a pass in the one in which it ends. So supply:
- **The taps** of the period, of the whole life of each pass that ends in it, and of a day more on either side. A day is enough if no journey lasts longer, and each card rests at some time in it for longer than `transfer_minutes` and `repeat_seconds`.
- **Every pass that's valid on any of those days,** even one that's settled in another period. If a pass is left out, its rides are taken for paid ones, or for another pass's, and nothing can warn you.
- **Every row of cards.csv that's valid on any of those days.** If one is left out, its boardings are priced as ordinary ones.

More than that does no harm, since what belongs to another period is left to it.

With less, such as only the month's taps, a pass can go to the wrong operators. So when a period is set, and any pass that's settled in it began more than 24 hours before the earliest tap supplied, the report begins with the total price of those passes:

    Warning: taps may be missing for passes worth 120.00.

The earliest tap may be of any card or kind, and with no taps at all, every pass that's settled is counted. The warning changes no figure, and the exit code is still 0. In the library, `Settlement.doubtful_passes` has the amount, or is none if there's no warning. **It can't see other missing taps,** such as those of one card or route, of a pass's first 24 hours, or of any time after the earliest tap.

## How the money is divided
- **A journey's fare** goes to its operators by boardings and distance. With `boarding_percent` at 40, a fare of 10.00 for 2 km by bus and 8 km by metro gives the bus 2.00 + 1.20, and the metro 2.00 + 4.80.
- **A pass** is divided in the same way, as one fare for all the rides that were taken on it.
- **The reserve** gets an equal part of a fare or a pass for each ride that lacks its exit tap, and the price of a pass that's never used. The other rides divide the rest, so if the metro exit is missed in the journey above, the bus gets 5.00 and the reserve 5.00.
- **A false start** is a ride whose exit is at the stop where it was boarded, no more than `repeat_seconds` after the boarding. If the card's next tap is another exit on that route, no more than `max_ride_minutes` after the boarding, that later exit ends the ride. Repeats, and exits on routes where riders needn't tap out, don't count as the next tap. **With no such later exit, it's a ride of no distance,** even if the rider went in again and traveled: its operator earns only for the boarding, and the reserve gets nothing for it. That's also so if the later exit comes within `repeat_seconds` of the first, since it's then a repeat.
- **Guarantees** are then paid from the reserve. If it can't cover them all, it meets the same proportion of each shortfall.

[NOTES.md](NOTES.md) has the finer rules.

## Reduced fares
In fares.csv, a row with a blank `class` is the route's ordinary fare, which every route needs. Any other row gives that class's fares on that route. cards.csv says which cards are in which class, and when.
- **Each boarding is priced** by the card's class at that instant, and that's what its operator has collected. A class with no row for the route pays the ordinary fare. Classes never change how journeys are linked, and rides on a pass have no discount.
- **A journey's discount** is its ordinary price less what was paid. It's divided among the operators and the reserve just as a fare is, and rounded by itself.
- **The city's subsidy** makes up every party's discounts, if `subsidy_limit` covers them all. Otherwise the whole limit is paid, in the same proportion of each party's discounts. Nothing unpaid carries over.
- **An operator's subsidy** is part of its "Earned", so it counts toward its minimum. The reserve's is part of what it gets from incomplete journeys, and can fund this settlement's guarantees. The whole subsidy counts in "Fares collected", but in no operator's "Collected". The city pays it in the net payments, as `(city)`.

`tmp/main example/reduced` settles two riders who make the same trip by bus and metro. Its ordinary price is 12.00, of which 44% goes to Autobuses. With [these fares](example/reduced/fares.csv) and [cards](example/reduced/cards.csv), the student pays 4.50 + 1.50. The senior pays 9.00 + 0.00, since seniors have no bus fare of their own. That's 9.00 of discounts, and the limit is 5.01, so [the report](example/reduced/report.txt) has:

    Class    Boardings  Discounts
    student          2       6.00
    senior           1       3.00

    Party       Discounts  Subsidy
    Autobuses        3.96     2.20
    Metro            5.04     2.81
    Teleférico       0.00     0.00
    (reserve)        0.00     0.00

    Fares collected        20.01
      from the city         5.01

The first table counts only the boardings that paid less than the ordinary price. It has the classes that had any, in the order in which fares.csv first names them. If none of the period's journeys has a discount, both tables and the line "from the city" are left out.

These stop the settlement, with exit code 1:
- A reduced fare or transfer fare that's above the route's ordinary one.
- A route that has the same class twice.
- A class in cards.csv that has no fare on any listed route.
- A card that's in two different classes at one instant.

**A fare for a route that isn't listed is ignored,** with no warning, even if the name differs from a listed one only by a space. With a space after `Metro` in the student's fare, the student pays the Metro's ordinary fare, and the fares collected are 21.51 in place of 20.01.

## Advances
The reserve may pay an operator part of its guarantee early. Give what it has paid since the last settlement as that operator's `advance`, which is otherwise 0.00. Don't take it off `opening_reserve`.
- **An advance is the first part of the top-up.** So "Top-up", "Share" and "to guarantees" include it, and the reserve owes only the rest. It's no part of "Collected", "Earned" or "Fares collected", and doesn't lessen "Shortfall".
- **The net payments start from where the cash is.** Each operator holds what it collected and its advance, and the reserve holds its opening balance less the advances.
- **If an advance is larger than the top-up, the operator gives back the excess** in the net payments, by paying more or receiving less. The top-up doesn't grow to match it, so an advance never lifts an operator above its minimum, or takes from another's guarantee.

If any advance is above 0.00, the operators' table has a last column for them. Add `"advance": 6.00` to Teleférico in [example/agreement.json](example/agreement.json), and the reserve pays it 4.00 in place of 10.00:

    Operator    Collected  Earned  Minimum  Shortfall  Top-up  Share  Advance
    Autobuses        9.00   49.80    50.00       0.20    0.07  49.87     0.00
    Metro          131.00   51.30    80.00      28.70    9.39  60.69     0.00
    Teleférico       3.00   33.90    60.00      26.10    8.54  42.44     6.00

    From       To          Net payment
    Metro      Autobuses         40.87
    Metro      Teleférico        29.44
    (reserve)  Teleférico         4.00

A negative advance, or advances that add up to more than `opening_reserve`, stop the settlement with exit code 1. In the library, an advance is an `Amount`, which can't be negative, and `Clearinghouse.new` refuses too large a total with `Problem.advances_above_reserve`.

## What's proved, and what's tested
These are proved of every settlement that the library returns, whatever the agreement's limits and period:
- **It balances.** The operators' shares and the change in the reserve equal the fares collected, to the centavo.
- **Nothing is left out, or counted twice.** Every tap, pass and row of cards.csv that's accepted is kept on its own card, and a sale that's reported twice is kept once. The fares collected are exactly the prices of the period's passes, the fares of the period's journeys that no pass paid for, and the subsidy.
- **Each boarding is priced by the card's class at that instant,** and never above the ordinary price. What a journey paid and its discount add up to its ordinary price. Only the period's journeys that no pass paid for have discounts.
- **Money is booked to the operator that took it:** a fare to the operator of the route that was boarded, and a pass to its seller.
- **Each operator earns its due.** Each fare, pass and discount is divided by boardings and distance, as [above](#how-the-money-is-divided). An operator's part is for the rides on its own routes that don't lack an exit, and is nothing if there were none. Each part is within a centavo of the exact figure, but those differences can add up over a settlement. An operator's "Earned" is just its parts of the fares and passes, and its subsidy.
- **The reserve gets only its own parts.** Those are the parts for rides that lack an exit, each within a centavo, the subsidy for those rides, and the prices of unused passes.
- **The city pays all the discounts or exactly its limit,** whichever is less. Every party gets the same proportion of its discounts, to within a centavo, and never more than them.
- **A repeated tap never earns a second share or a second subsidy.** It never counts, and never makes another tap count. Every party's amounts are the same with repeats as without them, in whatever order the taps come, with one exception. A repeat can come so soon before a later tap that it makes a repeat of that one too. Then the journeys change, and an operator's share may rise or fall.
- **A card or a sale can't pass for a second by how its accents are encoded.** Two ids that Unicode defines as the same text (canonically equivalent) are one id, byte for byte. That the composed form is accepted is only tested.
- **A needless exit never moves a centavo.** Every party's amounts are the same with any exits added or removed on routes where riders needn't tap out.
- **Guarantees are met in full, or in one proportion.** If the reserve can't meet every shortfall, it's spent in full, and each top-up is within a centavo of the same proportion. It's never overdrawn, and lifts nobody above its minimum.
- **The net payments settle everything.** After the advances and the payments, each operator holds its share and the reserve its closing balance, so no advance that's listed in the agreement is paid twice. The city has paid just the subsidy. Nobody both pays and receives in the net payments.
- **Nobody gains or loses by an advance.** The same earnings and discounts give the same top-ups, shares and closing reserve, whatever the advances.
- **The warning is for just the right passes.** A settlement has one exactly when a period is set, and a pass that's settled in it began more than 24 hours before every tap. Its amount is the price of those passes, with each sale counted once.

Of two periods, it's proved that if one begins less than 15 minutes from where the other ends, each journey and pass from the first's start to the second's end belongs to exactly one of them.

The library's types rule out values that are wrong in themselves, such as a negative amount, or a period's end that isn't a `QuarterHour`. Check those with `of`, as in `QuarterHour.of(time)`, since using a wrong one panics. Beyond that, it's proved to refuse exactly these when they're supplied:
- **A tap** on an unknown route, or at an unknown stop where riders tap out.
- **A pass** with an unknown seller, or with the id of a different sale.
- **A card's class** that has no fare on a listed route, or that puts the card in two classes at once.
- **An operator, route or fare** that's listed twice.
- **An operator** named `(reserve)` or `(city)`. So no two parties to the payments have exactly the same name.
- **A route** with an unknown operator, no ordinary fare, a reduced fare above the ordinary one, or lines that were found not to join up.
- **Advances** that add up to more than the opening reserve.

The proofs take what's supplied as true and complete. Apart from that warning, nothing can tell you of a missing tap, pass or class, or of an advance that's left out, or left in from the last settlement. What a reader collected is worked out from the fares, since a tap carries no amount.

The claims take their meaning from definitions that the code doesn't use: `originals` in [repeats.stet](src/repeats.stet) for the taps that count, [travel.stet](src/travel.stet) for rides and journeys, [transactions.stet](src/transactions.stet) for a period's fares, passes and discounts, and [dues.stet](src/dues.stet) for prices and what each party is due. The claims themselves are in [agreement.stet](src/agreement.stet), [ids.stet](src/ids.stet), [clearinghouse.stet](src/clearinghouse.stet), [statement.stet](src/statement.stet), [dues.stet](src/dues.stet), [repeat_laws.stet](src/repeat_laws.stet), [exit_laws.stet](src/exit_laws.stet) and [report.stet](src/report.stet).

The proofs stop at these, which are only tested:
- Finding a stop by its name, seeing whether a route's lines join up, and working out the shortest ways along them. The proofs take each route's table of distances as given.
- Which party gets an odd centavo, and which pays which in the net payments.
- That `settle` returns an answer. Totals that are too large for 64 bits are refused at run time.
- That the order of the passes, or of the rows of cards.csv, doesn't matter.
- That one period after another adds up to the whole, apart from each one's subsidy limit, and that the taps, passes and classes asked for above are enough for a period.
- The counts of taps, journeys and passes, and the table of classes.
- Reading the files, refusing ids and names with characters that can't be seen, and printing the report.

The tests compare whole settlements, and the warning and counts that the report prints, with a separate slow model. It varies every limit and the period, and has chains of repeats, repeats with other taps between them, false starts, needless exits, overlapping passes, classes that change during a journey, advances on both sides of their top-ups and a route with several lines.
