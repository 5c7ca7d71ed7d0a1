# Notes

## Rules that must always hold
1. The operators' shares and the change in the reserve equal the fares collected, to the centavo. Those include the city's subsidy.
2. A repeated tap never earns a second share or a second subsidy.
3. Each operator gets its due from every fare and pass, by boardings and distance, to within a centavo. A journey's discount is divided in the same way.
4. Every guarantee is met if the reserve can cover them all. If it can't, all the shortfalls are met in the same proportion.
5. The reserve is never overdrawn, and never lifts an operator above its minimum.
6. After the net payments, everyone holds exactly what they're due: each operator its share, and the reserve its closing balance. So no advance is paid twice.
7. The reserve gets only the parts of rides that lack an exit, with the subsidy for those parts, and the prices of unused passes.
8. Adding or removing exits on routes where riders needn't tap out never moves a centavo.
9. The city pays all the discounts or exactly its limit, whichever is less.
10. Every party gets the same proportion of its discounts, to within a centavo, and never more than them.
11. A repeated tap or sale never earns twice by how an accent in its id is encoded.

## Other rules

### Taps and rides
- A tap is a repeat even if the rider tapped out in between, so two people can't travel on one card. One that repeats a repeat is dropped too. With `repeat_seconds` at 60, boardings 100 seconds apart are two fares, but one if there's another tap halfway between.
- Of a card's taps in one instant, exits come first, and then the route that's listed first. If two differ only in their stop, the stop that's listed first counts.
- An exit ends a ride only if it's the card's next tap, and is on the same route. Repeats, and exits on routes where riders needn't tap out, are passed over, and count only among the report's taps and repeats. Any other exit is neither charged nor shared, and counts as an exit with no boarding.
- A false start is an exit at the stop of boarding, no more than `repeat_seconds` after the boarding that counts. If the card's next tap is another exit that could end the ride, both exits are the ride's, and it's timed and measured from the first boarding.
- A journey is incomplete if one of its rides is on a route where riders tap out, and no exit ends it. No operator can claim the reserve's part back, except through a guarantee.
- A ride's distance is the shortest way between its stops, changing lines where they have a stop of the same name. No stop's kilometer mark, and no typical ride, may be over 40,000 km.
- Boarding a route that the journey has already used begins a new journey, at the full fare.

### Passes and periods
- A ride on a pass and a ride that's paid for are never one journey. So the first boarding after a pass ends pays the full fare, even if the pass was never used and a paid journey could still have had a transfer.
- Where a card's passes overlap, a ride counts for the one that ends first, then the one that began first, then the one whose id sorts first as text.
- Until a pass is settled, its seller keeps the price, which isn't yet among the fares collected and counts toward no minimum. So the reserve may top up a seller that's still holding it.
- A period with no journeys still pays guarantees.
- The report's counts of taps cover the whole file, even when a period is set.
- The earliest tap, which decides the warning, may be of any card or kind. The warning is given even if its passes are worth 0.00.

### Classes and the subsidy
- A boarding is priced at the instant of the tap that counts, and not of a repeat. Classes never change how journeys are linked, so one journey can have boardings in several.
- A class that's all spaces is blank, which is refused in cards.csv. Tabs, no-break spaces and zero-width spaces or joiners count as spaces there and in fares.csv.
- A class's fare on a listed route makes cards.csv necessary even if it's no lower than the ordinary one. A cards.csv that's there is always read and checked.
- A card's rows of one class may overlap. Those of two classes are refused even if the card has no taps, or they overlap only outside the period.
- A reduced fare for a route that isn't listed needs no ordinary fare, and may be above one. But its class is checked as any other is, two rows for that route and one class are refused, and the row counts for the order of the classes.
- The reserve's subsidy is part of what it gets from incomplete journeys, and can fund this settlement's guarantees. No subsidy is in any operator's "Collected".
- The table of classes counts only the boardings that paid less than the ordinary price. It has the classes that had any, in the order in which fares.csv first names them. With no discount in the period, both tables of discounts and the line "from the city" are left out.

### Money
- If the rides that earn from a fare cover no distance, their part is divided by boardings alone.
- Each fare, pass and discount is rounded by itself. Shares are rounded down, and the centavos left go to those that lost the most. A tie goes to the operator that was boarded first among the rides that earn, so journeys that are alike all favor the same one. Among top-ups and subsidies, it goes to the operator that's listed first. The reserve is last in any tie.
- Only its balance limits the reserve: what it opened with, plus what this settlement adds. It has no ceiling, and takes no levy on ordinary fares.
- In the net payments, the reserve has an account of its own, with its opening balance less the advances. The city is the last to pay.
- The "Advance" column is left out if every advance is 0.00.

### Files and times
- Routes and stops aren't checked for spaces or invisible characters, as ids are.
- The files aren't checked against totals, so one that's cut short can pass for a whole one.
- Times are read to the microsecond, and any finer digits are dropped, even in a period's `from` and `until`.
- Every time limit in the agreement includes its last instant.
