# Notes

## Rules that must always hold
1. The operators' shares and the change in the reserve equal the fares collected, to the centavo. Those include the city's subsidy.
2. A repeated tap never earns a second share or a second subsidy.
3. Each operator gets its due from every fare and pass, by boardings and distance, to within a centavo. A journey's discount is divided in the same way.
4. Every guarantee is met if the reserve can cover them all. If it can't, all the shortfalls are met in the same proportion.
5. The reserve is never overdrawn, and never lifts an operator above its minimum.
6. After the net payments, everyone holds exactly what they're due: each operator its share, and the reserve its closing balance. So no advance is paid twice.
7. The reserve gets only the parts of rides that lack an exit, with the subsidy for those parts, and the prices of unused passes.
8. Adding or removing exits on routes where riders needn't tap out never moves a centavo.
9. The city pays all the discounts or exactly its limit, whichever is less.
10. Every party gets the same proportion of its discounts, to within a centavo, and never more than them.
11. A repeated tap or sale never earns twice by how an accent in its id is encoded.

## Other rules
- Only its balance limits the reserve: what it opened with, plus what this settlement adds. It has no ceiling, and takes no levy on ordinary fares.
- Before the settlement, the cash is with the operator whose reader took the fare, or that sold the pass, and each operator holds its advance too. The reserve has an account of its own, with its opening balance less the advances, so it appears in the net payments. The city holds the subsidy, and is the last to pay.
- An advance is the first part of its operator's top-up. It changes the net payments, and no other figure.
- An operator gives back any advance above its top-up, even one above its minimum.
- A negative advance stops the whole settlement. So do advances that add up to more than `opening_reserve`, even if what this settlement adds to the reserve would cover them.
- A pass that runs past the end of a period is settled whole when it ends. Until then its seller keeps the price, which isn't yet among the fares collected. If it was never used, the price goes to the reserve.
- A pass counts toward no minimum until it's settled, so the reserve may top up a seller that's still holding the price.
- A period with no journeys still pays guarantees.
- The files aren't checked against totals, so one that's cut short can pass for a whole one.
- The warning that taps may be missing is given even if the passes that it's for are worth 0.00.
- A repeated tap is one by the same card, on the same route and in the same direction as another, no more than `repeat_seconds` after it, even if the rider tapped out in between. So two people can't travel on one card.
- A tap that repeats a repeat is dropped too, so a chain of repeats counts once however long it goes on. With `repeat_seconds` at 60, boardings 100 seconds apart are two fares, but one if there's another tap halfway between.
- Of a card's boardings in one instant, the one on the route that's listed first comes first, and so for its exits. If two differ only in their stop, the stop that's listed first counts.
- Times are read to the microsecond, and any finer digits are dropped, even in a period's `from` and `until`.
- Every time limit in the agreement includes its last instant. A pass, a period or a row of cards.csv includes its start, and not its end.
- An exit on a route where riders needn't tap out is needless. It interrupts no ride, and counts only among the report's taps, and among the repeated ones if it's a repeat. Like any tap, it can be the earliest, which decides the warning.
- An exit ends a ride only if it's the card's next tap, repeats and needless exits aside, and is on the same route. Of two taps in the same instant, an exit comes first.
- The exception is the exit after a false start, as README.md says. Both exits are then the ride's, and it's timed and measured from the first boarding, whether or not a second entry was recorded.
- A false start is timed from the boarding that counts, never from a repeat.
- Any other exit is neither charged nor shared. Unless it's a repeat or needless, the report counts it as an exit with no boarding.
- A ride's distance is the shortest way between its stops, changing lines where they have a stop of the same name. A route's lines must all join up.
- Boarding a route that the journey has already used begins a new journey, at the full fare.
- A ride on a pass and a ride that's paid for are never one journey. So the first boarding after a pass ends pays the full fare, even if the pass was never used and a paid journey could still have had a transfer.
- Where a card's passes overlap, a ride counts for the one that ends first, then the one that began first, then the one whose id sorts first.
- A ride lacks its exit if riders tap out on its route, and no exit ends it. The report counts its journey as incomplete, though the journey's other rides earn. No operator can claim the reserve's part back, except through a guarantee.
- If the rides that earn from a fare cover no distance, their part is divided by boardings alone.
- A boarding is priced by the card's class at the instant of the tap that counts, and not of a repeat. So one journey can have boardings in several classes.
- A class that's empty or all spaces in fares.csv is the ordinary fare. Tabs, no-break spaces and zero-width spaces or joiners count as spaces there. In cards.csv it's refused.
- A class's fare on a listed route makes cards.csv necessary even if it's no lower than the ordinary one. A cards.csv that's there is always read and checked.
- A card that's in two classes at one instant is refused even if it has no taps, or that instant is outside the period.
- Each fare, pass and discount is rounded by itself. Journeys that are alike all favor the same operator, so the odd centavos don't even out over a settlement.
- Shares are rounded down, and the centavos left go to those that lost the most. A tie goes to the operator that was boarded first among the rides that earn, with the reserve last. Among top-ups and subsidies, it goes to the operator that's listed first, with the reserve last.
- A pass sale that's listed twice counts once. Two different sales with one id are refused.
- An unknown route, stop or operator, a name that's listed twice or a route with no ordinary fare stops the whole settlement.
- A fare for a route that isn't listed is ignored, so a reduced one there needs no ordinary fare, and may be above one. But its class is checked as any other is, a class that's given twice for that route is refused, as two ordinary fares are, and the row counts for the order in which fares.csv first names the classes.
- Cards, classes, routes, stops and operators are matched exactly as they're spelled. Routes and stops aren't checked for spaces or invisible characters, as the others are.
- No stop's kilometer mark, and no typical ride, may be over 40,000 km.
- The report's counts of taps cover the whole file, even when a period is set.
