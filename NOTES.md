# Notes

## Open questions about the spec
- **What is an incomplete journey, and how much of its fare goes to the reserve?** Here it's a journey with a ride that has no exit tap, on a route where riders tap out. All of its fare goes to the reserve, even if its other rides are complete, and no operator can claim it back except through a guarantee.
- **What limits the reserve?** Here, only its balance: what it opened with, plus what this settlement adds. It has no ceiling, and takes no levy on ordinary fares.
- **Who gets the price of a pass that's never used?** Here, the reserve.
- **Who holds the cash before the settlement?** Here, the operator whose reader took the fare, or that sold the pass. The reserve has an account of its own, so it appears in the net payments.
- **When is a pass settled, if it runs past the end of a period?** Here, whole, in the period in which it ends. Until then its seller keeps the price, which isn't yet among the fares collected.
- **What is a repeated tap?** Here, one by the same card, on the same route and in the same direction as another, no more than the agreement's `repeat_seconds` after it. So two people can't travel on one card.

## Rules that must always hold
1. The operators' shares and the change in the reserve equal the fares collected, to the centavo.
2. A repeated tap never earns a second share.
3. Each operator gets its due from every fare and pass, by boardings and distance, to within a centavo.
4. Every guarantee is met if the reserve can cover them all. If it can't, all the shortfalls are met in the same proportion.
5. The reserve is never overdrawn, and never lifts an operator above its minimum.
6. After the net payments, everyone holds exactly what they're due.
