# Reviews

## 2027-01-08: after advances (a7a90eb)
**No bug was found.**

### What was tried
- **A separate model,** in exact fractions, against the built command on 20,000 random cities. They had ties, taps on the edge of each limit, false starts, overlapping passes, changing classes, periods and advances. Every count and amount agreed, and the net payments left each party with its due. In 9,319 an advance was above its top-up, and 699 were rightly refused for advancing too much.
- **Odd advances:** negative, fractional, null, misspelled, given twice, at the 64-bit limit, with no minimum and with no taps. Advances were also tried from another project, through the library.
- **Odd files:** byte order marks, other line endings and encodings, contents given twice, extra columns, years 1 and 9999, the largest time limits, each example file cut at every byte, and taps.csv replaced during a run. A file that's a link to outside the folder is refused, with exit code 2.
- **Size:** 28 million taps with classes and an advance took 15 s and 1 GB, in one run. A million taps on one card, a million in one instant, 10,000 passes or class rows on one card, 5,000 stops and 50,000 operators with advances each took 2 s or less.

### For the owner to decide
Each of these follows the written rules, and exits with 0 and no warning. Amounts are for the files in example/. What earlier tickets settled isn't raised again.

1. **An advance above its top-up is taken back at once.** This is the open question in NOTES.md. If Teleférico has an advance of 10.00, its top-up is still 8.54, so it receives 1.46 less. An advance may even be above the whole guarantee, which is likelier a slip. With an opening reserve of 1,000.00 and 600 typed for 6.00, Teleférico, whose minimum is 60.00, is told to pay the reserve 543.00. Should an advance above the operator's minimum be refused?
2. **A period with no journeys still pays guarantees.** With the period set to January 2026 for January 2027, the report counts no journeys and pays out the whole reserve of 10.00. Should that be refused?
3. **A CSV file that's cut short can pass for a whole one.** Without the last row of taps.csv, Autobuses earns 5.00 in place of 49.80. Without the pass's row, the fares collected are 42.00 in place of 143.00. If `price` is moved to the last column, a cut in that cell turns 120.00 into 12.00. Should the planners be able to give totals to check the files against?
4. **A slip in a name loses reduced fares.** In example/reduced/, the fares collected are 20.01. If cards.csv is named Cards.csv, where case matters, everyone pays the ordinary fare and they're 24.00. With a space after `student` in the Metro's fare, that row is another class and they're 21.51. Should reduced fares with no cards.csv, or a class with a space at either end, be refused?
5. **An operator can still look like the reserve.** One that's named `"(reserve) "`, with a space at the end, is accepted, and prints just as the reserve does in the net payments. Should names be checked as cards are?
6. **A double tap at the gate can cost an operator a ride's distance.** A rider takes the bus at 07:00, enters the Metro at Estadio at 07:20:00 and again at 07:20:30, steps out at 07:21:10, enters at 07:21:20, and exits at Mercado at 07:35. The first exit is too late for a false start, but the last entry repeats a repeat. So the 6 km are neither a new fare nor part of the first ride, and the Metro earns 2.40, where a plain trip gives it 6.72. Both rules are settled, but should a false start be timed from the boarding's last repeat?
