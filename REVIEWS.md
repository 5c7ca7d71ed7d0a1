# Reviews

The owner has since answered questions 1 to 10. README.md and NOTES.md give today's rules.

## 2027-01-08: after advances (a7a90eb)
**No bug was found.**

### What was tried
- **A separate model,** in exact fractions, against the built command on 20,000 random cities. They had ties, taps on the edge of each limit, false starts, overlapping passes, changing classes, periods and advances. Every count and amount agreed, and the net payments left each party with its due. In 9,319 an advance was above its top-up, and 699 were rightly refused for advancing too much.
- **Odd advances:** negative, fractional, null, misspelled, given twice, at the 64-bit limit, with no minimum and with no taps. Advances were also tried from another project, through the library.
- **Odd files:** byte order marks, other line endings and encodings, contents given twice, extra columns, years 1 and 9999, the largest time limits, each example file cut at every byte, and taps.csv replaced during a run. A file that's a link to outside the folder is refused, with exit code 2.
- **Size:** 28 million taps with classes and an advance took 15 s and 1 GB, in one run. A million taps on one card, a million in one instant, 10,000 passes or class rows on one card, 5,000 stops and 50,000 operators with advances each took 2 s or less.

### For the owner to decide
Each of these follows the written rules, and exits with 0 and no warning. Amounts are for the files in example/. What earlier tickets settled isn't raised again.

1. **An advance above its top-up is taken back at once.** This is the open question in NOTES.md. If Teleférico has an advance of 10.00, its top-up is still 8.54, so it receives 1.46 less. An advance may even be above the whole guarantee, which is likelier a slip. With an opening reserve of 1,000.00 and 600 typed for 6.00, Teleférico, whose minimum is 60.00, is told to pay the reserve 543.00. Should an advance above the operator's minimum be refused?
2. **A period with no journeys still pays guarantees.** With the period set to January 2026 for January 2027, the report counts no journeys and pays out the whole reserve of 10.00. Should that be refused?
3. **A CSV file that's cut short can pass for a whole one.** Without the last row of taps.csv, Autobuses earns 5.00 in place of 49.80. Without the pass's row, the fares collected are 42.00 in place of 143.00. If `price` is moved to the last column, a cut in that cell turns 120.00 into 12.00. Should the planners be able to give totals to check the files against?
4. **A slip in a name loses reduced fares.** In example/reduced/, the fares collected are 20.01. If cards.csv is named Cards.csv, where case matters, everyone pays the ordinary fare and they're 24.00. With a space after `student` in the Metro's fare, that row is another class and they're 21.51. Should reduced fares with no cards.csv, or a class with a space at either end, be refused?
5. **An operator can still look like the reserve.** One that's named `"(reserve) "`, with a space at the end, is accepted, and prints just as the reserve does in the net payments. Should names be checked as cards are?
6. **A double tap at the gate can cost an operator a ride's distance.** A rider takes the bus at 07:00, enters the Metro at Estadio at 07:20:00 and again at 07:20:30, steps out at 07:21:10, enters at 07:21:20, and exits at Mercado at 07:35. The first exit is too late for a false start, but the last entry repeats a repeat. So the 6 km are neither a new fare nor part of the first ride, and the Metro earns 2.40, where a plain trip gives it 6.72. Both rules are settled, but should a false start be timed from the boarding's last repeat?

## 2027-01-08: a second look, where the first didn't (34b3377)
**No bug was found.** Question 10 comes closest.

### What was tried
- **One period after another:** 1,500 random cities, in 7,497 periods that were cut at the very instants of taps and of passes' ends, with mixed offsets and fractions of a second. Each period got only the rows that README.md asks for, shuffled, and the last one's closing reserve. They added up to the whole, and the printed payments always left each party with its due.
- **Distances:** 3,000 random routes with loops, parallel lines and stops at one mark, against a separate search. All agreed, as did the choice between two exits in one instant, and 388 were rightly refused for not joining up.
- **Odd cells:** about 90, such as times with no offset, amounts with commas or exponents, a header among the rows, a stop twice on one line, and a line break in a name. Each was read as written or refused. A price of `1.200` is read as 1.20, though it has three decimal places.
- **Folders and files:** a linked folder, one inside another, and odd folder names all work. A pipe for taps.csv, a file that shrinks during the run, a 100 MB line and a full disk each give a message and the right exit code.
- **The library, from another project:** settling twice, adding after settling, going on after a refusal, a copied `Clearinghouse`, and times 18,000 years away.
- **Other kinds of size:** 10 million cards took 8 s, 2 million passes 2 s, and 2,000 routes with 120 stops and 200 classes each 3 s. One card with both 20,000 passes and 200,000 rides took 27 s, but no rider has such a card.

### For the owner to decide
These follow on from the six above. Each exits with 0 and no warning, and amounts are for the files in example/.

7. **A gap of one second between periods loses every pass for a calendar month.** Let the pass end at midnight as February 1 begins. If January's period has `until` at 23:59:59 on the 31st, and February's begins at that midnight, each report leaves the pass to another period. So the Metro keeps its 120.00, and January's fares are 23.00 in place of 143.00. A pass that's valid until 9999 is likewise never shared. Should the report show the period's dates, and the price of the passes that it leaves to earlier periods and to later ones?
8. **With only the period's own taps, a pass goes to the wrong operators.** Let the pass end on February 3, add one bus ride for carla on February 1, and settle February. With all the taps, Autobuses, Metro and Teleférico earn 65.14, 32.57 and 22.29. With February's alone, Autobuses earns all 120.00. README.md does ask for the earlier taps, but a month's export is the natural thing to supply. Should there be a warning when a pass that's settled began days before the file's first tap?
9. **The reserve makes up for pass money that an operator is still holding.** Settle January with an opening reserve of 1,000.00, and guarantees take 55.00. If the pass ends on February 3 they take 175.00, and the reserve pays the Metro 69.00 while the Metro holds the pass's 120.00. February shares that 120.00, and the reserve recovers only what it saves on February's shortfalls. When a pass is settled has been decided, but is this cost to the reserve wanted? It's greatest in the first period, which has no earlier passes to share.
10. **Two ids that look alike can still be two cards or two sales.** Rename ana to `Peña`, with the ñ as one character, but as `n` and U+0303 in her first tap. Her repeated tap then earns again, and Autobuses earns 58.80 in place of 49.80. The same happens if that repeat's card is `ana` and U+2800, a symbol that prints as a blank. A sale that's listed under both spellings of `AÑO-1` counts as 240.00. NOTES.md says that ids are matched as they're spelled, but its rule on invisible characters is there to stop just this. A likelier slip is a spreadsheet that turns the card `00123` into `123` in passes.csv. The pass then counts as never used, its rides are charged too, and the fares are 162.00. Should the agreement say what form an id has?
