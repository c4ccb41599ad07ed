# Did the rent rise pay?

A self-storage owner raises a few rents each month, and wonders whether it drives people out. This page invents fifteen years of a facility's records, pairs each increase with a similar tenancy that was left alone, and weighs the extra rent against the extra vacancy. It does the same for an owner's own records.

- **Click a door** to choose a type of unit, and **drag across the bars** to choose sizes of increase. The slider under them does the same by keyboard.
- The answer, the scales and the charts redraw for both groups. Point at a chart, tap it, or use the arrow keys in it, to read any month.
- **Where it paid** maps every type and size, with the month that each paid back. **The records** list every pair month by month, and every increase that was left out. Point at a month, or reach it by Tab and the arrow keys, to read what the unit earned.
- Follow the units for longer, change the local market, or invent another facility, which Back undoes. These choices and the selection are in the address, so a link shows the same figures. The order and page of the records aren't, and nor is an open file.

It's written in Stet, whose pages are experimental, and has only been tried in Chromium. It needs no server of its own.

    stet run --watch    # serves it at http://127.0.0.1:8080, with Node 22.15 or later
    stet prove          # proves the claims
    stet test           # runs the tests, some of them in Chromium
    stet release        # writes the site to site/dist, to be served at the top of a site

## Your own records

"Open my records" takes a CSV file of up to 30,000 rows below its headings, and the whole dashboard answers for it. Include past tenants. Nothing from the file is sent, stored or put in the address, so closing it, or reloading, returns to the invented facility.

The columns are `unit`, `size`, `tenant`, `moved_in`, `moved_out`, `rent`, `review` and `new_rent`, and `special` if you want it, in any order or case. Others are ignored. A spreadsheet's quotes, line endings, byte-order mark and blank rows are accepted.

- A tenancy is known by its unit, which is any label, and `moved_in`.
- The size is one of the five, written 5x10 or 5×10. Rows of other sizes are skipped, and the heading says how many. But such a row is a bad line if any of its other values is one of the five, since a stray comma may have moved it.
- Dates look like 2024-03-16. A blank `moved_out` means still there.
- `rent` is as at move-in. Amounts look like 95 or $1,095.50, and are above zero and under $100,000. Put quotes around one with a comma. A line is bad if its `rent` or `new_rent` is one digit, with or without $, and the very next value is three digits, with or without cents. So write a real $1 as 1.00.
- `review` is a month, like 2024-03, and `new_rent` is the rent from then, even if unchanged. Both may be blank together. Each further review repeats the row.
- `special` marks a tenancy on special terms, such as staff, family or a price lock. "yes" marks it, and "no" or a blank doesn't, in any case. Anything else is a bad line, and so is a row that disagrees with its tenancy's others on whether it's marked.

Put quotes around any value that has a comma. A row with more values than headings is a bad line, even if they're blank, unless it's all blank. A row may leave off blank values at its end, so a stray comma can't always be caught.

A bad file is refused whole, and what was showing stays. Its first ten bad lines are listed, with numbers and reasons, and the rest are counted. Bad means too many rows, a missing column, a missing or unreadable value, no tenancies, a unit with two sizes, overlapping tenancies, a move-out that isn't after its move-in, or a tenancy's rows that disagree or repeat a review month. A review's month must begin after the move-in, and at most 30 days after the move-out.

1. Months have 30 days, and a 31st counts as the next 1st. Tenants pay for their move-in day but not their move-out day. A part month is its share of that month's rent, rounded down to the cent. They count as gone from the month of their move-out.
2. The records end with the month before the latest move-in, but never run past last month, by your device's date when the file is opened.
3. Only a tenancy's first review is paired: as an increase if the rent rose, or as a comparison if it stayed, even if it's raised later. Every review, even a cut, changes income. Later increases are always left out, as "Not the first review".
4. A pair's reviews are in the very same season, so at most two months apart. The comparison's rent is within 3% of the increase's rent just before the review, either way and unrounded, and exactly 3% suits. A smaller gap still counts in the gain.
5. Income uses the exact new rent. An increase's size is against the rent just before, to the nearest percent, halves up, and at least 1. Those over 30% are selected with 30%, which reads "30%+", and the records show their true size.
6. Where unit numbers set the order, shorter labels come first, and then character order.
7. A tenancy on special terms is never in a pair. An increase that would have had it takes the nearest one that's left. Its rows are checked like any other, and still count for the heading's units and last month. The heading ends by saying how many such tenancies there are, if there are any.

## The rules that it keeps

These are **proved**, for any records and any number of months. They begin once a file has been read into records, and stop before the figures are put into words and drawn. So a row that's misread or wrongly skipped can give a wrong answer while all of these hold.

- No comparison tenancy is used twice, in the study or in a selection.
- No pair has a tenancy on special terms, on either side.
- A pair is two tenancies' first reviews, one that raised the rent and one that left it alone. They're in two units of the same type, in the same season, with stays at most two whole months apart. In your own records, the reviews are at most two months apart too, and the comparison's rent is within 3% of the increase's rent before the review. Invented rents may differ by any amount.
- An increase gets the nearest comparison that suits it, by stay, then rent, then date. A nearer one is only passed over if it's too recent to follow, on special terms, or in another pair.
- Both sides are followed from their reviews for the same number of months, and all of those are on record.
- Every increase is listed exactly once, in a pair or as left out. It's left out for the first of these that applies, and for nothing else: it wasn't its tenancy's first review, its months aren't all on record, its tenancy is on special terms, or it has no match. No match means that every tenancy that would suit it is too recent, on special terms or in another pair.
- An increase's size is against the rent just before, to the nearest percent, halves up, and at least 1.
- A selection lists each increase of its sizes and unit type once, and nothing else. Those over 30% go with 30%. The tally and the bars count those that are paired, and those left out for each reason.
- A month's rent is that of the latest review that has begun, or else the rent at move-in. A tenant pays its share for the days from their move-in up to but not including their move-out, rounded down to the cent. They count as gone from the month of their move-out.
- A side's income for a month is what all of its unit's tenants paid. So the next tenant counts, and an empty month counts as nothing. Its empty days are those that no tenant had.
- Each group's totals of income, empty days and the cost of those days take in every month of every pair. A reviewed tenant who has gone counts as one move-out. The running gain is the difference in the two groups' income.
- "Where it paid" has one cell for each unit type and band of sizes, which adds up just its own pairs.
- The payback month is the one since which the raised side has been ahead without a break.
- With fewer than 20 pairs there's no verdict and no margin of error. Otherwise the answer is "Yes" just when the average pair's gain is more than the margin, and "No" just when its loss is. Anything else is too close to call. Working out that margin is only tested.
- Every "Yes", and no other answer, has a month when the gain became clear. That's the earliest since which the average gain has stayed above each month's own margin, and it's never before the payback month.
- The scales never lean without a verdict, and never against one. With a verdict they do lean, unless their two amounts are the same to the dollar. How far they lean is only tested.

Opening a file is only partly **proved**:

- A refused file leaves the records that were open as they were.
- An open file's records never run past last month.
- Sorting a file's rows gives the same list, whatever order they came in.
- Records that are made from a list of rows have as many reviews as it does. They end with the month before its latest move-in, or with last month if that's sooner.

That those last two steps are joined up, and are given every row that's kept, is only tested. So the whole rule, that the order of a file's rows never changes a figure, rests on a test too.

The proofs say nothing of a call that panics, as one would on a sum too large for 64 bits. The claims spell out "similar", the seasons and their limits for themselves, so don't merge them with the code that they judge.

These are **only tested**:

- The order in which increases choose, and who wins a tie. `pairing.tests` pairs the records again from the words in this file, with none of the study's code, and invented and generated facilities have to come out the same.
- Reading a file: its CSV, dates, amounts, sizes and marks, the limit on rows, and each reason for refusing it. Generated rows are checked for clashes against a plain rule for every two of them. Generated rows, with their columns in any order, are given stray commas and amounts without quotes. Generated facilities are written out, shuffled and read back, and have to come out the same. The owner's example files, the sample and files of 30,000 rows are opened on the page.
- That each row goes to the right tenancy, with its own dates, rents and mark.
- That last month goes by the device's own date and time zone, as of when the file is opened, and the heading's count of tenancies on special terms.
- That opening a file leaves the address and the browser's storage alone. The compiler also bars the page from `Http` and `Storage`.
- The margins of error. On generated pairs, the standard error is compared with another formula, and the margin with the area under the curve of Student's t.
- The invented records: when reviews come, and that list prices stay level. One test has tenants ignore increases, and checks that the study then finds no extra move-outs.
- That the page hands each part the right selection, turns totals into averages, weeks, dollars and sentences, and draws them. Page tests read back figures, margins, lines, bars and rows. They compare them with a slow reckoning in `audit.tests`, which takes that second pairing and goes through its records day by day.
- The controls: that the keyboard reaches every tooltip, that one pointer or key doesn't undo another's work, that scrolling from any of them leaves the selection alone, that a tap keeps its month and that no other month outlasts the charts, that the records and the last facility can be returned to, and that they work from /index.html.

These are **checked at run time**, where they aren't proved: that a unit is only let once it's free, that a tenancy ends after it begins, that its reviews are in order and find the tenant in the unit or gone for at most 30 days, and that pairs are added up for as many months as they were followed.

These were **only tried by hand**, in Chromium. Files of 30,000 rows opened in 1 to 3.5 seconds, changing the months took nearly as long, and a step of brushing took about 60 ms. The slowest had every tenancy alike but for its rent, since each increase looks at every comparison. If two files are being read at once, the later choice stands, and Cancel stops one that's being read. A page test can't hold up a read. Swipes on the slider were also tried while the page was busy. Touch has only ever been emulated.

## What was decided

The owner has settled these.

- The pairing finds the nearest pairs, and not the most. So "No suitable match" includes increases whose matches were all in other pairs, and the small print says so.
- A unit is still "unchanged" when a later tenant gets an increase. All of that tenant's rent counts, on either side.
- A stay is the whole months before the review, as the records show it. So two that are two months apart can differ by up to 89 days.
- A unit can be in several pairs through different tenancies, though the margins treat pairs as independent.
- The scales tip only for "Yes" or "No". Beside any other answer they're level and muted, and keep their two amounts.
- The payback month is when the money came back, and doesn't wait for the gain to clear its margin.
- A "Yes", and no other answer, ends by saying when the gain was clear of its margin. That's the earliest month from which the average pair's running gain is above that month's own margin, in every month through the last. They're compared before rounding, and equal isn't above.
- The month where a finger lifts stays in all four charts, until another is chosen by finger, mouse or keys, or there's a tap outside the charts. The arrow keys go on from it. A touch that turns into scrolling leaves the month as it was. A month that the mouse or the keys chose ends when the charts go, as they do for a selection with no pairs.
- A touch on the slider or the bars that turns into scrolling leaves the selection as it was. On the slider, a finger chooses when it lifts from a tap, or once it has slid sideways.
- A date that's far ahead, such as a mistyped year, isn't refused and gets no warning, but the records never run past last month, by the device's date when the file is opened. The small print says so.
- A file's checks use 30-day months too. So moving in on January 31 and out on February 1 is refused, as is a February review of that tenancy. A move-out on March 1 may have an April review.
- A unit with one of the five sizes and some other size is refused, since skipping that row would show it as empty.
- A file is also refused if it isn't UTF-8, for two columns of one name that the page reads, and for the year 0000.
- "Try a wider range of increases." is said only when some sizes of increase aren't selected.
- A marked tenancy's own increase is listed, as "On special terms" unless it's already "Not the first review" or "Too recent to follow". A marked next tenant's rent counts, as any next tenant's does.
- A move-in on the 31st of this month is next month's.
- A comparison that's raised later is still "Unchanged".

The brief is loose, so the rest are this page's own choices.

- Every invented tenancy that lasts long enough gets one rent review, which raises the rent or leaves it for good. Both clocks start at the review. Comparing with any tenancy that was never raised would pack that side with tenants who left before an increase could reach them.
- An invented comparison may come from another year, since list prices are held level. In any records, among suitable ones, the closest stay wins, then rent, then date, and a tie goes to the lowest unit number and then the earliest review. Increases choose in order of unit number and then of date.
- Following units for longer leaves more increases too recent, and pairs the rest afresh. Brushing never changes who is paired with whom.
- Months have 30 days. Invented tenants leave as a month ends, and pay by the day for their first.
- A verdict takes 20 pairs and a gain that's outside its 95% margin of error, by Student's t.
- The map's summary names the best and worst among the cells that have a verdict, so one that's too close to call may show a larger figure.
- A tap is a press that moves 15 pixels or less, so a click outside the charts clears a finger's month too, and scrolling or dragging across the bars doesn't. A mouse chooses a month just by moving over a chart, and a pen works as a mouse does.
- "Open my records" first shows what the file needs, with the sample, and any refusal is shown there. The months and the selection stay as they were when a file is opened or closed. "30%+" and the tally's line for later increases show for any open file.
- A file's values are separated by commas. Spaces around a value are dropped, a size may be written 5 X 10, and an amount may have one or two decimals. Blank rows don't count toward the limit, and skipped ones do.
- A row with no review may repeat a tenancy. A row of another size is checked for stray commas, split amounts included, and its values aren't otherwise read, so neither its move-in nor its mark counts.
- The tally has a line for "On special terms" only when some increase in the file is left out for that.
- Lines are numbered as in a text editor. A bad line is listed once, for its first fault, and a row that's bad by itself isn't checked against the others. An overlap is listed on the later tenancy's line, and names the other.
- /index.html becomes / in the address bar, with the same choices. Any other unknown address gets the not-found screen.
- "Lost to empty weeks" prices the extra empty days at the rent before the review. "Extra rent" is the rest of the difference, so it includes any gap in starting rents and later tenants' rents.

## Limits

- A stray comma can go unnoticed in a row that leaves off blanks. So a `new_rent` of $12,095.50 without quotes is read as $12, if its second half lands in a column of notes.
- Lone quotes that are used as ditto marks join rows into one note.
- Unit labels must match exactly, even in case, and a column headed "special terms" is ignored.
- 10x5 is another size, and the heading doesn't name the sizes that were skipped.
- A finger can't read a month in "The records".
- High-contrast mode hides the bars and the keys.
- A file that's dropped on the dialog's rim isn't opened.

## The code

In `site/src`, the records are in `units` and `facility`, and `invent` makes them up. For an owner's file, `cells` and `sheet` read the rows, `clashes` checks them against each other, `ledger` makes the records, and `desk` holds the file that's open. `matching` and `study` pair and follow them, and `totals`, `payoff` and `survey` add them up. `app` holds the state, `views/` draws it, and `press` tells a tap or a slide from a scroll.

The page uses Stet's look, icons, tabs, tooltips, list keys, range slider, dialog, file button, drop zone and data table. It leaves out the upload queue, since nothing is sent. "Where it paid" is a grid of buttons and not a data table, since it's a map whose rows and columns mustn't be sorted or turned into cards. Stet has no part for charts here, so those are drawn in SVG.
