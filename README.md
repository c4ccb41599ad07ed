# Did the rent rise pay?

A self-storage owner raises a few rents each month, and wonders whether it drives people out. This page pairs each increase with a similar tenancy that was left alone, and weighs the extra rent against the extra vacancy. It opens on fifteen years of an invented facility's records, and does the same for your own.

## Start it

The page is written in Stet, whose pages are experimental, and it needs no server of its own.

    stet run --watch    # serves it at http://127.0.0.1:8080, with Node 22.15 or later
    stet prove          # proves the claims
    stet test           # runs the tests, some of them in Chromium
    stet release        # writes the site to site/dist, to be served at the top of a site

Click a door to choose a type of unit, and drag across the bars to choose sizes of increase. The slider under them does the same by keyboard. The answer, the scales and the charts redraw. You can also follow the units for longer, change the local market, or invent another facility.

"Where it paid" maps every type and size, with the month that each paid back. "The records" list every pair month by month, and every increase that was left out.

## Get an answer from your own records

Save this as mine.csv, click "Open my records", and choose it.

    unit,size,tenant,moved_in,moved_out,rent,review,new_rent
    A9,10x10,Ames,2023-03-01,,100,2024-03,110
    C1,10x10,Boyd,2023-03-01,2024-09-01,100,2024-03,100
    Z1,5x5,Fox,2025-04-02,,45,,

In March 2024, Ames's rent went up to $110 and Boyd's stayed at $100, so they make a pair. Fox's move-in shows that the records run through March 2025.

In twelve months Ames's unit earned $1,320. Boyd left after six, so that unit earned $600, and "How soon" reads "+$720 by month 12". The scales split that into "+$120" of extra rent and "+$600" saved on empty weeks. The answer is "Too few pairs to say." because a verdict takes 20 pairs.

Now add the row `C1,10x10,Cruz,2024-09-01,,150,,` and open the file again. Cruz pays $900 for Boyd's unit, so it reads "−$180 by month 12".

Write your own file in the same way. Include your past tenants, and the reviews that left a rent alone. Nothing from the file is sent, stored or put in the address, so closing it or reloading returns to the invented facility.

## What is proved, and what is only tested

Who may be paired, what each unit earned, the totals and the verdict that follows from a margin of error are **proved**, for any records and any number of months. Each such rule is marked below.

Apart from a few steps of opening a file, the proofs begin once it has been read into records, and they stop before the figures are put into words and drawn. So a row that's misread or wrongly skipped can give a wrong answer while they all hold. They also say nothing of a call that panics, as one would on a sum too large for 64 bits.

What isn't marked is **only tested**, and chiefly in these ways.

- The order in which increases choose, and who wins a tie, are compared with a second pairing that's written from this file.
- The page's figures, sentences, lines, bars and rows are read back, and compared with a slow reckoning that goes day by day, or with figures worked out by hand. So is how far the scales lean.
- The margins of error are compared with another formula, and with the area under the curve of Student's t.
- Generated rows are given stray commas and clashes. Generated facilities are written out, shuffled and read back. The example above, the sample and files of 30,000 rows are opened on the page.
- Invented records are checked for when reviews come, and for level prices. Their tenants are also made to ignore increases, and the study has to find no extra move-outs.
- The controls are worked by mouse, keys and fingers, alone and mixed.
- Opening a file has to leave the address and the browser's storage alone. The compiler also bars the page from `Http` and `Storage`.

Some things are **checked at run time** where they aren't proved. A unit is only let once it's free, a tenancy ends after it begins, its reviews are in order and find the tenant there or gone for at most 30 days, and pairs are added up for as many months as they were followed.

Speed was **only tried by hand**. Files of 30,000 rows opened in 1 to 3.5 seconds, changing the months took nearly as long, and a step of brushing took about 60 ms. The slowest had every tenancy alike but for its rent, since each increase looks at every comparison. Choosing again or canceling while a file is being read was also tried by hand, as were swipes on the slider on a busy page. A scroll from a chart wasn't tried on a busy page. Only Chromium has been tried, and touch has only been emulated.

## The rules

### The file

A file is CSV in UTF-8, with up to 30,000 rows below its headings. Skipped rows count toward that, and blank ones don't. Its columns may come in any order or case, and others are ignored. A spreadsheet's quotes, line endings and byte-order mark are accepted, spaces around a value are dropped, and a row may leave off blank values at its end.

| Column | What it holds |
|-|-|
| `unit` | Any label. A tenancy is known by its unit and `moved_in`. |
| `size` | 5x5, 5x10, 10x10, 10x15 or 10x20, which may be written 5×10 or 5 X 10. |
| `tenant` | Any name. |
| `moved_in` | A date, like 2024-03-16, but not in the year 0000. |
| `moved_out` | A later date, or a blank if they're still there. |
| `rent` | The rent at move-in, like 95 or $1,095.50, with up to two decimals. An amount is above zero and under $100,000. |
| `review` | A month, like 2024-03, that begins after the move-in and at most 30 days after the move-out. |
| `new_rent` | The rent from that month, even if it's unchanged. It and `review` may be blank together. |
| `special` | An optional column. "yes" marks a tenancy on special terms, and "no" or a blank doesn't, in any case. |

- Each further review repeats the row, and a row with no review may repeat a tenancy too.
- A row of another size is skipped, and the heading says how many were. It can be refused for its commas or its unit, but its other values, even its move-in and its mark, aren't read.
- The order of the rows never changes a figure. It's proved that sorting them gives the same list from any order, and that records have as many reviews as the list that they're made from. That those steps are joined up, and that every row that's kept goes to the right tenancy, is only tested.
- "Open my records" first shows what a file needs, and offers a sample. If two files are being read, the later choice stands, and Cancel stops the reading.

### Refusals

- **Proved:** A refused file leaves the records that were open as they were.
- A file is refused whole if it isn't UTF-8, has too many rows or no tenancies, lacks a column, has two of a column that the page reads, or has a bad line.
- A line is bad if a value is missing or isn't as the table says. It's also bad if it overlaps another tenancy, disagrees with its tenancy's other rows, even on the mark, or repeats a review month. So is a line that gives its unit a second size, even one that would be skipped.
- Put quotes around any value that has a comma. Three checks look for a stray one, in this order:
  1. A row is bad if it has more values than headings, even blank ones, unless it's all blank.
  2. A row of any size is bad if its `rent` or `new_rent` is one digit, with or without $, and the very next value is three digits, with or without cents. So write a real $1 as 1.00.
  3. A row of another size is bad if any of its other values is one of the five sizes.
- The dialog lists the first ten bad lines, numbered as in a text editor, and counts the rest. Each is listed once, for its first fault, and a row that's bad by itself isn't checked against the others. An overlap is listed on the later tenancy's line, and names the other.

### Dates

- Months have 30 days, and a 31st counts as the next 1st, even in a file's checks. So a tenancy from January 31 to February 1 is refused, as is a February review of one that began that day. A move-out on March 1 may have an April review.
- **Proved:** Records end with the month before the latest move-in of the rows that they're made from, but an open file's never run past last month.
- Last month goes by your device's date and time zone when the file is opened. A date that's far ahead, such as a mistyped year, isn't refused and gets no warning.

### Pairs

- **Proved:** A pair is two tenancies' first reviews. One raised the rent, and the other, its comparison, left it alone. No comparison is used twice, in the study or in a selection.
- **Proved:** The two are in different units of the same type, and in the same season. Their stays, which are the whole months before the review, are at most two apart, and so can differ by up to 89 days.
- **Proved:** In your own records, the reviews are at most two months apart too. The comparison's rent is within 3% of the increase's rent just before the review, either way and unrounded, and exactly 3% suits. An invented comparison may be from any year, at any rent.
- **Proved:** An increase gets the nearest comparison that suits it, by stay, then rent, then date. A nearer one is only passed over if it's too recent to follow or in another pair.
- Increases choose in order of unit and then of date, and a tie goes to the first unit and then the earliest review. Shorter labels come first, and then character order. This finds the nearest pairs, and not the most.
- **Proved:** Both sides are followed from their reviews for the same number of months, and all of those are on record.
- **Proved:** Every increase is listed exactly once, in a pair or as left out. It's left out for the first of these that applies, and for nothing else: "Not the first review", "Too recent to follow", "On special terms" or "No suitable match". The last means that any tenancy that would suit it is too recent or in another pair.
- A comparison is "Unchanged" even if it, or a later tenant, is raised afterward. Using only those that were never raised would pack that side with tenants who left before an increase could reach them.
- Following units for longer leaves more increases too recent, and pairs the rest afresh. Changing the selection never changes who is paired with whom.

### Special terms

- **Proved:** A tenancy that's marked special, such as staff, family or a price lock, suits no other, and is never on either side of a pair.
- An increase that would have had it takes the nearest one that's left. Its rows are checked like any other, and count for the heading's units and for where the records end. Its rent counts when it's a paired unit's next tenancy.
- The heading ends by saying how many such tenancies there are, if there are any. The tally has a line for them only when some increase in the file is left out for that.

### Income

- **Proved:** A month's rent is exactly that of the latest review that has begun, even a cut, or else the rent at move-in. A tenant pays for their move-in day but not their move-out day, and a part month is its share of the rent, rounded down to the cent. They count as gone from the month of their move-out.
- **Proved:** A side's income is what all of its unit's tenants paid. So the next tenant counts, and an empty month counts as nothing. Its empty days are those that no tenant had.
- **Proved:** Each group's totals of income, empty days and the cost of those days take in every month of every pair. A reviewed tenant who has gone counts as one move-out. The running gain is the difference in the two groups' income.
- On the scales, "Lost to empty weeks" prices the extra empty days at the rent before the review. "Extra rent" is the rest of the gain, so it includes any gap in starting rents, and later tenants' rents.

### The answer

- **Proved:** With fewer than 20 pairs there's no verdict and no margin of error. Otherwise the answer is "Yes" just when the average pair's gain is more than the margin, and "No" just when its loss is. Anything else is too close to call.
- The margin is a 95% one, by Student's t. It treats pairs as independent, though a unit can be in several through different tenancies.
- **Proved:** A "Yes" has a payback month, since which the raised side has been ahead without a break.
- **Proved:** A "Yes", and no other answer, has a month when the gain became clear, which is never before the payback month. It's the earliest since which the average gain has stayed above each month's own margin. They're compared before rounding, and equal isn't above.
- **Proved:** The scales never lean without a verdict, and never against one. With a verdict they do lean, unless their two amounts are the same to the dollar.
- Without a verdict the scales are muted, and still show their amounts. With too few pairs, "Try a wider range of increases." is said only if some sizes aren't selected.
- **Proved:** "Where it paid" has one cell for each unit type and band of sizes, which adds up just its own pairs.
- Its summary names the best and worst among the cells that have a verdict, so one that's too close to call may show a larger figure.

### The selection

- **Proved:** An increase's size is against the rent just before, to the nearest percent, halves up, and at least 1.
- **Proved:** A selection lists each increase of its sizes and unit type once, and nothing else. Those over 30% go with 30%. The tally and the bars count those that are paired, and those left out for each reason.
- While a file is open, 30% reads "30%+", and the tally has a line for later increases. The records show each increase's true size.
- The selection, the months, the market and the invented facility are in the address, so a link shows the same figures, and Back undoes inventing another. Opening or closing a file leaves those choices as they were. The order and page of the records aren't in it.
- /index.html becomes / in the address bar, with the same choices. Any other unknown address gets the not-found screen.

### Mouse, keys and touch

- Point at a chart, tap it, or use the arrow keys in it, and all four charts read that month. A pen works as a mouse does. A month that the mouse or the keys chose ends when the charts go, as they do for a selection with no pairs.
- The month where a finger lifts stays until another is chosen, or there's a tap or a click outside the charts. The arrow keys go on from it.
- A tap is a press that moves 15 pixels or less, so a scroll or a drag across the bars isn't one. Outside the charts, that goes by where it lifts.
- A touch that turns into scrolling leaves the selection and the month as they were. On the slider, a finger chooses when it lifts from a tap, or once it has slid sideways.
- One pointer or key doesn't undo another's work.
- In "The records", point at a month, or reach it by Tab and the arrow keys, to read what the unit earned. Each list keeps its order and page while the other is open.

### Invented records

Every invented tenancy that lasts long enough gets one review, which raises the rent or leaves it for good. List prices are held level, so that one year can be compared with another. Tenants leave as a month ends.

### Limits

- A stray comma can go unnoticed in a row that leaves off blanks. So a `new_rent` of $12,095.50 without quotes is read as $12, if its second half lands in a column of notes.
- Lone quotes that are used as ditto marks join rows into one note.
- Unit labels must match exactly, even in case, and a column headed "special terms" is ignored.
- 10x5 is another size, and the heading doesn't name the sizes that were skipped.
- A scroll from the bars may show a choice for a moment, and respell a hand-written address.
- A finger can't read a month in "The records".
- High-contrast mode hides the bars and the keys.
- The page overflows sideways on a screen that is 320 pixels wide.
- A file that's dropped on the dialog's rim isn't opened.

## The code

It's all in `site/src`.

| Job | Modules |
|-|-|
| Hold the records, or invent them | `units`, `facility`, `calendar`, `origin`, `invent`, `names` |
| Read a file's rows, each by itself | `sheet`, `columns`, `commas`, `entry`, `cells` |
| Turn the rows into records, or refuse them | `clashes`, `ledger`, `refusal`, `desk` |
| Pair, follow and select the increases | `matching`, `study`, `selection` |
| Add them up | `totals`, `payoff`, `weighing`, `survey` |
| Put them into words and lines | `report`, `listing`, `measures`, `figures`, `plot` |
| Tell a tap or a slide from a scroll, and say what it chooses | `press`, `brush` for the bars, `grip` for the slider |
| Hold the state, and draw it | `app`, `views/` |

Tests are filed by subject, beside their module if they have one. The data that they share is in `files.tests` and `samples.tests`, and the page tests' helpers are in `visit.tests`, `fingers.tests`, `expected.tests` and `drawings.tests`, under `views/`.

The spec functions, `pairing.tests`, `audit.tests`, `luck.tests` and the tests' other plain models spell out the rules for themselves. Don't merge them with the code that they judge, or one slip would change both.

The page uses Stet's look, icons, tabs, tooltips, list keys, range slider, dialog, file button, drop zone and data table. It leaves out the upload queue, since nothing is sent. "Where it paid" is a grid of buttons and not a data table, since it's a map whose rows and columns mustn't be sorted or turned into cards. Stet has no part for charts here, so those are drawn in SVG.
