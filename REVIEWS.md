# Reviews

Each review is as it was written. Their four bugs have since been fixed, and their questions settled, so go by README.md for what holds today.

## 2027-01-09, of 0bb0434

Two bugs, both in reading a file that was typed or edited by hand. Each was seen in the built page, in Chromium, following units for 12 months. None was found in the pairing, the sums or the controls.

### Bugs

**1. An unquoted $1,095.50 is read as $1, with no warning, if the row leaves off a blank last column.**

    unit,size,tenant,moved_in,moved_out,rent,review,new_rent,notes
    A1,10x20,Ames,2023-03-01,,995,2024-03,1050
    A2,10x20,Boyd,2023-03-01,,995,2024-03,995
    A2,10x20,Boyd,2023-03-01,,995,2024-09,$1,095.50
    B3,5x5,Fox,2025-04-02,,45

- **Right:** refuse it, naming line 4. README.md lets a row leave off blank values at its end, and gives $1,095.50 without quotes as a reason for refusing a file. The dialog shows that very amount, with no word of quotes. With quotes, there are 2 increases, A2 earns $12,543, and "How soon" reads "+$57 by month 12".
- **Seen:** it opens with no complaint. Boyd pays $1 a month from September, so A2 earns $5,976, his increase is listed nowhere, and it reads "+$6,624 by month 12". With that amount at a first review, the increase and its pair vanish. The same row is refused if it ends in one more comma.

**2. A name with an unquoted comma can drop its tenancy as "another size", so a let unit counts as empty.**

    tenant,unit,size,moved_in,moved_out,rent,review,new_rent
    Ames,A1,10x10,2023-03-01,2024-06-01,90,2024-03,99
    Cruz, Jo,A1,10x10,2024-06-01,,99,,
    Boyd,A2,10x10,2023-03-01,,90,2024-03,90
    Fox,B3,5x5,2025-04-02,,45,,

- **Right:** refuse it, naming line 3, which has nine values under eight headings. Columns may come in any order, SPEC.md says that income always includes the next tenant's rent, and README.md refuses rows whose skipping would show a unit as empty. With quotes around "Cruz, Jo", A1 earns $1,188 and it reads "+$108 by month 12".
- **Seen:** it opens, and the heading says "1 row of another size skipped", though the file has no other size. A1 is empty for nine months and earns $297, and it reads "−$783 by month 12". The same row is refused if it has a review.

### For the owner to decide

These follow the rules as they're written, but could mislead.

- **A gap in starting rents can decide the verdict.** Raise 20 tenants from $80 to $88, beside 20 left at $100, and let nobody leave. Each increase brought in $96, but the answer is "No, not within 12 months.", at $144 less. Raise them from $110 to $111, and it's "Yes", at $132 more. An owner who raises the lowest rents would meet the first. README.md mentions the gap, and the page doesn't. Should a pair's rents have to be close, or the page say so?
- **A staff rent counts when that tenant comes next.** A comparison's tenant leaves after a month, and a marked tenant takes the unit at $1. An increase from $90 to $99 then reads "+$1,087 by month 12". The small print gives this rule. Should such a pair be left out?
- **A mistyped year in an old file adds months that the file knows nothing of.** Twenty pairs reviewed in 2024-01, with a last move-in of 2024-03-05, are all too recent. Type that as 2042-03-05, and they get "Yes, from the first month.", since nobody is seen to leave. Only the heading's "records through Dec 2026" hints at it. You settled that it isn't refused. Should there be a warning?
- **Ditto marks in a column of notes swallow rows.** A lone `"` as the note on two rows is valid CSV for one long note, so the rows after the first, through the second, are lost and not counted. On the tenancies of bug 2, that gave "−$783" for "+$108", with nothing in the heading.
- **Labels that nearly match are taken as different, silently.** A next tenant in "a1" leaves "A1" empty, which gave that same "−$783". So did É1 spelled in two Unicode forms that look alike. A column headed "special terms" is ignored, so its marked tenancies are paired.

### What was tried

- Forty generated files, each followed for 6, 12, 18 and 24 months, against a separate model written from README.md. They had marks, cuts, later reviews, 31sts, future dates, ties, shuffled rows and columns, and awkward quoted text. The tally, gain, margin, move-outs and empty weeks all agreed, but for one margin of $3,748.51 that showed as $3,748.
- About 50 odd files: other encodings, separators and line endings, a file twice over or cut short, markup in names, and extreme dates and amounts. None panicked.
- Files of 30,000 rows, with long notes, 200 more columns or just one tenancy, and a file with a million blank rows. Each opened in under 4 seconds, and 30,001 rows were refused.
- Odd addresses, Back and Forward with a file open, replacing and closing a file, long drags, the slider, sorting and paging, and the layout at 1280 and 360 pixels. Touch wasn't tried.

## 2027-01-09, a second review, of 91b5827

This one looked where the first didn't: touch, controls used one after another, and the figures that it hadn't checked. It found two bugs, both in the controls, and no wrong sum. Each was seen in the built page, in Chromium, whose touch was emulated. The code hasn't changed since the first review, so that one's bugs are still open.

### Bugs

**1. On a phone, a scroll that begins on the slider changes the selection, and can change the verdict.**

At `/`, 390 pixels wide, put a finger on the slider's track under the bars, 30% of the way across, and swipe straight up to scroll.

- **Right:** the page scrolls, and still says "Yes, from month 8." of all increases, at +$42. Scrolling isn't choosing. The same swipe on the bars just above changes nothing, and the owner asked for that of the charts.
- **Seen:** the page scrolls, and the selection becomes 10–30%, which is "Too close to call.", at +$23. Begun 60% of the way across, it becomes 1–18%, and "Yes, from the first month.", at +$79. The answer can be off the screen by then, and the charts further down don't name the selection. The track runs the width of the panel, so it's easy to land on. A plain `<input type="range">` does the same in this browser.

**2. The charts stick on a month, if a selection with no pairs hides them while it's being read.**

Open the sample. Click the Move-outs chart, move the mouse off it, and press the left arrow eight times, to month 4. Click the last bar, "30%+", which has "Nothing to compare." Click "All sizes", and then "Close the file".

- **Right:** "How soon" reads "+$42 by month 12", with no cursor, since nothing points at a chart and none has the focus. That's what happens if the bar clicked is 9%, which has a pair. README.md lets only a finger's month stay, and only until a click outside the charts.
- **Seen:** all four charts stay on month 4, so "How soon" reads a red "−$19 by month 4" under "Yes, from month 8." That outlasts clicks outside the charts, the mouse crossing one, and inventing another facility. Clicking a chart and then elsewhere clears it. The figures are right for the month that they name.
- A mouse's month sticks too. With the sample, rest the mouse on month 3, press End on the slider's left thumb, move the mouse away, and press Home. That lasts until the mouse next crosses a chart.

### For the owner to decide

- **A harmless comma at the end of a row can get a good file refused.** With the headings `unit,size,tenant,moved_in,moved_out,review,rent,new_rent`, the row `A1,10x10,Ames,2023-03-01,,2024-03,95,105,` is told to "Put quotes around any that has a comma", though no value has one. It's accepted with 99 or $105 for 105, or with review between the two rents. Should a blank beyond the headings always be allowed, or never?
- **Your own sizes, written another way, are skipped.** A unit whose rows say `10x5` or `5'x5'` is "another size". The heading counts such rows, but doesn't say which sizes they were. If one has the latest move-in, the records end sooner: in one file, May 2024 for Mar 2025, which made its only pair too recent. Should the heading name the sizes?
- **A comparison that's raised a month later can turn the verdict.** Raise 20 tenants from $100 to $105. Leave 20 others alone at that review, raise them to $110 the next month, and let nobody leave. It's "No, not within 12 months.", at $50 less. That's your rule, and the small print gives it, but their side is still labeled "Unchanged". Should the page say how many comparisons were raised while they were followed?
- **A phone can't read a month in "The records".** Neither a tap nor a long press on a month shows what the unit earned. README.md promises only pointing and keys.
- **In high-contrast mode, the bars and the records' months are blank.** So are the keys' colors, and nothing says which line is which group.
- **A file dropped on the dialog's outer 25 pixels isn't opened.** The dialog says "drop one here", but the browser takes the file, and saves a copy in its downloads.

### What was tried

- Twelve generated files of 500 units, against a new model written from README.md. Every cell of the map, the scales' amounts, the payback month, the month that the gain was clear, every pair's months and gain, and every left-out row agreed.
- 420 random steps by mouse, keys and touch, with files opened, refused and closed, and Back. After every fifth, the page matched a fresh one at the same address with the same file.
- Taps, slides, scrolls and two fingers on the charts, brushing by finger, the slider's keys at its ends, and double clicks.
- The month's turn in four time zones, and six locales, some with other calendars.
- Dropping one file, two and a folder, choosing a mended file again, and holding up a read while choosing another or cancelling.
- A 100 MB file, refused in 6 seconds, and 30,000 bad rows. With 30,000 good rows, 24 months and 100 pairs to a page, a step of brushing took about 260 ms.
- Dark mode, tablets, and 320 pixels, where the scales' labels overflow by 8. No other browser, real phone or screen reader was tried.
