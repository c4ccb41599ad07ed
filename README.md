# Did the rent rise pay?

A self-storage owner raises a few rents each month, and wonders whether it drives people out. This page invents fifteen years of a facility's records, pairs each increase with a similar tenancy that was left alone, and weighs the extra rent against the extra vacancy.

- **Click a door** to choose a type of unit, and **drag across the bars** to choose sizes of increase. The slider under them does the same by keyboard.
- The answer, the scales and the charts redraw for both groups. Point at a chart, or use the arrow keys in it, to read any month.
- **Where it paid** maps every type and size, with the month that each paid back. **The records** list every pair month by month, and every increase that was left out.
- Follow the units for longer, change the local market, or invent another facility. These choices are in the address, so a link shows what you see.

It's written in Stet, whose pages are experimental, and has only been tried in Chromium. It needs no server of its own.

    stet run --watch    # serves it at http://127.0.0.1:8080, with Node 22.15 or later
    stet prove          # proves the claims
    stet test           # runs the tests, some of them in Chromium
    stet release        # writes the site to site/dist, to be served at the top of a site

## The rules that it keeps

These are **proved**, for any records and any number of months:

- No comparison tenancy is used twice, and no increase is in two pairs.
- A pair is an increase and a tenancy that never had one, in two units of the same type, reviewed in the same season, with stays at most two months apart.
- Both sides are followed for the same number of months, and all of those are on record.
- The pairs and those left out add up to the number of increases. One is only left out if it's too recent to follow, or if every tenancy that would suit it is too recent or in another pair.
- A side's income for a month is what all of its unit's tenants paid. So the next tenant counts, and an empty month counts as nothing.
- The running gain adds up every month of every pair that it's given.
- The payback month is the one since which the raised side has been ahead without a break. The verdict is never "paid" unless that side earned more, or "lost" unless it earned less.

These are **only tested**:

- The definitions that the proofs share with the code: what counts as similar, which season a month is in, and the exact cents of an increase or a part month.
- That the nearest of the suitable tenancies is the one chosen, and which pairs a selection takes in.
- The totals of move-outs and empty weeks, the cost of vacancy, and the margins of error.
- The invented records. One test has tenants ignore increases, and checks that the study then finds no extra move-outs.
- All that's drawn. Page tests read back figures, lines, bars and rows. They compare them with a slow reckoning in `audit.tests`, which takes the study's pairs and goes through their records day by day.

## What was decided

The brief is loose, so these are this page's own choices.

- Every tenancy that lasts long enough gets one rent review, which raises the rent or leaves it for good. Both clocks start at the review. Comparing with any tenancy that was never raised would pack that side with tenants who left before an increase could reach them.
- A comparison may come from another year, since list prices are held level. Among suitable ones, the closest stay wins, then rent, then date. Increases choose in order of unit number, which needn't give the most pairs possible.
- Following units for longer leaves more increases too recent, and pairs the rest afresh. Brushing never changes who is paired with whom.
- A later tenant's own increase counts as their rent, on either side. A unit can be in several pairs through different tenancies, though the margins treat pairs as independent.
- Months have 30 days. Tenants leave as a month ends, and pay by the day for their first.
- A verdict takes 20 pairs and a gain that's outside its 95% margin of error. The payback month has no margin of its own.
- "Lost to empty weeks" prices the extra empty days at the rent before the review. "Extra rent" is the rest of the difference, so it includes any gap in starting rents and later tenants' rents.

## The code

In `site/src`, the records are in `units` and `facility`, and `invent` makes them up. `matching` and `study` pair and follow them, and `totals`, `payoff` and `survey` add them up. `app` holds the state, and `views/` draws it.

The page uses Stet's look, icons, tabs, tooltips, range slider and data table. "Where it paid" is a grid of buttons and not a data table, since it's a map whose rows and columns mustn't be sorted or turned into cards. Stet has no part for charts here, so those are drawn in SVG.
