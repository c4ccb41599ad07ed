// The small print.
import ../matching { rent_tolerance, stay_tolerance }
import ../origin { Origin }

pub view Method(months: Int, origin: Origin) {
  <section class="method {origin.name}" aria-label="How it's worked out">
    <Point title="Like for like">
      "Each increase is paired with a tenancy whose rent was reviewed and left alone: the same type "
      "of unit, "
      match origin {
        :invented => "the same season of any year, "
        :own => "the very same season, so at most two months apart, "
      }
      "and a stay within {stay_tolerance} months of its own. "
      if origin == :own {
        "The comparison's rent has to be within {rent_tolerance}% of the increase's rent just before "
        "the review, either way, and a smaller gap still counts in the gain. "
      }
      "No comparison is used twice, so \"No suitable match\" includes increases whose matches were "
      "all in other pairs."
    </Point>
    <Point title="The same clock">
      "Both units are followed for {months} months from their reviews. An increase with no suitable "
      "match, or without that many months on record, is counted and left out."
      if origin == :own {
        " The records end with the month before the latest move-in, but never run past last month, "
        "by your device's date when the file is opened."
      }
    </Point>
    <Point title="The unit's income">
      "An empty month counts as $0, and the next tenant's rent counts from the day that they move "
      "in. An increase ends when its tenant leaves."
    </Point>
    if origin == :own { <OwnRules/> }
    <Point title={if origin == :own { "Luck" } else { "Luck, and make-believe" }}>
      "A gain that's within its margin is too close to call, and even so a call will now and then "
      "be a fluke. Figures are rounded."
      if origin == :invented { " Every tenant is invented, so this isn't advice." }
    </Point>
  </section>
}

view OwnRules() {
  <Point title="First reviews">
    "Only a tenancy's first review is paired: as an increase if the rent rose, or as a comparison "
    "if it stayed, even if it's raised later. Using only those never raised would favor early "
    "leavers. Later increases are left out, but every review, even a cut, changes income."
  </Point>
  <Point title="Special terms">
    "A tenancy that's marked special is never in a pair, since such tenants hardly ever leave. An "
    "increase that would have had it takes the nearest one that's left. Its own increases are "
    "counted and left out, but its rent still counts when it's a paired unit's next tenancy."
  </Point>
  <Point title="Days and months">
    "Months have 30 days, and a 31st counts as the next 1st. Tenants pay for their move-in day but "
    "not their move-out day. A part month is its share of that month's rent, rounded down to the "
    "cent. They count as gone from the month of their move-out."
  </Point>
  <Point title="Sizes of increase">
    "Income uses the exact new rent. An increase's size is against the rent just before, to the "
    "nearest percent, halves up, and at least 1. Those over 30% are selected with \"30%+\", and "
    "the records show their true size."
  </Point>
  <Point title="Who chooses first">
    "Increases choose their comparisons in order of unit, which also settles ties. Shorter labels "
    "come first, and then character order. The order of the file's rows makes no difference."
  </Point>
}

view Point(title: Str, children: view()) { <div><h2>{title}</h2><p>children()</p></div> }
