// The small print.
import ../matching { stay_tolerance }

pub view Method(months: Int) {
  <section class="method" aria-label="How it's worked out">
    <Point title="Like for like">
      "Each increase is paired with a tenancy whose rent was reviewed and left alone: the same type "
      "of unit, the same season of any year, and a stay within {stay_tolerance} months of its own. "
      "No comparison is used twice, so \"No suitable match\" includes increases whose matches were "
      "all in other pairs."
    </Point>
    <Point title="The same clock">
      "Both units are followed for {months} months from their reviews. An increase with no suitable "
      "match, or without that many months on record, is counted and left out."
    </Point>
    <Point title="The unit's income">
      "An empty month counts as $0, and the next tenant's rent counts from the day that they move "
      "in. An increase ends when its tenant leaves."
    </Point>
    <Point title="Luck, and make-believe">
      "A gain that's within its margin is too close to call, and even so a call will now and then "
      "be a fluke. Figures are rounded. Every tenant is invented, so this isn't advice."
    </Point>
  </section>
}

view Point(title: Str, children: view()) { <div><h2>{title}</h2><p>children()</p></div> }
