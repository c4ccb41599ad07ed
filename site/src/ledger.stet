// Turns an owner's file into a facility's records, or refuses all of it.
import time
import ./calendar { days_in_month }
import ./clashes { clashes }
import ./entry { Entry }
import ./facility { Facility }
import ./refusal { Refusal }
import ./sheet { read_sheet }
import ./units { Tenancy, Unit }

// `skipped` is how many rows were of other sizes.
pub data Ledger { facility: Facility, skipped: Int }

pub fn read_ledger(name: Str, text: Str, today: time.Date) -> Ledger fails Refusal {
  sheet = read_sheet(text)
  problems = sheet.problems + clashes(sheet)
  if not problems.is_empty() { fail Refusal.of(problems) }
  if sheet.rows.is_empty() { fail Refusal.no_tenancies(sheet.skipped.size) }
  entries = sheet.rows.map(row => row.entry)
  Ledger { facility: facility_of(name, in_order(entries), today), skipped: sheet.skipped.size }
}

// Shorter labels come first, so that unit 9 is before unit 10. Only entries that are the same can
// tie, so nothing is left of the order that the file had.
fn is_before(one: Entry, other: Entry) -> Bool {
  (place(one), details(one)) < (place(other), details(other))
}

fn place(entry: Entry) -> (Int, Str, Int, Int) {
  (entry.unit.char_count(), entry.unit, entry.moved_in, entry.review?.month else -1)
}

fn details(entry: Entry) -> (Int, Str, Int, Int, Int, Bool) {
  (
    Int(entry.unit_type),
    entry.tenant,
    entry.moved_out else -1,
    entry.rent,
    entry.review?.rent else 0,
    entry.is_special,
  )
}

fn in_order(entries: [Entry]) -> List<Entry> {
  claim is_permutation(result, entries) and result.sorted(is_before)

  var sorted: List<Entry> = entries
  sorted.sort_with(is_before)
  sorted
}

// The order of a file's rows never changes what the records are made from.
pub proof fn order_never_matters(one: [Entry], other: [Entry]) {
  require is_permutation(one, other)
  claim identical(in_order(one), in_order(other))
}

fn facility_of(name: Str, entries: [Entry], today: time.Date) -> Facility {
  claim result.origin == :own

  // The first month that's not on record is that of the latest move-in, or this one if it's sooner.
  spec this_month = today.year * 12 + today.month - 1
  claim result.records_end <= this_month
  claim every entry in entries { min(entry.moved_in / 30, this_month) <= result.records_end }
  claim any entry in entries { min(entry.moved_in / 30, this_month) == result.records_end }

  // No review is lost or repeated.
  claim result.units.sum(review_count) == entries.sum(reviews_in)

  latest = entries.map(entry => entry.moved_in).max() else panic("a file with no rows is refused")
  by_unit = entries.chunks_by(entry => entry.unit[..])
  proof sum_by_pieces(entries, by_unit, reviews_in)
  var units = List<Unit>()
  for at, rows in by_unit {
    invariant units.sum(review_count) == by_unit[..at].sum(done => done.sum(reviews_in))

    units.push(unit_of(rows))
  }

  // Today is a real date, so its 31st doesn't count as the next 1st.
  records_end = min(latest / days_in_month, today.year * 12 + today.month - 1)
  Facility { name, origin: :own, units, records_end }
}

spec fn reviews_in(entry: Entry) -> Int { Int(entry.review is not none) }

spec fn review_count(unit: Unit) -> Int { unit.tenancies.sum(tenancy => tenancy.reviews.size) }

fn unit_of(entries: [Entry]) -> Unit {
  claim review_count(result) == entries.sum(reviews_in)

  var unit = Unit(entries[0].unit, entries[0].unit_type)
  by_tenancy = entries.chunks_by(entry => entry.moved_in)
  proof sum_by_pieces(entries, by_tenancy, reviews_in)
  for at, rows in by_tenancy {
    invariant review_count(unit) == by_tenancy[..at].sum(done => done.sum(reviews_in))

    Entry { tenant, moved_in, moved_out, rent, is_special, .. } = rows[0]
    reviews = rows.filter_map(entry => entry.review)
    unit.let_to(Tenancy { tenant, moved_in, moved_out, rent, reviews, is_special })
  }

  unit
}
