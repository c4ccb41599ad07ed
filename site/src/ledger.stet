// Turns an owner's file into a facility's records, or refuses all of it.
import ./calendar { days_in_month }
import ./clashes { clashes }
import ./facility { Facility }
import ./refusal { Refusal }
import ./sheet { Entry, read_sheet }
import ./units { Tenancy, Unit }

// `skipped` is how many rows were of other sizes.
pub data Ledger { facility: Facility, skipped: Int }

pub fn read_ledger(name: Str, text: Str) -> Ledger fails Refusal {
  sheet = read_sheet(text)
  problems = sheet.problems + clashes(sheet)
  if not problems.is_empty() { fail Refusal.of(problems) }
  if sheet.rows.is_empty() { fail Refusal.no_tenancies(sheet.skipped.size) }
  entries = sheet.rows.map(row => row.entry)
  Ledger { facility: facility_of(name, in_order(entries)), skipped: sheet.skipped.size }
}

// Shorter labels come first, so that unit 9 is before unit 10. Only entries that are the same can
// tie, so nothing is left of the order that the file had.
fn in_order(entries: [Entry]) -> List<Entry> {
  entries.sorted_by(
    entry => (
      (entry.unit.char_count(), entry.unit[..], entry.moved_in, entry.review?.month else -1),
      (
        Int(entry.unit_type),
        entry.tenant[..],
        entry.moved_out else -1,
        entry.rent,
        entry.review?.rent else 0,
      ),
    )
  )
}

fn facility_of(name: Str, entries: [Entry]) -> Facility {
  latest = entries.map(entry => entry.moved_in).max() else panic("a file with no rows is refused")
  units = entries.chunks_by(entry => entry.unit[..]).map(unit_of)
  Facility { name, origin: :own, units, records_end: latest / days_in_month }
}

fn unit_of(entries: [Entry]) -> Unit {
  var unit = Unit(entries[0].unit, entries[0].unit_type)
  for rows in entries.chunks_by(entry => entry.moved_in) {
    Entry { tenant, moved_in, moved_out, rent, .. } = rows[0]
    reviews = rows.filter_map(entry => entry.review)
    unit.let_to(Tenancy { tenant, moved_in, moved_out, rent, reviews })
  }

  unit
}
