import ./files { ames, complaints, headings }
import ./samples { Few }
import ./units { Review }

// The first of the rows is on line 2.
fn file_of(rows: [Str]) -> Text { "{headings},special\n{rows.join("\n")}" }

test "a unit has one size, even if the other would be skipped" {
  expect complaints(file_of([ames, "A1,{each("5x5", "10x30")},Boyd,2024-08-21,,99,,"]))
    == ["Line 3: This unit has two sizes, since it's 10×10 on line 2."]
}

test "a tenant may come on the day that another goes, and not before" {
  expect complaints(file_of([ames, "A1,10x10,Boyd,2024-06-11,,99,,"])).is_empty()
  expect complaints(file_of([ames, "A1,10x10,Boyd,2024-06-10,,99,,"]))
    == ["Line 3: This tenancy overlaps the one on line 2."]
}

test "a long tenancy overlaps all those inside it" {
  long = "A1,10x10,Cruz,2020-01-01,{each("", "2030-01-01")},99,,"
  expect complaints(file_of([ames, "A1,10x10,Boyd,2024-08-21,,99,,", long]))
    == [2, 3].map(line => Text("Line {line}: This tenancy overlaps the one on line 4."))
}

test "a tenancy's rows have to agree" {
  (from, to, column) =
    each(("Ames", "Amis", "tenant"), ("2024-06-11", "", "moved_out"), ("89", "95", "rent"))
  expect complaints(file_of([ames, ames.replace("2024-03", "2024-04").replace(from, to)]))
    == ["Line 3: It has the unit and move-in of line 2, but another {column}."]
}

test "a tenancy's rows agree on whether it's marked, however that's written" {
  later = ames.replace("2024-03", "2024-04")
  (one, other) = each(("yes", ""), ("no", "yes"))
  expect complaints(file_of(["{ames},{one}", "{later},{other}"]))
    == ["Line 3: It has the unit and move-in of line 2, but only one of them is marked special."]
  expect complaints(file_of(["{ames},yes", "{later},YES"])).is_empty()
  expect complaints(file_of(["{ames},no", "{later},"])).is_empty()
}

test "a review's month isn't repeated, even at the same rent" {
  expect complaints(file_of([
    ames,
    ames.replace("2024-03", "2024-04"),
    ames.replace("95", each("95", "96")),
  ])) == ["Line 4: The review in 2024-03 is already on line 2."]
}

// The makings of a row. Each part has few values, so that rows often meet.
type Twist = plain | other_size | other_tenant | other_rent | marked
data Draft { unit: Bool, moved_in: Few, stay: Few, review: Few, twist: Twist }

fn entry_of(draft: Draft) -> Entry {
  Entry {
    unit: if draft.unit { "A" } else { "B" },
    unit_type: if draft.twist == :other_size { :room } else { :locker },
    tenant: if draft.twist == :other_tenant { "Ames" } else { "Boyd" },
    moved_in: draft.moved_in,
    moved_out: if draft.stay == 0 { none } else { Int(draft.moved_in) + draft.stay },
    rent: if draft.twist == :other_rent { 90 } else { 80 },
    review: if draft.review == 0 { none } else { Review { month: draft.review, rent: 99 } },
    is_special: draft.twist == :marked,
  }
}

// This is written from the words of README.md.
fn can_both_be_true(a: Entry, b: Entry) -> Bool {
  if a.unit != b.unit { return true }
  if a.unit_type != b.unit_type { return false }
  if a.moved_in != b.moved_in {
    return (a.moved_out else 99) <= b.moved_in or (b.moved_out else 99) <= a.moved_in
  }

  Entry { ..a, review: none } == Entry { ..b, review: none }
    and (a.review is none or a.review?.month != b.review?.month)
}

test "there's a clash just when two rows can't both be true, and it's on one of those" (
  drafts: List<Draft>,
) {
  for count in 0..=min(drafts.size, 8) {
    rows = List.filled_by(count, line => Row { line, entry: entry_of(drafts[line]) })
    at_fault = rows.filter(row => {
      rows.any(other => other.line != row.line and not can_both_be_true(row.entry, other.entry))
    })

    found = clashes(Sheet { rows })
    expect found.is_empty() == at_fault.is_empty()
    expect found.all(problem => at_fault.any(row => row.line == problem.line))
  }
}
