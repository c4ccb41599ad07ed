// Catches a comma that should have been in quotes, since it moves the values after it.
import ./cells { is_split_amount, read_size }
import ./columns { Column, RawRow }
import ./refusal { BadRow }

const mend_commas = "Remove any extra comma, and put quotes around any value that has one."

// One stray comma can fail several of these, and their order decides which reason is given.
pub fn check_commas(row: RawRow, is_other_size: Bool) fails BadRow {
  if row.is_too_wide() {
    fail BadRow { reason: "It has more values than there are headings. {mend_commas}" }
  }

  // An amount that's split at its comma may only fill a blank that the row left off, so counting
  // the row's values isn't enough.
  for column in [Column.rent, Column.new_rent] {
    (amount, next) = (row.under(column), row.after(column))
    if is_split_amount(amount, next) {
      fail BadRow {
        reason: "Under {column.name}, \"{amount},{next}\" looks split at its comma. "
          + "Put quotes around an amount with a comma, or write a real $1 as 1.00.",
      }
    }
  }

  // A comma may have moved another value under size, and skipping that row would show its unit as
  // empty.
  if is_other_size and row.find(read_size) is some(size) {
    fail BadRow {
      reason: "It has {size.label} in another column, and not under size. {mend_commas}",
    }
  }
}
