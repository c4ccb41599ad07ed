// Why a file wasn't opened.

pub const most_rows = 30_000
const most_listed = 10

// What's wrong with a row by itself.
pub data BadRow { reason: Text }

// `line` counts from 1, at the top of the file.
pub data Problem { line: Int, reason: Text }

pub type Refusal =
  | not_text
  | empty
  | too_many_rows
  | no_tenancies(skipped: Int)
  | bad_lines(listed: List<Problem>, unlisted: Int)

// A line that has several problems is listed once, for the first that was found.
pub fn Refusal.of(problems: [Problem]) -> Refusal {
  var firsts = List<Problem>()
  for problem in problems.sorted_by(problem => problem.line) {
    if firsts.last()?.line != problem.line { firsts.push(problem) }
  }

  listed = min(firsts.size, most_listed)
  :bad_lines(firsts[..listed], firsts.size - listed)
}

pub fn Refusal.sentences(self) -> List<Text> {
  match self {
    :not_text => ["It couldn't be read as text. In a spreadsheet, save it as CSV UTF-8."]
    :empty => ["The file is empty."]
    :too_many_rows => ["It has more than {most_rows.with_commas()} rows, which is the limit."]
    :no_tenancies(0) => ["It has no tenancies below its headings."]
    :no_tenancies(skipped) => [
      "It has no tenancies of the five sizes, and {skipped.with_noun("row")} of other sizes.",
    ]
    :bad_lines(listed, unlisted) => {
      var lines = listed.map(problem => Text("Line {problem.line}: {problem.reason}"))
      if unlisted > 0 { lines.push("And {unlisted.with_noun("more bad line")}.") }
      lines
    }
  }
}

test "the first ten bad lines are listed in order, and the rest are counted" {
  (count, last) =
    each((10, "Line 10: a"), (11, "And 1 more bad line."), (1_210, "And 1,200 more bad lines."))
  problems =
    ["a", "b"].flat_map(reason => List.filled_by(count, i => Problem { line: count - i, reason }))
  said = Refusal.of(problems).sentences()
  expect said[..10] == List.filled_by(10, i => Text("Line {i + 1}: a"))
  expect said.last() == last and said.size == min(count, 11)
}
