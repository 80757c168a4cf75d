// Checks the formula that's typed under What to find.
import ./calculus
import ./experiment { Column }
import ./formula { Formula }
import ./readings { Mistake }
import ./worksheet

// The formula can use each of these by its name, so no column may have that name.
pub type LinePart = slope | intercept

pub fn line_names() -> List<Text> { LinePart.all.map(part => "{part.name}") }

pub fn is_from_line(name: Str) -> Bool { LinePart.from_name(name) is not none }

// Parses the formula for the answer, which can only use the mean of what changes from row to row.
pub fn parse(text: Str, columns: [Column]) -> Formula fails Mistake {
  claim if succeeds {
    formula.parse(text) returns parsed and identical(result, parsed)
  }

  // A symbol stands for its mean throughout the formula, or nowhere in it.
  claim if succeeds {
    every name: Text {
      if calculus.averages(result, name) {
        not (is_from_line(name) or calculus.uses(result, name, false))
      }
    }
  }

  symbols = columns.map(column => column.symbol) + line_names()
  parsed = worksheet.parse_among(text, symbols)
  plan = worksheet.plan_for(columns)
  for name in parsed.names() {
    if plan.why_broken(name) is some(message) { fail Mistake { message } }
    varies = not (is_from_line(name) or plan.shared.has(name))
    if varies and parsed.has(:name(name)) {
      fail Mistake {
        message: "{name} isn't the same in every row. Plot it and use the slope, or write mean({name}).",
      }
    }

    if not varies and parsed.has(:mean(name)) {
      fail Mistake {
        message: "{name} doesn't change from row to row, so it has no mean. Write just {name}.",
      }
    }
  }

  parsed
}
