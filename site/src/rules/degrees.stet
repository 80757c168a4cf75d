// Warns of a formula that takes the sine, cosine or tangent of an angle in degrees. Units are only
// labels, but that's too easy a slip to let pass.
import ./experiment { Column }
import ./formula { Formula }

// The second and third are what some keyboards offer in place of a degree sign.
const degree_units: List<Text> = ["°", "º", "˚", "deg", "degree", "degrees"]

pub fn warning(text: Str, columns: [Column]) -> Text? {
  parsed = formula.parse(text) catch _ { return none }
  in_degrees = columns.filter(it => degree_units.has(it.unit.lower_ascii()))
  angle = try in_degrees.first_where(column => takes_as_radians(parsed, column.symbol))
  written = if parsed.has(:mean(angle.symbol)) { "mean({angle.symbol})" } else { angle.symbol }
  "{angle.symbol} is in degrees, so write rad({written})."
}

fn takes_as_radians(part: Formula, symbol: Text) -> Bool {
  match part {
    :call(:sin | :cos | :tan, angle) => leaves_in_degrees(angle, symbol)
    :call(_, inner) | :negated(inner) => takes_as_radians(inner, symbol)
    :joined(left, _, right) => takes_as_radians(left, symbol) or takes_as_radians(right, symbol)
    else => false
  }
}

// A factor such as pi / 180 converts what it multiplies, but not what it's added to.
fn leaves_in_degrees(angle: Formula, symbol: Text) -> Bool {
  match angle {
    :name(name) | :mean(name) => name == symbol
    :number(_, _) | :pi | :call(:rad, _) => false
    :call(_, inner) | :negated(inner) => leaves_in_degrees(inner, symbol)
    :joined(left, :add | :subtract, right) =>
      leaves_in_degrees(left, symbol) or leaves_in_degrees(right, symbol)
    :joined(left, _, right) => (leaves_in_degrees(left, symbol) and not converts(right))
      or (leaves_in_degrees(right, symbol) and not converts(left))
  }
}

fn converts(angle: Formula) -> Bool {
  match angle {
    :pi | :call(:rad, _) => true
    :call(_, inner) | :negated(inner) => converts(inner)
    :joined(left, _, right) => converts(left) or converts(right)
    else => false
  }
}
