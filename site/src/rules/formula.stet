// The short formulas that define calculated columns and the answer.
import scan { Scanner }
import unicode
import ./calculus
import ./readings { Mistake }

pub type Operator = add | subtract | multiply | divide | power
pub type Function = sqrt | ln | log | exp | sin | cos | tan | asin | acos | atan | abs | rad | deg

// A number keeps its spelling, so that the worked row can show it as it was typed. A `mean` is
// looked up by its column's symbol, as a name is, so no formula may use one symbol in both ways.
pub type Formula =
  | number(value: F64, text: Text)
  | pi
  | name(Text)
  | mean(Text)
  | negated(Formula)
  | call(Function, Formula)
  | joined(Formula, Operator, Formula)

// This bounds how deep a formula can be, and so every recursion over one.
const max_length = 200

const digits = ascii_set("0123456789")

pub fn parse(text: Str) -> Formula fails Mistake {
  if text.is_blank() { fail mistake("Write a formula.") }
  if text.char_count() > max_length {
    fail mistake("That's over {max_length} characters. Split it into two columns.")
  }

  var input = scan.new(text)
  _ = input.eat_token("=")
  formula = parse_sum(edit input)
  if input.skip_to_token() is not none { fail unexpected(input) }
  formula
}

fn parse_sum(edit input: Scanner) -> Formula fails Mistake {
  var formula = parse_product(edit input)
  loop {
    operator: Operator = if input.eat_token("+") {
      :add
    } else if eat_any(edit input, ["-", "−"]) {
      :subtract
    } else {
      return formula
    }

    formula = :joined(formula, operator, parse_product(edit input))
  }
}

fn parse_product(edit input: Scanner) -> Formula fails Mistake {
  var formula = parse_signed(edit input)
  loop {
    operator: Operator = if eat_any(edit input, ["*", "×", "·"]) {
      :multiply
    } else if eat_any(edit input, ["/", "÷"]) {
      :divide
    } else {
      return formula
    }

    formula = :joined(formula, operator, parse_signed(edit input))
  }
}

// A power binds more tightly than a minus sign, so -x^2 is -(x^2), as on paper.
fn parse_signed(edit input: Scanner) -> Formula fails Mistake {
  if eat_any(edit input, ["-", "−"]) { return :negated(parse_signed(edit input)) }

  base = parse_operand(edit input)
  if eat_any(edit input, ["^", "**"]) { return :joined(base, :power, parse_signed(edit input)) }
  if input.eat_token("²") { return :joined(base, :power, :number(2.0, "2")) }
  if input.eat_token("³") { return :joined(base, :power, :number(3.0, "3")) }
  base
}

fn parse_operand(edit input: Scanner) -> Formula fails Mistake {
  next = input.skip_to_token() else fail mistake("The formula stops too soon.")
  if next.is_digit() or next == '.' { return parse_number(edit input) }
  if input.eat("(") { return parse_bracketed(edit input) }

  word = input.eat_chars_while(is_name_char)
  if word.is_empty() {
    fail mistake("A number or a symbol is missing before “{input.rest}”.")
  }

  if word is "pi" | "π" { return :pi }
  if opens_mean(word, input) { return parse_mean(edit input) }
  function = Function.from_name(word) else {
    if not input.eat_token("(") { return :name(word) }
    fail mistake("There's no function called {word}. To multiply, write {word} * (…).")
  }

  if not input.eat_token("(") { fail mistake("Write {word} with brackets, as in {word}(x).") }
  :call(function, parse_bracketed(edit input))
}

// Without a bracket after it, mean is a symbol like any other, since a column may be called that.
fn opens_mean(word: Str, rest: Scanner) -> Bool {
  var ahead = copy rest
  word == "mean" and ahead.eat_token("(")
}

fn parse_mean(edit input: Scanner) -> Formula fails Mistake {
  _ = input.eat_token("(")
  _ = input.skip_to_token()
  symbol = input.eat_chars_while(is_name_char)
  if input.skip_to_token() is none { fail mistake("A closing bracket is missing.") }
  if is_name(symbol) and input.eat(")") { return :mean(symbol) }
  fail mistake(
    "mean takes just one column's symbol, as in mean(x). To average a formula, give it a column."
  )
}

fn parse_bracketed(edit input: Scanner) -> Formula fails Mistake {
  formula = parse_sum(edit input)
  if input.skip_to_token() is none { fail mistake("A closing bracket is missing.") }
  if not input.eat(")") { fail unexpected(input) }
  formula
}

fn parse_number(edit input: Scanner) -> Formula fails Mistake {
  claim if succeeds {
    result is :number(value, typed) and identical(typed.to_float(), some(value))
  }

  text = eat_numeral(edit input)
  :number(text.to_float() else fail mistake("“{text}” isn't a number."), text)
}

// An e is only part of the number if digits follow, since e may also be a symbol.
fn eat_numeral(edit input: Scanner) -> Text {
  start = input.offset()
  _ = input.eat_chars_while(c => c.is_digit() or c == '.')
  var ahead = copy input
  if ahead.eat("e") or ahead.eat("E") {
    _ = ahead.eat("-") or ahead.eat("+")
    if not ahead.eat_while(digits).is_empty() { input = ahead }
  }

  input.text_since(start)
}

fn eat_any(edit input: Scanner, spellings: [Str]) -> Bool {
  spellings.any(spelling => input.eat_token(spelling))
}

fn unexpected(input: Scanner) -> Mistake {
  match input.peek() {
    some(')') => mistake("There's a closing bracket too many.")
    some(c) if c == '(' or is_name_char(c) => mistake("Put * before “{input.rest}” to multiply.")
    else => mistake("“{input.rest}” can't be read as part of a formula.")
  }
}

fn mistake(message: Str) -> Mistake { Mistake { message } }

fn is_name_char(c: Char) -> Bool { unicode.is_letter(c) or c.is_digit() or c == '_' }

// Whether a formula would read this as one name.
pub fn is_name(text: Str) -> Bool {
  parsed = parse(text) catch _ { return false }
  parsed == :name(text)
}

// Returns the names that it uses, each once, whether bare or in a mean.
pub fn Formula.names(self) -> List<Text> {
  claim every name: Text { result.has(name) == calculus.mentions(self, name) }

  match self {
    :number(_, _) | :pi => []
    :name(name) | :mean(name) => [name]
    :negated(inner) | :call(_, inner) => inner.names()
    :joined(left, _, right) => {
      first = left.names()
      first + right.names().filter(name => not first.has(name))
    }
  }
}

// Whether this name or mean is in it.
pub fn Formula.has(self, leaf: Formula) -> Bool {
  claim if leaf is :name(name) { result == calculus.uses(self, name, false) }
  claim if leaf is :mean(name) { result == calculus.averages(self, name) }

  match self {
    :number(_, _) | :pi => false
    :name(name) => leaf is :name(wanted) and name == wanted
    :mean(name) => leaf is :mean(wanted) and name == wanted
    :negated(inner) | :call(_, inner) => inner.has(leaf)
    :joined(left, _, right) => left.has(leaf) or right.has(leaf)
  }
}

// Returns the names that it takes the mean of, each once.
pub fn Formula.averaged(self) -> List<Text> {
  claim every name: Text { result.has(name) == calculus.averages(self, name) }

  @names().filter(name => @has(:mean(name)))
}

// Changes a name wherever a formula's text uses it, and leaves the rest as it was typed.
pub fn renamed(text: Str, from: Str, to: Str) -> Text {
  var input = scan.new(text), output = ""
  while input.peek() is some(c) {
    if c.is_digit() or c == '.' {
      output.add(eat_numeral(edit input))
    } else if is_name_char(c) {
      word = input.eat_chars_while(is_name_char)
      output.add(if word == from and not opens_mean(word, input) { to } else { word })
    } else {
      output.push_char(c)
      _ = input.eat("{c}")
    }
  }

  output
}
