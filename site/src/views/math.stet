// Typesets a formula as it would be written on paper.
import ../rules/formula { Formula }
import ../rules/rounding

// What follows an underscore is a subscript.
pub view Symbol(name: Str) {
  (base, subscript) = name.cut('_')

  <var>
    {base}
    if subscript is some(lowered) { <sub>{lowered}</sub> }
  </var>
}

pub view MeanOf(name: Str) {
  "mean("
  <Symbol name={name}/>
  ")"
}

// A name that's in `values`, or its mean, is replaced by its value.
pub view Math(formula: Formula, values: Map<Text, Text> = Map()) {
  <span class="math"><Part formula={formula} values={values} least={:sum}/></span>
}

// How tightly a part holds together, from the loosest.
type Binding = sum | product | fraction | power | whole

fn binding(formula: Formula, values: Map<Text, Text>) -> Binding {
  match formula {
    :joined(_, :add | :subtract, _) | :negated(_) => :sum
    :joined(_, :multiply, _) => :product
    :joined(_, :divide, _) => :fraction
    :joined(_, :power, _) => :power
    :name(name) | :mean(name) if rounding.needs_brackets(values.get(name) else "") => :sum
    else => :whole
  }
}

// A part gets brackets if it's looser than `least`.
view Part(formula: Formula, values: Map<Text, Text>, least: Binding) {
  is_bracketed = Int(binding(formula, values)) < Int(least)

  if is_bracketed { "(" }
  match formula {
    :number(_, text) => "{text}"
    :pi => "π"
    :name(name) => if values.get(name) is some(value) { {value} } else { <Symbol name={name}/> }
    :mean(name) => if values.get(name) is some(value) { {value} } else { <MeanOf name={name}/> }
    :negated(inner) => {
      "−"
      <Part formula={inner} values={values} least={:product}/>
    }
    :call(function, inner) => {
      if function == :sqrt { "√(" } else { "{function.name}(" }
      <Part formula={inner} values={values} least={:sum}/>
      ")"
    }
    :joined(top, :divide, bottom) => <Fraction top={top} bottom={bottom} values={values}/>
    :joined(base, :power, power) => {
      <Part formula={base} values={values} least={:whole}/>
      <span class="sr-only">"^"</span>
      <sup><Part formula={power} values={values} least={:sum}/></sup>
    }
    :joined(left, :multiply, right) => {
      <Part formula={left} values={values} least={:product}/>
      " × "
      <Part formula={right} values={values} least={:product}/>
    }
    :joined(left, operator, right) => {
      <Part formula={left} values={values} least={:sum}/>
      if operator == :add { " + " } else { " − " }
      <Part formula={right} values={values} least={:product}/>
    }
  }
  if is_bracketed { ")" }
}

// The bar takes the place of brackets, which are kept for a screen reader.
view Fraction(top: Formula, bottom: Formula, values: Map<Text, Text>) {
  <span class="fraction">
    <span><span class="sr-only">"("</span><Part formula={top} values={values} least={:sum}/></span>
    <span class="sr-only">")/("</span>
    <span>
      <Part formula={bottom} values={values} least={:sum}/><span class="sr-only">")"</span>
    </span>
  </span>
}
