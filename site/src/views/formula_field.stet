// A field for a formula, which shows how it's being read.
import ../bench
import ../rules/column_form
import ../rules/formula { Function }
import ./hinted_field { HintedField }
import ./math { Math, Symbol }

const hint = "Use + - * / ^, brackets, pi, {Function.all.map(it => it.name).join(", ")}. "
  + "log is to base 10, angles are in radians, and units aren't converted."

// There's a button for each of `symbols`, since some can't be typed on every keyboard.
pub view FormulaField(edit text: Text, symbols: [Text]) {
  live parsed: formula.Formula? = formula.parse(@text) catch _ { none }

  fn append(symbol: Str) {
    @text += symbol
    Window.focus("formula")
    Window.place_caret("formula", @text)
  }

  <HintedField id="formula" class="code" label="Formula" hint={hint} text={edit @text}/>
  <div class="symbols">
    for symbol in symbols {
      <button
        type="button"
        class="small"
        aria-label="Add {symbol} to the formula"
        on.click={append(symbol)}
      >
        <Symbol name={symbol}/>
      </button>
    }
  </div>
  <p class="preview">
    if @parsed is some(found) {
      <Math formula={found}/>
    } else {
      <small>"Once it's complete, it's set out here."</small>
    }
  </p>
  if column_form.degrees_warning(@text, bench.lab.columns) is some(warning) {
    <p class="alert warning">{warning}</p>
  }
}
