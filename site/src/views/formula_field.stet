// A field for a formula, which shows how it's being read.
import ../rules/formula { Function }
import ./degrees_warning { DegreesWarning }
import ./hinted_field { HintedField }
import ./math { Math, MeanOf, Symbol }

const hint = "Use + - * / ^, brackets, pi, {Function.all.map(it => it.name).join(", ")}. "
  + "log is to base 10, angles are in radians, and units aren't converted."

const mean_hint =
  "For a column that changes from row to row, mean(x) is its average, and needs no graph."

// There's a button for each of `symbols`, since some can't be typed on every keyboard. `varying`
// has the columns whose mean may be used, or is none if the formula can't have a mean.
pub view FormulaField(edit text: Text, symbols: [Text], varying: List<Text>? = none) {
  live full_hint = if varying is none { hint } else { "{hint} {mean_hint}" }
  live parsed: formula.Formula? = formula.parse(@text) catch _ { none }

  fn append(symbol: Str) {
    @text += symbol
    Window.focus("formula")
    Window.place_caret("formula", @text)
  }

  <HintedField id="formula" class="code" label="Formula" hint={@full_hint} text={edit @text}/>
  <div class="symbols">
    for symbol in symbols {
      <button
        type="button"
        class="small"
        aria-label="Add {symbol} to the formula"
        on.click={append(symbol)}
      >
        <Symbol name={symbol}/>
      </button>
    }
    for symbol in varying else [] {
      <button
        type="button"
        class="small"
        aria-label="Add mean({symbol}) to the formula"
        on.click={append("mean({symbol})")}
      >
        <span><MeanOf name={symbol}/></span>
      </button>
    }
  </div>
  <p class="preview">
    if @parsed is some(found) {
      <Math formula={found}/>
    } else {
      <small>"Once it's complete, it's set out here."</small>
    }
  </p>
  <DegreesWarning text={@text}/>
}
