// The dialog that says what the experiment is to find.
import icons { Icon }
import widgets/dialog
import ../bench
import ../rules/experiment { Goal }
import ../rules/goal
import ../rules/readings
import ./formula_field { FormulaField }
import ./hinted_field { HintedField }

pub view GoalButton() {
  var is_open = false

  <button class="small" on.click={@is_open = true}>
    <Icon name={icons.pencil}/>"What to find"
  </button>
  if @is_open {
    <GoalDialog start={bench.lab.goal} on.close={@is_open = false}/>
  }
}

view GoalDialog(start: Goal, on.close) {
  var draft = start
  var accepted = start.accepted?.without_exponent() else ""
  var problem: Text? = none
  live columns = bench.lab.columns.map(it => it.symbol)
  live symbols = goal.line_names() + @columns.filter(it => bench.found.sheet.plan.shared.has(it))
  live varying = @columns.filter(it => not bench.found.sheet.plan.shared.has(it))

  // The form may be taller than the screen, and the message is just above its buttons.
  fn refuse(message: Str) {
    @problem = message
    Window.scroll_into_view("goal-buttons")
  }

  fn save() {
    _ = goal.parse(@draft.formula, bench.lab.columns) catch mistake {
      refuse(mistake.message)
      return
    }

    number = readings.parse_number(@accepted)
    if number is none and not @accepted.is_blank() {
      refuse("Give the accepted value as a number such as 9.81 or 2e11, or leave it blank.")
      return
    }

    typed = Goal {
      symbol: @draft.symbol.trim(),
      unit: @draft.unit.trim(),
      formula: @draft.formula.trim(),
      accepted: number,
    }

    bench.change(lab => lab.goal = typed)
    on.close()
  }

  <dialog.AlertDialog aria-label="What to find" on.close={on.close()}>
    <form on.submit={save()} on.input={@problem = none}>
      <h2>"What to find"</h2>
      <div class="field-row">
        <label>"Symbol" <input autofocus autocapitalize="off" value={edit @draft.symbol}/></label>
        <label>"Unit" <input autocapitalize="off" value={edit @draft.unit}/></label>
      </div>
      <FormulaField text={edit @draft.formula} symbols={@symbols} varying={@varying}/>
      <HintedField
        label="Accepted value"
        hint="A value from a handbook to compare with, if you have one."
        text={edit @accepted}
      />
      if @problem is some(message) { <p class="alert danger" role="alert">{message}</p> }
      <footer id="goal-buttons">
        <button type="button" on.click={on.close()}>"Cancel"</button>
        <button class="primary">"Save"</button>
      </footer>
    </form>
  </dialog.AlertDialog>
}
