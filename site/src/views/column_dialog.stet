// The dialog that adds or changes a column.
import widgets/dialog
import ../bench
import ../rules/column_form { ColumnForm, Sort }
import ../rules/experiment { Column }
import ../rules/wording
import ./formula_field { FormulaField }
import ./hinted_field { HintedField }

// The form that's open, and the edition of the notebook that it was filled from.
var opened: (ColumnForm, Int)? = none

pub fn add_column(sort: Sort) { @opened = (ColumnForm { sort }, bench.edition) }

pub fn edit_column(id: Int) {
  bench.keep_draft()
  column = bench.lab.column(id) else return
  @opened = (ColumnForm.of(bench.lab, column), bench.edition)
}

pub view ColumnDialog() {
  if @opened is some((start, edition)) and edition == bench.edition {
    <Editor start={start} on.close={@opened = none}/>
  }
}

view Editor(start: ColumnForm, on.close) {
  var form = start
  var problem: Text? = none
  live is_new = start.id is none
  live title = if @is_new { "Add a {start.sort.noun}" } else { "Change {start.symbol}" }
  live others = bench.lab.columns.filter(column => column.id != start.id)

  fn save() {
    filled = copy @form
    bench.change(lab => filled.save(edit lab)) catch mistake {
      @problem = mistake.message

      // The form may be taller than the screen, and the message is just above its buttons.
      Window.scroll_into_view("column-buttons")
      return
    }

    on.close()
  }

  fn delete(id: Int) {
    bench.change(lab => lab.remove_column(id))
    bench.offer_undo("Deleted {start.symbol}.")
    on.close()
  }

  <dialog.AlertDialog aria-label={@title} on.close={on.close()}>
    <form on.submit={save()} on.input={@problem = none}>
      <h2>{@title}</h2>
      <div class="field-row">
        <label>"Symbol" <input autofocus autocapitalize="off" value={edit @form.symbol}/></label>
        <label>
          "Unit"
          if @form.joining(bench.lab) is some(other) {
            <input disabled value={other.unit}/>
          } else {
            <input autocapitalize="off" value={edit @form.unit}/>
          }
        </label>
        <label class="roomy">"Name" <input placeholder="Optional" value={edit @form.label}/></label>
      </div>
      if start.sort == :formula {
        <FormulaField text={edit @form.formula} symbols={@others.map(column => column.symbol)}/>
      } else {
        <InstrumentFields form={edit @form}/>
      }
      if @problem is some(message) {
        <p class="alert danger" role="alert">{message}</p>
      }
      <footer id="column-buttons">
        if start.id is some(id) {
          <button type="button" class="ghost danger leading" on.click={delete(id)}>"Delete"</button>
        }
        <button type="button" on.click={on.close()}>"Cancel"</button>
        <button class="primary">
          if @is_new { "Add" } else { "Save" }
        </button>
      </footer>
    </form>
  </dialog.AlertDialog>
}

view InstrumentFields(edit form: ColumnForm) {
  <InstrumentChoice form={edit @form}/>
  if @form.joining(bench.lab) is some(other) {
    <TakenSettings key="{other}" other={other}/>
  } else {
    <Settings form={edit @form}/>
  }
  <p class="hint">"A given value, such as a 5% resistor, is measured once with a division of 0."</p>
  if @form.sort == :constant {
    <HintedField
      label="Readings"
      hint="Put a space between repeats. Every row shares this one measurement."
      text={edit @form.cell}
    />
  }
}

view InstrumentChoice(edit form: ColumnForm) {
  live others = bench.lab.columns.filter(it => it.id != @form.id and it.instrument() is not none)
  live chosen = bench.lab.column(@form.same_as)
  live sharing = wording.listed(@others.filter(it => @chosen?.shares_with(it) == true))

  <label>
    "Same instrument as"
    <select aria-label="Same instrument as" aria-describedby="sharing" value={edit @form.same_as}>
      <option value="">"An instrument of its own"</option>
      for other in @others { <option value={other.id}>{other.symbol}</option> }
    </select>
    <small id="sharing">
      if @chosen is none {
        "Columns that are read on one instrument share its errors."
      } else if @form.joining(bench.lab) is none {
        "Changing the unit, division, zero error or accuracy changes it in {@sharing} too."
      } else {
        "It takes the unit, division, zero error and accuracy of {@sharing}. "
        "Once it has joined, you can change them here."
      }
    </small>
  </label>
}

// Joining changes no other column. What was typed is still in the form, if the choice is taken
// back.
view TakenSettings(other: Column) {
  var taken = ColumnForm.of(bench.lab, other)

  <Settings form={edit @taken} disabled={true}/>
}

view Settings(edit form: ColumnForm, disabled: Bool = false) {
  <div class="field-row">
    <HintedField
      label="Smallest division"
      hint="The finest step on the scale or display, in the same unit."
      disabled={disabled}
      text={edit @form.division}
    />
    <HintedField
      label="Zero error"
      hint="What it shows when it should show 0. This is taken off each reading."
      placeholder="0"
      disabled={disabled}
      text={edit @form.zero_error}
    />
  </div>
  <div class="field-row">
    <HintedField
      label="Percent accuracy"
      hint="The ± on its label, as a percent of the reading."
      placeholder="0"
      disabled={disabled}
      text={edit @form.percent}
    />
    <HintedField
      label="Fixed accuracy"
      hint="A ± that's the same at any reading, in the same unit."
      placeholder="0"
      disabled={disabled}
      text={edit @form.fixed}
    />
  </div>
}
