// The panel that the student types into.
import icons { Icon }
import ../bench
import ./column_dialog { add_column }
import ./constants { Constants }
import ./readings_table { ReadingsTable }
import ./retakes { Exclusions, Retakes }

pub view Observations() {
  <section class="panel" aria-label="Observations">
    <header>
      <h2>"Observations"</h2>
      <button class="small" on.click={add_column(:reading)}>
        <Icon name={icons.plus}/>"Readings"
      </button>
      <button class="small" on.click={add_column(:constant)}>
        <Icon name={icons.plus}/>"Measured once"
      </button>
      <button class="small" on.click={add_column(:formula)}>
        <Icon name={icons.plus}/>"Formula"
      </button>
    </header>
    if not bench.found.sheet.plan.shared.is_empty() { <Constants/> }
    if bench.found.sheet.plan.shared.size < bench.lab.columns.size { <ReadingsTable/> }
    if bench.lab.reading_ids().is_empty() {
      <div class="empty">
        <Icon name={icons.ruler}/>
        <p>
          "Add a column for each instrument that you read, with its smallest division and zero error."
        </p>
        <button class="primary" on.click={add_column(:reading)}>"Add a column of readings"</button>
      </div>
    } else {
      <p class="hint screen-only">
        "Put a space between repeats, as in 20.1 20.3. Enter goes to the next reading."
      </p>
    }
    <Retakes/>
    <Exclusions/>
  </section>
}
