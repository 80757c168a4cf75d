// The readings that are worth taking again, and those that the student has excluded.
import icons { Icon }
import ../bench
import ../rules/repeats { Repeat }
import ../rules/rounding { plain }
import ../rules/suspects { Stray }
import ../rules/wording
import ./cells

pub view Retakes() {
  found = bench.found

  if found.strays.is_empty() and found.odd_cells.is_empty() { return }

  <section class="retakes" aria-label="Worth taking again">
    <h3>
      <Icon name={icons.triangle_alert}/>
      "Worth taking again "
      <small>"Each stays in the fit until you exclude it."</small>
    </h3>
    <ul>
      for stray in found.strays key stray.row { <StrayRow stray={stray}/> }
      for odd in found.odd_cells key key_of(odd.repeat) {
        match odd.rest {
          :several(mean) => <OddRepeat repeat={odd.repeat} others_mean={mean}/>
          :one(other) => <OddPair first={odd.repeat} second={other}/>
        }
      }
    </ul>
  </section>
}

view StrayRow(stray: Stray) {
  row = stray.row
  gap = wording.with_unit(
    plain(stray.gap.abs(), figures: 2),
    bench.lab.column(bench.lab.graph.y)?.unit else "",
  )
  side = if stray.gap > 0.0 { "above" } else { "below" }

  <li>
    <p>
      "Row {row + 1} is {gap} {side} the line through the others"
      if stray.expected > 0.0 {
        ", where about {plain(stray.expected, figures: 1)} would be usual"
      }
      "."
    </p>
    if bench.lab.reading_ids().first() is some(id) {
      <button
        class="small"
        aria-label="Retake row {row + 1}"
        on.click={Window.focus(cells.field_id(id, row))}
      >
        "Retake"
      </button>
    }
    <button
      class="small"
      aria-label="Exclude row {row + 1}"
      on.click={bench.change(lab => lab.set_excluded(row, true))}
    >
      "Exclude"
    </button>
  </li>
}

view OddRepeat(repeat: Repeat, others_mean: F64) {
  mean = wording.with_spare_figures(others_mean, (repeat.reading.value - others_mean).abs())

  <li>
    <p>"{name_of(repeat)} is far from its other repeats, which average {mean}."</p>
    <RetakeButton repeat={repeat} name={name_of(repeat)}/>
    <ExcludeButton repeat={repeat} label="Exclude"/>
  </li>
}

view OddPair(first: Repeat, second: Repeat) {
  name = in_row(first.column.symbol, first.row)

  <li>
    <p>"The two readings of {name} disagree: {first.reading.text} and {second.reading.text}."</p>
    <RetakeButton repeat={first} name={name}/>
    <ExcludeButton repeat={first} label="Exclude {first.reading.text}"/>
    <ExcludeButton repeat={second} label="Exclude {second.reading.text}"/>
  </li>
}

view RetakeButton(repeat: Repeat, name: Str) {
  <button class="small" aria-label="Retake {name}" on.click={Window.focus(place_of(repeat))}>
    "Retake"
  </button>
}

view ExcludeButton(repeat: Repeat, label: Str) {
  <button
    class="small"
    aria-label="Exclude {name_of(repeat)}"
    on.click={bench.change(lab => repeats.set_excluded(edit lab, repeat, true))}
  >
    {label}
  </button>
}

pub view Exclusions() {
  live left_out = repeats.excluded(bench.lab)

  if @left_out.is_empty() and not bench.lab.rows.any(row => row.is_excluded) { return }
  <ul class="exclusions" aria-label="Excluded">
    for at, row in bench.lab.rows key at {
      if not row.is_excluded { continue }
      <Exclusion name="Row {at + 1}" on.restore={bench.change(lab => lab.set_excluded(at, false))}/>
    }
    for repeat in @left_out key key_of(repeat) {
      <Exclusion
        name={name_of(repeat)}
        on.restore={bench.change(lab => repeats.set_excluded(edit lab, repeat, false))}
      />
    }
  </ul>
}

view Exclusion(name: Str, on.restore) {
  <li>
    <p>"{name} is excluded."</p>
    <button class="ghost small" aria-label="Put back {name}" on.click={on.restore()}>
      "Put back"
    </button>
  </li>
}

fn name_of(repeat: Repeat) -> Text {
  in_row("{repeat.column.symbol} = {repeat.reading.text}", repeat.row)
}

fn in_row(name: Str, row: Int?) -> Text {
  if row is some(at) { "{name} in row {at + 1}" } else { name }
}

fn place_of(repeat: Repeat) -> HtmlName { cells.field_id(repeat.column.id, repeat.row) }

// Each reading has buttons of its own. One that passed to the next reading would take the second
// half of a double click, which the page ignores on a new button.
fn key_of(repeat: Repeat) -> Text { "{place_of(repeat)}-{repeat.position}" }
