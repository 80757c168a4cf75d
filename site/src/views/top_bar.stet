// The experiment's title, and the commands for the notebook as a whole.
import icons { Icon }
import widgets/dialog
import widgets/menus
import ../bench
import ../rules/examples { Example }
import ../rules/notebook
import ./file_commands { FileCommands }
import ./method { MethodButton }

pub view TopBar() {
  <header class="top-bar">
    <div class="naming">
      <h1><Icon name={icons.flask_conical}/>"Lab Observation Table"</h1>
      if Example.all.any(example => example.experiment() == bench.lab) {
        <span class="hint">"A made-up example"</span>
      }
      <input
        aria-label="Title"
        placeholder="Untitled experiment"
        value={bench.draft_in(:title) else bench.lab.title}
        on.input={bench.type_in(:title, value)}
        on.keydown.enter={bench.keep_draft()}
      />
    </div>
    <div class="commands">
      <button
        class="ghost icon"
        aria-label="Undo last change"
        data-tip="Undo"
        disabled={not bench.can_undo}
        on.click={bench.undo()}
      >
        <Icon name={icons.undo_2}/>
      </button>
      <button
        class="ghost icon"
        aria-label="Redo"
        data-tip="Redo"
        disabled={not bench.can_redo}
        on.click={bench.redo()}
      >
        <Icon name={icons.redo_2}/>
      </button>
      <MethodButton/>
      <FileCommands/>
      <ExperimentsMenu/>
      <button class="primary" on.click={start_experiment()}>
        <Icon name={icons.plus}/>
        <span class="command-name">"New experiment"</span>
      </button>
    </div>
  </header>
}

view ExperimentsMenu() {
  <menus.Menu class="ghost">
    view label() {
      <Icon name={icons.notebook_text}/><span class="command-name">"Notebook"</span>
    }
    for at, lab in bench.book.experiments key at {
      <menus.RadioItem
        checked={at == bench.book.open_at}
        on.click={bench.change_book(book => book.turn_to(at))}
      >
        {lab.name()}
      </menus.RadioItem>
    }
    <hr/>
    <menus.Submenu>
      view label() { "Add an example" }
      for example in Example.all {
        <menus.MenuItem
          aria-label="Add {example.title}"
          on.click={bench.change_book(book => book.add(example.experiment()))}
        >
          {example.title}
        </menus.MenuItem>
      }
    </menus.Submenu>
    <menus.MenuItem on.click={delete_experiment()}>"Delete this experiment"</menus.MenuItem>
  </menus.Menu>
}

// A course's rule for a division carries over from one experiment to the next.
fn start_experiment() {
  var fresh = notebook.blank()
  fresh.scale_rule = bench.lab.scale_rule
  bench.change_book(book => book.add(fresh))
}

action delete_experiment() {
  skip if running

  edition = bench.edition
  is_sure = await dialog.confirm(
    "Delete “{bench.lab.name()}” and its readings?",
    accept: "Delete",
    is_destructive: true,
  )

  // Another tab may have opened a different experiment while the question was up.
  if is_sure and edition == bench.edition { bench.change_book(book => book.remove_open()) }
}
