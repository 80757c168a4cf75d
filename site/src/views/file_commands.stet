// Takes an experiment out of the browser, or brings one in.
import browser
import icons { Icon }
import uploads
import widgets/menus
import widgets/toasts
import ../bench
import ../rules/exchange

pub view FileCommands() {
  <uploads.FileButton
    class="ghost"
    accept=".json"
    multiple={false}
    on.files={for file in value { open_file(file) }}
  >
    <Icon name={icons.folder_open}/>
    <span class="command-name">"Open"</span>
  </uploads.FileButton>
  <menus.Menu class="ghost" on.click={bench.keep_draft()}>
    view label() {
      <Icon name={icons.download}/><span class="command-name">"Export"</span>
    }
    <menus.MenuItem on.click={print()}>"Print the report"</menus.MenuItem>
    <menus.MenuItem on.click={download(exchange.to_csv(bench.lab, bench.found.sheet), "csv")}>
      "Table for a spreadsheet"
    </menus.MenuItem>
    <menus.MenuItem on.click={download(exchange.to_json(bench.lab), "json")}>
      "File to open here later"
    </menus.MenuItem>
  </menus.Menu>
}

fn download(text: Str, extension: Str) {
  Files.download(File([text], exchange.file_name(bench.lab, extension)))
}

// The menu has to be gone first, or it would be on the paper.
action print() {
  skip if running

  await next_draw()
  Window.print()
}

action open_file(file: File) {
  queue if running

  text = await Files.read_text(file) else ""
  if exchange.from_json(text) is some(opened) {
    bench.change_book(book => book.add(opened))
  } else {
    toasts.show("That file isn't an experiment from this page.", kind: :error)
  }
}
