import browser
import icons { Icon }
import widgets/toasts
import ../desk
import ../rules/ledger_file
import ./help { HelpButton }

pub view Masthead() {
  <header>
    <hgroup>
      <h1>"Unpaid Invoices Over Time"</h1>
      <p class="source">
        match desk.source {
          :invented(seed) => "Invented ledger no. {seed}"
          :file(name) => "{name}"
        }
        " · {desk.known.entries.size.with_noun("entry", "entries")} so far"
      </p>
    </hgroup>
    <div class="row">
      <button class="ghost" on.click={desk.invent_another()}>
        <Icon name={icons.dices}/>"Invent another"
      </button>
      <OpenButton/>
      <button class="ghost" data-tip="Every entry recorded up to the chosen date" on.click={save()}>
        <Icon name={icons.download}/>"Save CSV"
      </button>
      <HelpButton/>
    </div>
  </header>
}

fn save() {
  Files.download(File([ledger_file.write(desk.known.entries)], "ledger.csv"))
}

view OpenButton() {
  var files_read = 0

  action open_file(file: File) {
    queue if running

    name = Files.name(file)
    text = await Files.read_text(file)

    // A new key replaces the field, so that the same file can be chosen again.
    @files_read += 1
    Window.focus("open")
    entries = ledger_file.read(text else return refuse(name, "it isn't UTF-8 text")) catch problem {
      return refuse(name, problem.reason)
    }

    desk.open(name, entries)
  }

  <label
    class="button ghost"
    data-tip="A ledger of your own, with the columns that Save CSV writes"
  >
    <Icon name={icons.folder_open}/>
    "Open CSV"
    <input
      class="sr-only"
      type="file"
      id="open"
      accept=".csv,text/csv"
      key={@files_read}
      on.change={for file in event.files { open_file(file) }}
    />
  </label>
}

fn refuse(name: Str, reason: Str) {
  toasts.show("{name} wasn't opened: {reason}.", kind: :error, duration: 15s)
}
