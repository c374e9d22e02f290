import icons { Icon }
import uploads
import ../desk
import ../rules/ledger_file
import ./help { HelpButton }
import ./opening { refuse, text_of }
import ./saving { save_csv }

pub view Masthead() {
  <header>
    <hgroup>
      <h1>"Unpaid Invoices Over Time"</h1>
      <p class="source">
        match desk.source {
          :invented(seed) => "Invented ledger no. {seed}"
          :file(name) => "{name}"
        }
        " · {desk.known.entries.size.with_noun("entry", "entries")} so far"
      </p>
    </hgroup>
    <div class="row">
      <button class="ghost" on.click={desk.invent_another()}>
        <Icon name={icons.dices}/>"Invent another"
      </button>
      <uploads.FileButton
        class="ghost"
        accept=".csv,text/csv"
        multiple={false}
        data-tip="A ledger of your own, with the columns that Save CSV writes"
        on.files={for file in value { open_file(file) }}
      >
        <Icon name={icons.folder_open}/>"Open CSV"
      </uploads.FileButton>
      <button class="ghost" data-tip="Every entry recorded up to the chosen date" on.click={save()}>
        <Icon name={icons.download}/>"Save CSV"
      </button>
      <HelpButton/>
    </div>
  </header>
}

fn save() {
  save_csv("ledger.csv", ledger_file.write(desk.known.entries))
}

action open_file(file: File) {
  queue if running

  entries = ledger_file.read(await text_of(file)) catch problem { return refuse(file, problem) }
  desk.open(Files.name(file), entries)
}
