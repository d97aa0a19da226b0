// The price list, and backups of the log.
import browser
import icons { Icon }
import json
import storage
import uploads
import widgets/dialog
import widgets/toasts
import ../parts/layout { Layout }
import ../parts/program_form { NewLogDialog, Program, ProgramForm }
import ../rules/calendar { date_of }
import ../rules/log { Log }
import ../state

view Settings() at "/settings" in Layout {
  var is_starting_over = false
  live program = Program {
    name: state.log.program,
    currency: state.log.currency,
    prices: state.log.prices,
  }

  <title>"Prices · Seat Log"</title>
  <header>
    <hgroup>
      <h1>"Prices and backups"</h1>
      <p>"The list prices for one seat. Each logged purchase keeps the price that you paid."</p>
    </hgroup>
  </header>

  // The key refills the form when Undo or another tab changes what it's about.
  <ProgramForm key={@program} program={@program} on.save={save_program(value)}>
    <button class="primary">"Save prices"</button>
  </ProgramForm>
  <section>
    <h2>"Your log stays in this browser"</h2>
    <p>
      "Nothing is sent anywhere. Save a backup now and then, or to move it to another computer."
    </p>
    <div class="row">
      <button on.click={download_backup()}><Icon name={icons.download}/>"Save a backup"</button>
      <uploads.FileButton
        accept=".json"
        multiple={false}
        on.files={for file in value { restore(file) }}
      >
        <Icon name={icons.upload}/>"Restore a backup"
      </uploads.FileButton>
      <button class="ghost danger" on.click={@is_starting_over = true}>"Start a new log"</button>
    </div>
  </section>
  <DamagedTexts/>
  if @is_starting_over { <NewLogDialog on.close={@is_starting_over = false}/> }
}

view DamagedTexts() {
  var texts = List<Text>()
  live other_tabs = storage.watch(state.storage_key, on.outside_change: read_texts.restart())

  task read_texts {
    restart on state.log

    @texts = state.damaged_texts()
  }

  if not @texts.is_empty() {
    <section>
      <h2>"A saved log couldn't be read"</h2>
      <p>
        "Its text is kept in this browser, just as it was stored. If it can be mended, restore it as a backup."
      </p>
      <div class="row">
        for at, text in @texts key at {
          <button on.click={Files.download(File([text], "seat-log-damaged-{at + 1}.json"))}>
            <Icon name={icons.download}/>
            if @texts.size == 1 { "Save the damaged text" } else { "Save damaged text {at + 1}" }
          </button>
        }
      </div>
    </section>
  }
}

fn save_program(program: Program) {
  state.change(
    log => (log.program, log.currency, log.prices) =
      (program.name, program.currency, program.prices)
  )
  if not state.has_failed_to_save { toasts.show("The prices are saved.", kind: :success) }
}

fn download_backup() {
  Files.download(File([json.encode(state.log)], "seat-log-{date_of(state.today)}.json"))
}

action restore(file: File) {
  skip if running

  backup = Log.read((await Files.read_text(file)) else "") else {
    toasts.show("That file isn't a Seat Log backup, so nothing was changed.", kind: :error)
    return
  }

  is_wanted = await dialog.confirm(
    "Replace the log with this backup?",
    detail: "It's for {backup.program}, and has {backup.people.size.with_noun("person", "people")}.",
    accept: "Replace",
    is_destructive: true,
  )
  if is_wanted { state.change(log => log = copy backup) }
}
