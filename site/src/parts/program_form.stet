import router
import widgets/dialog
import ../entries { Amount, amount_of, name_in }
import ../rules/log { Currency, Log }
import ../rules/passes { Prices }
import ../rules/people { Name }
import ../state

pub data Program { name: Name, currency: Currency, prices: Prices }

// The form begins blank if there's no `program`. `children` are its buttons.
pub view ProgramForm(program: Program?, children: view(), on.save: Program) {
  var name: Text = program?.name else ""
  var currency = program?.currency else Currency.usd
  var day = program.map(it => amount_of(it.prices.day))
  var month = program.map(it => amount_of(it.prices.month))
  var year = program.map(it => amount_of(it.prices.year))

  fn entered() -> Program? {
    prices = Prices { day: (try @day).units, month: (try @month).units, year: (try @year).units }
    Program { name: try name_in(@name), currency: @currency, prices }
  }

  <form on.submit={on.save(entered() else return)}>
    <div class="pair">
      <label>"Program" <input required pattern=`.*\S.*` maxlength="60" value={edit @name}/></label>
      <label>
        "Currency"
        <select value={edit @currency}>
          for choice in Currency.all {
            <option value={choice.name}>{choice.name.upper_ascii()}</option>
          }
        </select>
      </label>
    </div>
    <div class="pair trio">
      <label>"Price of a day" <input required inputmode="decimal" value={edit @day}/></label>
      <label>"Price of a month" <input required inputmode="decimal" value={edit @month}/></label>
      <label>"Price of a year" <input required inputmode="decimal" value={edit @year}/></label>
    </div>
    <footer>children()</footer>
  </form>
}

pub view NewLogDialog(on.close) {
  fn start(program: Program) {
    fresh = Log { program: program.name, currency: program.currency, prices: program.prices }
    state.change(log => log = copy fresh)
    router.push("/")
    on.close()
  }

  <dialog.AlertDialog aria-label="Start a new log" on.close={on.close()}>
    <h2>"Start a new log"</h2>
    <p>
      if state.log.is_sample {
        "This erases the sample, so if you've put anything of your own in it, save a backup first. "
        "Which program is the log for, and what does one seat cost?"
      } else {
        "This erases everyone's days and purchases for {state.log.program}, so save a backup first."
      }
    </p>
    <ProgramForm key="new" program={none} on.save={start(value)}>
      <button type="button" on.click={on.close()}>"Close"</button>
      <button class="primary">"Start the log"</button>
    </ProgramForm>
  </dialog.AlertDialog>
}
