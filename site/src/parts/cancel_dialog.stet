// Asks when a subscription was canceled with the vendor.
import time
import widgets/dialog
import ../entries { day_up_to }
import ../rules/calendar { LogDay, date_of }
import ../rules/purchases { Purchase }
import ../state
import ../words { date, money }
import ./date_field { DateField }

// The id of the purchase that's being asked about.
var asked: Int? = none
var answer: LogDay? = none

// Waits for a yes, and gives the date that came with it. It's none if the answer is "Not yet".
pub fn ask_when_canceled(id: Int) -> LogDay? {
  (@asked, @answer) = (id, none)
  on_exit(() => @asked = none)
  await until @asked is none
  @answer
}

// Draw this once. It follows the log, so that a yes is about the purchase as it is now.
pub view CancelDialog() {
  id = @asked else return

  for person in state.log.people {
    for purchase in person.purchases if purchase.id == id {
      <Question name={person.name} purchase={purchase}/>
    }
  }
}

view Question(name: Str, purchase: Purchase) {
  var typed: time.Date? = date_of(state.today)
  live canceled_on = day_up_to(@typed, state.today)

  fn say_yes() {
    @answer = @canceled_on else return
    @asked = none
  }

  <dialog.AlertDialog aria-label="Mark as canceled" on.close={@asked = none}>
    <form on.submit={say_yes()}>
      <h2>"Have you canceled {name}'s subscription with the vendor?"</h2>
      <p>
        "This page can't do that for you. What was committed when you canceled still has to be paid."
      </p>
      <DateField label="Canceled on" date={edit @typed} latest={state.today}/>
      <p class="alert" role="status">
        if @canceled_on is some(day) {
          kept = purchase.committed_on(day)
          "That comes to {money(kept.cost)}, paid for up to {date(kept.last_day)}."
        } else {
          "Enter a date from the year 2000 up to today."
        }
      </p>
      <footer>
        <button type="button" on.click={@asked = none}>"Not yet"</button>
        <button class="primary">"Yes, it's canceled"</button>
      </footer>
    </form>
  </dialog.AlertDialog>
}
