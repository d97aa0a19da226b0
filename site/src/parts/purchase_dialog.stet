import time
import widgets/dialog
import widgets/toasts
import ../entries { Amount, amount_of, log_day }
import ../rules/calendar { Term, date_of }
import ../rules/log { Holding }
import ../rules/purchases { Notice, Purchase, Run, TermCount }
import ../state
import ../words { conflict_line, date, money }
import ./date_field { DateField }

// What's in the form, which may not make a purchase yet.
data Fields {
  owner: Int,
  term: Term,
  start: time.Date?,
  price: Amount?,
  is_renewing: Bool,
  notice: Notice?,
  count: TermCount?,
}

fn fields_for(owner: Int, shown: Purchase?) -> Fields {
  purchase = shown
    else Purchase(:month, state.today, state.log.prices.month, :renewing(usual_notice(:month)))
  Fields {
    owner,
    term: purchase.term,
    start: date_of(purchase.start),
    price: amount_of(purchase.price),
    is_renewing: purchase.is_renewing(),
    notice: if purchase.run is :renewing(days) { days } else { usual_notice(purchase.term) },
    count: purchase.committed_count(state.today),
  }
}

fn usual_notice(term: Term) -> Notice {
  if term == :year { 30 } else { 1 }
}

fn Fields.renews(self) -> Bool { @is_renewing and @term != :day }

fn Fields.read(self) -> Purchase? {
  run = if @renews() { Run.renewing(try @notice) } else { Run.fixed(try @count) }
  Purchase(@term, try log_day(@start), (try @price).units, run)
}

// With no purchase `shown`, it adds one, which is for `owner` unless someone else is chosen.
pub view PurchaseDialog(owner: Int, shown: Purchase?, on.close) {
  var fields = fields_for(owner, shown)
  live title = if shown is none { "Log a purchase" } else { "Edit a purchase" }
  live entered = @fields.read()
  live held = shown.map(purchase => Holding { owner, purchase })
  live conflict = if @held is some(holding) { state.log.conflict_with(holding) } else { none }

  // A price or a notice that was typed for another term would be wrong for this one.
  fn suggest_for_term() {
    @fields.price = amount_of(state.log.prices.for_term(@fields.term))
    @fields.notice = usual_notice(@fields.term)
    @fields.count = 1
  }

  // The form stays open on a conflict, and says what it is.
  fn save() {
    purchase = @entered else return
    (id, was) = (@fields.owner, @held)
    state.change(log => match was {
      some(holding) => log.correct_purchase(holding, Holding { owner: id, purchase })
      none => log.add_purchase(id, purchase)
    }) catch _ {
      return
    }

    on.close()
  }

  fn delete(id: Int) {
    state.change(log => log.remove_purchase(id))
    toasts.show("The purchase was deleted. Undo brings it back.")
    on.close()
  }

  <dialog.AlertDialog aria-label={@title} on.close={on.close()}>
    <form on.submit={save()}>
      <h2>{@title}</h2>
      <div class="pair">
        <label>
          "For"
          <select required value={edit @fields.owner}>
            for person in state.log.people { <option value="{person.id}">{person.name}</option> }
          </select>
        </label>
        <label>
          "Kind"
          <select value={edit @fields.term} on.change={suggest_for_term()}>
            for choice in Term.all { <option value={choice.name}>{choice.title}</option> }
          </select>
        </label>
        <DateField label="First day" date={edit @fields.start}/>
        <label>
          "Price per {@fields.term.noun}"
          <input required inputmode="decimal" value={edit @fields.price}/>
        </label>
      </div>
      if @fields.term != :day {
        <label>
          <input type="checkbox" checked={edit @fields.is_renewing}/>"Renews until it's canceled"
        </label>
      }
      if @fields.renews() {
        <label>
          "Days of notice to cancel"
          <input required inputmode="numeric" value={edit @fields.notice}/>
        </label>
      } else {
        <label>
          "Number of {@fields.term.noun}s in a row"
          <input required inputmode="numeric" value={edit @fields.count}/>
        </label>
      }
      <p class="alert" class.danger={@conflict is not none} role="status">
        if @conflict is some(conflict) {
          {conflict_line("purchase", conflict)}
        } else if @entered is some(purchase) {
          "{consequence(purchase)}"
        } else {
          "Fill in each field to see what this comes to."
        }
      </p>
      <footer>
        if shown is some(purchase) {
          <button type="button" class="ghost danger" on.click={delete(purchase.id)}>
            "Delete"
          </button>
        }
        <button type="button" on.click={on.close()}>"Close"</button>
        <button class="primary">"Save"</button>
      </footer>
    </form>
  </dialog.AlertDialog>
}

fn consequence(purchase: Purchase) -> Text {
  committed = purchase.committed_on(state.today)
  total = "That comes to {money(committed.cost)}, up to {date(committed.last_day)}."
  renewal = purchase.next_renewal(state.today) else return total
  "{total} It renews unless it's canceled by {date(renewal.deadline)}."
}
