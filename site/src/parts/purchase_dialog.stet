import time
import widgets/dialog
import widgets/toasts
import ../entries { Amount, amount_of, log_day }
import ../rules/calendar { Term, date_of }
import ../rules/log { Holding }
import ../rules/purchases { Notice, Purchase, Run, TermCount }
import ../state
import ../words { conflict_line, date, money }
import ./date_field { DateField }

// A purchase, and whom it's for. One that's new isn't in the log yet.
pub data Draft { owner: Int, purchase: Purchase, is_new: Bool }

pub fn new_draft(owner: Int) -> Draft {
  (start, price) = (state.today, state.log.prices.month)
  run = Run.renewing(usual_notice(:month))
  Draft { owner, purchase: Purchase { id: 0, term: :month, start, price, run }, is_new: true }
}

fn usual_notice(term: Term) -> Notice {
  if term == :year { 30 } else { 1 }
}

pub view PurchaseDialog(draft: Draft, on.close) {
  var owner = draft.owner
  var term = draft.purchase.term
  var start: time.Date? = date_of(draft.purchase.start)
  var price: Amount? = amount_of(draft.purchase.price)
  var is_renewing = draft.purchase.is_renewing()
  var notice: Notice? = if draft.purchase.run is :renewing(days) {
    days
  } else {
    usual_notice(@term)
  }

  var count: TermCount? = draft.purchase.committed_count(state.today)

  live renews = @is_renewing and @term != :day
  live entered = read_form()
  live shown = Holding { owner: draft.owner, purchase: draft.purchase }
  live conflict = if draft.is_new { none } else { state.log.conflict_with(@shown) }
  live title = if draft.is_new { "Log a purchase" } else { "Edit a purchase" }

  fn read_form() -> Purchase? {
    run = if @renews { Run.renewing(try @notice) } else { Run.fixed(try @count) }
    Purchase {
      id: draft.purchase.id,
      term: @term,
      start: try log_day(@start),
      price: (try @price).units,
      run,
    }
  }

  // A price or a notice that was typed for another term would be wrong for this one.
  fn suggest_for_term() {
    @price = amount_of(state.log.prices.for_term(@term))
    @notice = usual_notice(@term)
    @count = 1
  }

  fn save() {
    purchase = @entered else return
    (id, is_new, was) = (@owner, draft.is_new, @shown)

    // The form stays open on a conflict, and says what it is.
    state.change(log => if is_new {
      log.add_purchase(id, purchase)
    } else {
      log.correct_purchase(was, Holding { owner: id, purchase })
    }) catch _ {
      return
    }

    on.close()
  }

  fn delete() {
    id = draft.purchase.id
    state.change(log => log.remove_purchase(id))
    toasts.show("The purchase was deleted. Undo brings it back.")
    on.close()
  }

  <dialog.AlertDialog aria-label={@title} on.close={on.close()}>
    <form on.submit={save()}>
      <h2>{@title}</h2>
      <div class="pair">
        <label>
          "For"
          <select required value={edit @owner}>
            for person in state.log.people { <option value="{person.id}">{person.name}</option> }
          </select>
        </label>
        <label>
          "Kind"
          <select value={edit @term} on.change={suggest_for_term()}>
            for choice in Term.all { <option value={choice.name}>{choice.title}</option> }
          </select>
        </label>
        <DateField label="First day" date={edit @start}/>
        <label>
          "Price per {@term.noun}" <input required inputmode="decimal" value={edit @price}/>
        </label>
      </div>
      if @term != :day {
        <label>
          <input type="checkbox" checked={edit @is_renewing}/>"Renews until it's canceled"
        </label>
      }
      if @renews {
        <label>
          "Days of notice to cancel" <input required inputmode="numeric" value={edit @notice}/>
        </label>
      } else {
        <label>
          "Number of {@term.noun}s in a row"
          <input required inputmode="numeric" value={edit @count}/>
        </label>
      }
      <p class="alert" class.danger={@conflict is not none} role="status">
        if @conflict is some(conflict) {
          {conflict_line("purchase", conflict)}
        } else if @entered is some(purchase) {
          "{consequence(purchase)}"
        } else {
          "Fill in each field to see what this comes to."
        }
      </p>
      <footer>
        if not draft.is_new {
          <button type="button" class="ghost danger" on.click={delete()}>"Delete"</button>
        }
        <button type="button" on.click={on.close()}>"Close"</button>
        <button class="primary">"Save"</button>
      </footer>
    </form>
  </dialog.AlertDialog>
}

fn consequence(purchase: Purchase) -> Text {
  committed = purchase.committed_on(state.today)
  total = "That comes to {money(committed.cost)}, up to {date(committed.last_day)}."
  renewal = purchase.next_renewal(state.today) else return total
  "{total} It renews unless it's canceled by {date(renewal.deadline)}."
}
