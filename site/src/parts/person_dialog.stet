import icons { Icon }
import router
import time
import unicode
import widgets/dialog
import widgets/toasts
import ../entries { log_day, name_in }
import ../rules/calendar { date_of, monday_of }
import ../rules/people { Person }
import ../state
import ./date_field { DateField }

const since_hint =
  "From this day on, or from their first tick if that's earlier, no tick means no use. "
    + "Money spent before then isn't judged."

pub view AddPersonButton(is_primary: Bool = false) {
  var is_open = false

  <button class.primary={is_primary} on.click={@is_open = true}>
    <Icon name={icons.user_plus}/>"Add a person"
  </button>
  if @is_open {
    <PersonDialog key="new" shown={none} on.close={@is_open = false}/>
  }
}

// With no person `shown`, it adds one.
pub view PersonDialog(shown: Person?, on.close) {
  var name: Text = shown?.name else ""
  var since: time.Date? = date_of(shown?.since else monday_of(state.today))
  var problem = ""
  live title = if shown is none { "Add a person" } else { "Edit this person" }

  // Two rows with one name would get each other's ticks.
  live is_taken = state.log.people.any(other => {
    other.id != shown?.id and unicode.name_key(other.name) == unicode.name_key(unicode.trim(@name))
  })

  fn save() {
    first_day = log_day(@since) else return
    chosen = name_in(@name) else {
      @problem = "Give them a name."
      return
    }

    if @is_taken {
      @problem = "Someone in the log has that name already."
      return
    }

    known_id = shown?.id
    state.change(log => match known_id {
      some(id) => log.correct_person(id, chosen, first_day)
      none => { log.add_person(chosen, first_day) }
    })

    on.close()
  }

  fn remove(person: Person) {
    id = person.id
    toasts.show("{person.name} was removed, with their days and purchases. Undo brings them back.")
    state.change(log => log.remove_person(id))
    router.replace("/")
  }

  <dialog.AlertDialog aria-label={@title} on.close={on.close()}>
    <form on.submit={save()}>
      <h2>{@title}</h2>
      <label>
        "Name" <input autofocus maxlength="60" value={edit @name} on.input={@problem = ""}/>
      </label>
      <DateField label="Logged since" date={edit @since} latest={state.today} hint={since_hint}/>
      if not @problem.is_empty() { <p class="alert danger" role="alert">{@problem}</p> }
      <footer>
        if shown is some(person) {
          <button type="button" class="ghost danger" on.click={remove(person)}>"Remove"</button>
        }
        <button type="button" on.click={on.close()}>"Close"</button>
        <button class="primary">"Save"</button>
      </footer>
    </form>
  </dialog.AlertDialog>
}

pub view NobodyYet() {
  <div class="empty">
    <Icon name={icons.users}/>
    <h2>"Nobody is in the log yet"</h2>
    <p>
      "Add the people who use {state.log.program}. Then tick their days, and log what was bought."
    </p>
    <AddPersonButton is_primary={true}/>
  </div>
}
