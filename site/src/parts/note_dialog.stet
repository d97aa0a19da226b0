import locale
import time
import widgets/dialog
import widgets/toasts
import ../entries { log_day }
import ../rules/calendar { date_of }
import ../rules/notes { Circumstance, Note, Span, Weekday, Weekdays, every_weekday }
import ../state
import ../words { conflict_line, note_line }
import ./date_field { DateField }

table Kind | title: Str {
  away     | "Away"
  project  | "Project"
  leaving  | "Leaving"
}

// What's in the form, which may not make a note yet.
data Fields {
  kind: Kind,
  first: time.Date?,
  last: time.Date?,
  weekdays: List<Weekday> = [1, 2, 3, 4, 5],
}

table Mistake | words: Str {
  no_date     | "Enter each date, in the years 2000 to 2099."
  ends_first  | "The last day can't be before the first."
  no_weekday  | "Choose at least one day of the week."
}

fn fields_for(shown: Note?) -> Fields {
  today = date_of(state.today)
  match shown?.says else return Fields { kind: :away, first: today, last: today } {
    :away(span) => Fields { kind: :away, first: date_of(span.first), last: date_of(span.last) }
    :project(span, weekdays) => Fields {
      kind: :project,
      first: date_of(span.first),
      last: date_of(span.last),
      weekdays,
    }
    :leaving(last_day) => Fields { kind: :leaving, first: today, last: date_of(last_day) }
  }
}

fn Fields.read(self) -> Circumstance {
  last = log_day(@last) else fail Mistake.no_date
  if @kind == :leaving { return :leaving(last) }
  first = log_day(@first) else fail Mistake.no_date
  if last < first { fail Mistake.ends_first }
  span = Span { first, last }
  if @kind == :away { return :away(span) }
  :project(span, Weekdays.of(@weekdays.sorted()) else fail Mistake.no_weekday)
}

// The note that Save would save, or the reason why it wouldn't.
type Status = ready(Circumstance) | refused(Text)

fn status_of(fields: Fields, owner: Int, shown: Note?) -> Status {
  entered = fields.read() catch mistake { return :refused(mistake.words) }
  match state.log.note_refusal(owner, shown, entered) {
    none => :ready(entered)
    some(:conflict(conflict)) => :refused(conflict_line("note", conflict))
    some(:leaves_twice) =>
      :refused("They have a last working day already. Close the form, and correct that note.")
  }
}

// With no note `shown`, it adds one.
pub view NoteDialog(owner: Int, shown: Note?, on.close) {
  var fields = fields_for(shown)
  live title = if shown is none { "Add a note" } else { "Edit a note" }
  live status = status_of(@fields, owner, shown)

  fn set_needed(weekday: Weekday, is_needed: Bool) {
    @fields.weekdays.retain(other => other != weekday)
    if is_needed { @fields.weekdays.push(weekday) }
  }

  // The form stays open if it can't be saved, and says why.
  fn save() {
    entered = @fields.read() catch _ { return }
    (id, was) = (owner, copy shown)
    state.change(log => log.save_note(id, was, entered)) catch _ { return }
    on.close()
  }

  fn delete(id: Int) {
    person_id = owner
    state.change(log => log.remove_note(person_id, id))
    toasts.show("The note was deleted. Undo brings it back.")
    on.close()
  }

  <dialog.AlertDialog aria-label={@title} on.close={on.close()}>
    <form on.submit={save()}>
      <h2>{@title}</h2>
      <label>
        "Kind"
        <select value={edit @fields.kind}>
          for choice in Kind.all { <option value={choice.name}>{choice.title}</option> }
        </select>
      </label>
      if @fields.kind == :leaving {
        <DateField label="Last working day" date={edit @fields.last}/>
      } else {
        <div class="pair">
          <DateField label="First day" date={edit @fields.first}/>
          <DateField label="Last day" date={edit @fields.last}/>
        </div>
      }
      if @fields.kind == :project {
        <fieldset>
          <legend>"Days that it needs the program"</legend>
          <div class="weekdays">
            for weekday in every_weekday {
              <label>
                <input
                  type="checkbox"
                  checked={@fields.weekdays.has(weekday)}
                  on.change={set_needed(weekday, checked)}
                />
                {locale.weekday_name(weekday, short: true)}
              </label>
            }
          </div>
        </fieldset>
      }
      <p class="alert" class.danger={@status is :refused(_)} role="status">
        match @status {
          :ready(entered) => "{note_line(entered)}."
          :refused(reason) => "{reason}"
        }
      </p>
      <footer>
        if shown is some(note) {
          <button type="button" class="ghost danger" on.click={delete(note.id)}>"Delete"</button>
        }
        <button type="button" on.click={on.close()}>"Close"</button>
        <button class="primary">"Save"</button>
      </footer>
    </form>
  </dialog.AlertDialog>
}
