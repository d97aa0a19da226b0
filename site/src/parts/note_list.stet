// A person's notes, with the buttons that add and correct them.
import icons { Icon }
import ../rules/notes { Note, by_date }
import ../rules/people { Person }
import ../words { note_line }
import ./note_dialog { NoteDialog }

type Form = adding | correcting(Note)

pub view NoteList(person: Person) {
  var open: Form? = none

  <section class="notes">
    <div class="row">
      <h2>"Notes"</h2>
      <button class="small end" on.click={@open = :adding}>
        <Icon name={icons.plus}/>"Add a note"
      </button>
    </div>
    if person.notes.is_empty() {
      <p class="muted">"Tell the advice about leave, a project or a last working day."</p>
    } else {
      <ul class="list">
        for note in by_date(person.notes) {
          <li>
            <div>{note_line(note.says)}</div>
            <button
              class="ghost icon small"
              aria-label="Edit the note: {note_line(note.says)}"
              on.click={@open = :correcting(note)}
            >
              <Icon name={icons.pencil}/>
            </button>
          </li>
        }
      </ul>
    }
  </section>
  if @open is some(form) {
    <NoteDialog
      key={form}
      owner={person.id}
      shown={if form is :correcting(note) { note } else { none }}
      on.close={@open = none}
    />
  }
}
