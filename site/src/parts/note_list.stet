// A person's notes, with the buttons that add and correct them.
import icons { Icon }
import ../rules/notes { Note }
import ../rules/pauses { listed_notes }
import ../rules/people { Person }
import ../state
import ../words { note_line, pause_line }
import ./note_dialog { NoteDialog }

// What the open form is about.
data Form { shown: Note? }

pub view NoteList(person: Person) {
  var open: Form? = none
  live notes = listed_notes(person, state.today)

  <section class="notes">
    <div class="row">
      <h2>"Notes"</h2>
      <button class="small end" on.click={@open = Form { shown: none }}>
        <Icon name={icons.plus}/>"Add a note"
      </button>
    </div>
    if person.notes.is_empty() {
      <p class="muted">"Tell the advice about leave, a project or a last working day."</p>
    } else {
      <ul class="list">
        for listed in @notes key listed.note.id {
          note = listed.note
          <li>
            <div>
              {note_line(note.says)}
              if listed.pause() is some(pause) {
                <small class="pause">{pause_line(listed.counted, pause)}</small>
              }
            </div>
            <button
              class="ghost icon small"
              aria-label="Edit the note: {note_line(note.says)}"
              on.click={@open = Form { shown: note }}
            >
              <Icon name={icons.pencil}/>
            </button>
          </li>
        }
      </ul>
    }
  </section>
  if @open is some(form) {
    <NoteDialog key={form} owner={person.id} shown={form.shown} on.close={@open = none}/>
  }
}
