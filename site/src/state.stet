// The saved log, today's date, and what follows from the two.
import locale
import storage
import time
import extra/undo
import ./rules/calendar { LogDay, last_log_day }
import ./rules/log { Log }
import ./rules/report { decisions_in, reports_for, totals_of }
import ./rules/sample { earliest_today, sample_log }

pub var today = read_today()

var history = undo.History<Log>.new(max_steps: 100)

pub const storage_key = "seat-log"

// The sample stands in until something is saved. Undo mustn't erase what another tab has done.
live saved = storage.slot(
  storage_key,
  sample_log(@today),
  from_text: Log.read,
  on.outside_change: @history.clear(),
)

pub live log = @saved.value
pub live reports = reports_for(@log, @today)
pub live totals = totals_of(@reports)
pub live decisions = decisions_in(@reports)
pub live is_unreadable = @saved.is_unreadable
pub live has_failed_to_save = @saved.has_failed
pub live can_undo = @history.can_undo()
pub live can_redo = @history.can_redo()

// Saves a change as one step that can be undone. If it fails, nothing is saved.
pub fn change<E>(make_change: pure fn(edit Log) fails E) fails E {
  (before, after) = @saved.change(log => {
    was = copy log
    make_change(edit log)
    (was, copy log)
  })

  if after != before { @history.record(before) }
}

pub fn step_back() {
  var version = copy @log
  if @history.undo(edit version) { @saved.set(version) }
}

pub fn step_forward() {
  var version = copy @log
  if @history.redo(edit version) { @saved.set(version) }
}

// The text of each log that couldn't be read, oldest first. It stays under the log's key until the
// next save, when the slot copies it to "seat-log.unread", or "seat-log.unread.2" and so on.
pub fn damaged_texts() -> List<Text> {
  keys = Storage.keys(:local).filter(key => key.starts_with("{storage_key}.unread"))
  var texts = keys.sorted_by(key => key.size).filter_map(key => Storage.get(:local, key))
  if Storage.get(:local, storage_key) is some(text)
      and Log.read(text) is none
      and not texts.has(text) {
    texts.push(text)
  }

  texts
}

// A device whose clock is decades out still has to open the log.
fn read_today() -> LogDay {
  date = locale.local_date(Clock.now()) else time.date(Clock.now())
  date.day_number().clamp(earliest_today, last_log_day)
}

// A tab that's left open overnight mustn't go on offering a saving whose deadline has gone.
task follow_the_date {
  loop {
    await sleep(20s)
    @today = read_today()
  }
}
