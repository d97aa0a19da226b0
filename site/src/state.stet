// The saved log, today's date, and what follows from the two.
import locale
import storage
import time
import ./rules/calendar { LogDay, first_log_day, last_log_day }
import ./rules/log { Log }
import ./rules/report { reports_for, totals_of }
import ./rules/sample { sample_log }

pub var today = read_today()

// The sample stands in until something is saved.
live saved = storage.slot("seat-log", sample_log(@today), from_text: Log.read)

pub live log = @saved.value
pub live reports = reports_for(@log, @today)
pub live totals = totals_of(@reports)

fn read_today() -> LogDay {
  date = locale.local_date(Clock.now()) else time.date(Clock.now())
  date.day_number().clamp(first_log_day, last_log_day)
}

// A tab that's left open overnight mustn't go on offering a saving whose deadline has gone.
task follow_the_date {
  loop {
    await sleep(20s)
    @today = read_today()
  }
}
