// A person who is drawn at random, and a slow, plain model of which of their weeks count.
import ./calendar { Day, LogDay, date_of }
import ./helpers { noted, on, person }
import ./notes { Circumstance, Span, Weekday }
import ./people { Person }

// Days are counted from this one, and are few enough for notes and ticks to meet.
pub const monday = on("2027-03-01")

pub type Offset = Int where -250 <= it <= 100
pub type Length = Int where 0 <= it <= 90
pub type Age = Int where 0 <= it <= 400

// With no days of the week it's leave, and otherwise a project.
pub data Spell { first: Offset, length: Length, weekdays: List<Weekday> }

pub fn Spell.has(self, offset: Int) -> Bool { @first <= offset <= @first + @length }

// Their log began `age` days ago, and they tick on one `regular` day of each week and on some
// `odd_days`. Today is this week's `weekday`.
pub data Drawn {
  age: Age,
  weekday: Weekday,
  regular: Weekday,
  odd_days: List<Offset>,
  spells: List<Spell>,
  last_day: Offset?,
}

pub fn Drawn.today(self) -> LogDay { monday + @weekday - 1 }

pub fn Drawn.ticks(self) -> List<Int> {
  regular_days = List.filled_by(@age / 7, back => @regular - 1 - 7 * (back + 1))
  regular_days + @odd_days.map(day => Int(day))
}

pub fn Drawn.person(self) -> Person {
  notes = @spells.map(spell => {
    span = Span { first: monday + spell.first, last: monday + spell.first + spell.length }
    if spell.weekdays.is_empty() { Circumstance.away(span) } else { :project(span, spell.weekdays) }
  })

  leaver: List<Circumstance> = if @last_day is some(day) { [:leaving(monday + day)] } else { [] }
  ann = person("{date_of(monday - @age)}", @ticks().map(day => Day(monday + day)))
  noted(ann, notes + leaver)
}

// `taken` has the weeks that count, latest first and each as its seven days, and `counts` has the
// number of ticks in each.
pub data Model {
  end: Int,
  taken: List<List<Int>>,
  counts: List<Int>,
  skipped: Int,
  is_short_log: Bool,
}

pub fn Drawn.model(self) -> Model {
  ticks = @ticks()
  first_logged = (ticks + [-@age]).min() else 0
  after_tick = (ticks.filter(day => day < @weekday).map(day => day + 1) + [0]).max() else 0
  end = if count_back(after_tick, first_logged, @spells).0.size < 4 { 0 } else { after_tick }
  (taken, skipped) = count_back(end, first_logged, @spells)
  counts = taken.map(week => week.count(day => ticks.has(day)))
  is_short_log = count_back(after_tick, first_logged, []).0.size < 4
  Model { end, taken, counts, skipped, is_short_log }
}

// The weeks that are taken, latest first and each as its seven days, and how many were skipped.
fn count_back(end: Int, first_logged: Int, spells: [Spell]) -> (List<List<Int>>, Int) {
  var taken = List<List<Int>>(), skipped = 0, first = end - 7
  while first >= first_logged and taken.size < 24 {
    week = List.filled_by(7, i => first + i)
    if week.any(day => spells.any(spell => spell.has(day))) {
      skipped += 1
    } else {
      taken.push(week)
    }

    first -= 7
  }

  (taken, skipped)
}
