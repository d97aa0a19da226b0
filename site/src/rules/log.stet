// The whole log, as it's saved, and the changes that can be made to it. A change to something that
// isn't there changes nothing, since another tab may have just removed it.
import json { Json }
import ./calendar { LogDay }
import ./notes { Circumstance, Note }
import ./passes { Prices, is_covered }
import ./people { Name, Person }
import ./purchases { Purchase }

// All of these are divided into hundredths.
pub type Currency = usd | eur | gbp | cad | aud | nzd | chf | sek | inr

pub data Log {
  program: Name,
  currency: Currency,
  prices: Prices,
  people: List<Person> = [],
  // People, purchases and notes get their ids from this one count, so that none is ever used again.
  next_id: Size = 1,
  is_sample: Bool = false,
}

pub Log is Json

// Reads a saved log or a backup. It's none unless every value is in range and every id is sound.
pub fn Log.read(text: Str) -> Log? {
  log = try json.try_decode<Log>(text)
  ids = log.people.flat_map(
    person => person.purchases.map(it => it.id) + person.notes.map(it => it.id) + [person.id]
  )
  is_in_range = log.next_id > 0 and ids.all(id => 0 < id < log.next_id)
  if is_in_range and Set.of(ids).size == ids.size { log } else { none }
}

fn Log.new_id(edit self) -> Int {
  @next_id += 1
  @next_id - 1
}

fn Log.change_person(edit self, id: Int, change: fn(edit Person)) {
  at = @people.find_where(person => person.id == id) else return
  change(edit @people[at])
}

pub fn Log.add_person(edit self, name: Name, since: LogDay) -> ignorable Int {
  id = @new_id()
  @people.push(Person { id, name, since })
  id
}

pub fn Log.correct_person(edit self, id: Int, name: Name, since: LogDay) {
  @change_person(id, person => (person.name, person.since) = (name, since))
}

pub fn Log.remove_person(edit self, id: Int) { @people.retain(person => person.id != id) }

pub fn Log.set_used(edit self, id: Int, days: [LogDay], is_used: Bool) {
  // Just these days change, and only for this person.
  claim identical(self, Log { ..old self, people: @people }) and @people.size == old @people.size
  claim every at, was in old @people {
    now = @people[at]
    is_theirs = (old @people).find_where(person => person.id == id) == at
    identical(now, Person { ..was, days: now.days }) and every day: LogDay {
      now.days.has(day) == if is_theirs and days.has(day) { is_used } else { was.days.has(day) }
    }
  }

  @change_person(id, person => {
    spec before = person.days
    for done, day in days {
      // This isn't needed, but it makes the proof quick and steady.
      invariant every other: LogDay {
        person.days.has(other) == if days[..done].has(other) { is_used } else { before.has(other) }
      }

      if is_used { person.days.add(day) } else { person.days.swap_remove(day) }
    }
  })
}

// The purchase gets a new id, whichever one it came with.
pub fn Log.add_purchase(edit self, owner: Int, purchase: Purchase) {
  if not @people.any(person => person.id == owner) { return }
  id = @new_id()
  @change_person(owner, person => person.purchases.push(Purchase { ..purchase, id }))
}

// A purchase, and the id of the person that it's for.
pub data Holding { owner: Int, purchase: Purchase }

// Why a form can't correct the purchase or the note that it showed.
pub type Conflict = changed | gone

// What has become of a purchase since a form showed it. It's none if that's still how it is.
pub fn Log.conflict_with(self, shown: Holding) -> Conflict? {
  claim (result is none) == any person in @people {
    person.id == shown.owner and person.purchases.has(shown.purchase)
  }

  claim (result is some(:gone)) == every person in @people {
    every purchase in person.purchases { purchase.id != shown.purchase.id }
  }

  for person in @people {
    if person.id == shown.owner and person.purchases.has(shown.purchase) { return none }
  }

  is_there = @people.any(person => person.purchases.any(it => it.id == shown.purchase.id))
  if is_there { :changed } else { :gone }
}

// Replaces what a form showed with what was entered, which may be for someone else.
pub fn Log.correct_purchase(edit self, shown: Holding, entered: Holding) {
  claim fails == ((old self).conflict_with(shown) is not none)
  claim if fails { identical(self, old self) }

  // Nothing is lost but the very purchase that was shown.
  claim identical(self, Log { ..old self, people: @people }) and @people.size == old @people.size
  claim every at, was in old @people {
    now = @people[at]
    identical(now, Person { ..was, purchases: now.purchases }) and every purchase in was.purchases {
      now.purchases.has(purchase) or (was.id == shown.owner and purchase == shown.purchase)
    }
  }

  if @conflict_with(shown) is some(conflict) { fail conflict }
  if not @people.any(person => person.id == entered.owner) { return }
  corrected = Purchase { ..entered.purchase, id: shown.purchase.id }
  for edit person in @people {
    if person.id == shown.owner { person.purchases.retain(it => it != shown.purchase) }
    if person.id == entered.owner { person.purchases.push(corrected) }
  }
}

pub fn Log.remove_purchase(edit self, id: Int) {
  for edit person in @people { person.purchases.retain(purchase => purchase.id != id) }
}

pub fn Log.cancel_purchase(edit self, id: Int, day: LogDay) {
  claim identical(self, Log { ..old self, people: @people }) and @people.size == old @people.size
  claim every at, was in old @people { @people[at].has_canceled(was, id, day) }

  for edit person in @people { person.cancel(id, day) }
}

// Logs a day pass at the list price for each of these days that was used and isn't covered.
pub fn Log.add_day_passes(edit self, owner: Int, days: [LogDay], today: LogDay) {
  for day in days {
    person = @people.first_where(person => person.id == owner) else return
    if person.days.has(day) and not is_covered(day, person.paid_passes(today)) {
      @add_purchase(owner, Purchase(:day, day, @prices.day, :fixed(1)))
    }
  }
}

// This is `was`, apart from the notes of the person whose id is `owner`.
spec fn Log.differs_only_in_notes(self, was: Log, owner: Int) -> Bool {
  identical(self, Log { ..was, people: @people, next_id: @next_id })
    and @people.size == was.people.size
    and every at, person in was.people {
      identical(@people[at], Person { ..person, notes: @people[at].notes })
        and (person.id == owner or @people[at].notes == person.notes)
    }
}

pub type NoteRefusal = conflict(Conflict) | leaves_twice

// Why saving this note would be refused, if it would.
pub fn Log.note_refusal(self, owner: Int, shown: Note?, entered: Circumstance) -> NoteRefusal? {
  person = @people.first_where(person => person.id == owner) else return :conflict(:gone)
  if shown is some(was) and not person.notes.has(was) {
    return :conflict(if person.notes.any(note => note.id == was.id) { :changed } else { :gone })
  }

  is_leaving_already = person.notes.any(note => note != shown and note.says is :leaving(_))
  if is_leaving_already and entered is :leaving(_) { :leaves_twice } else { none }
}

// Puts `entered` in place of the note that a form showed, or adds it if the form showed none.
pub fn Log.save_note(edit self, owner: Int, shown: Note?, entered: Circumstance) {
  claim @differs_only_in_notes(old self, owner)
  claim if fails { identical(self, old self) }

  // It's refused unless the note is still as the form showed it, and no other note is lost.
  claim if succeeds and shown is some(note) {
    any person in old @people { person.id == owner and person.notes.has(note) }
  }

  claim every at, was in old @people {
    every note in was.notes { note == shown or @people[at].notes.has(note) }
  }

  claim if succeeds {
    any person in @people {
      person.id == owner and person.notes.any(note => note.says == entered)
    }
  }

  if @note_refusal(owner, shown, entered) is some(refusal) { fail refusal }
  saved = Note { id: shown?.id else @new_id(), says: entered }
  @change_person(owner, person => person.notes = person.notes.filter(it => it != shown) + [saved])
}

pub fn Log.remove_note(edit self, owner: Int, id: Int) {
  claim @differs_only_in_notes(old self, owner)

  @change_person(owner, person => person.notes = person.notes.filter(note => note.id != id))
}
