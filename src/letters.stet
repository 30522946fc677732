// The letters that landowners have been sent, and whether each met its deadline.
import json { Json }
import time { Date }
import server/store
import ./calendar { RecordDate }
import ./network { Code }
import ./schedule { Method, Work }

pub data Letter { work_on: Date, sent_on: RecordDate }

// A landowner's latest letter for each method.
pub data Told { visit: Letter? = none, circuit_trim: Letter? = none }

pub fn Told.letter(self, method: Method) -> Letter? {
  match method {
    :visit => @visit
    :circuit_trim => @circuit_trim
  }
}

fn Told.put(edit self, method: Method, letter: Letter) {
  match method {
    :visit => @visit = letter
    :circuit_trim => @circuit_trim = letter
  }
}

// Returns false if they had already been told of that method and day. That record then stays.
fn Told.record(edit self, method: Method, letter: Letter) -> Bool {
  claim result == ((old self).letter(method)?.work_on != letter.work_on)
  claim every other: Method {
    @letter(other)
      == if result and other == method { some(letter) } else { (old self).letter(other) }
  }

  if @letter(method)?.work_on == letter.work_on { return false }
  @put(method, letter)
  true
}

// Returns whether they had a letter of that method and day with the wrong date, which this one has
// now replaced.
fn Told.correct(edit self, method: Method, letter: Letter, wrong: Date) -> Bool {
  claim result
    == ((old self).letter(method) is some(was)
      and was.work_on == letter.work_on
      and was.sent_on == wrong)
  claim every other: Method {
    @letter(other)
      == if result and other == method { some(letter) } else { (old self).letter(other) }
  }

  known = @letter(method) else return false
  if known.work_on != letter.work_on or known.sent_on != wrong { return false }
  @put(method, letter)
  true
}

// Returns the letter that told them of this work. A letter for a booked day that has passed still
// counts, though the work is then planned for today. `booked_on` is the booking for the work's own
// method.
pub fn Told.letter_for(self, work: Work, booked_on: Date?, today: Date) -> Letter? {
  letter = try @letter(work.method)
  day = if booked_on is some(booked) and booked < today { booked } else { work.on }
  if letter.work_on == day { letter } else { none }
}

pub type Status = sent | short | missed | unsent
pub Status is Json

// A letter is judged by the day that it named, since late work and its deadline move with today.
pub fn status(letter: Letter?, work: Work, today: Date) -> Status {
  notice_days = time.days_between(work.notify_by, work.on)
  match letter {
    some(it) => if time.days_between(it.sent_on, it.work_on) >= notice_days {
      :sent
    } else {
      :short
    }
    none => if work.notify_by < today { :missed } else { :unsent }
  }
}

// Landowners are keyed by span and id.
pub type ToldTable = store.Table<(Code, Code), Told>

// Their record has the letter in place of any earlier one for its method, and is otherwise the
// same.
pub spec fn has_gained(now: Told?, was: Told?, method: Method, letter: Letter) -> Bool {
  now is some(known) and match method {
    :visit => known.visit == letter and known.circuit_trim == was?.circuit_trim
    :circuit_trim => known.circuit_trim == letter and known.visit == was?.visit
  }
}

// They were told of the same work as before, and only a letter with the wrong date has a new one.
pub spec fn is_redated_at_most(now: Told?, was: Told?, wrong: Date) -> Bool {
  every method: Method {
    match (now?.letter(method), was?.letter(method)) {
      (some(it), some(earlier)) => it.work_on == earlier.work_on
        and (it.sent_on == earlier.sent_on or earlier.sent_on == wrong)
      (it, earlier) => it is none and earlier is none
    }
  }
}

// Records the letter for each of these landowners who hadn't been told of its method and day, and
// returns how many that was.
pub fn record_all(
  edit records: ToldTable,
  owners: [(Code, Code)],
  method: Method,
  letter: Letter,
) -> Int {
  claim every key: (Code, Code) {
    records.row(key) == (old records).row(key)
      or (owners.has(key) and has_gained(records.row(key), (old records).row(key), method, letter))
  }

  var recorded = 0
  for key in owners {
    var known = records.get(key) else Told {}
    if known.record(method, letter) {
      records.put(key, known)
      recorded += 1
    }
  }

  recorded
}

// Gives the letter's date to each of these landowners' letters for its method and day that has the
// wrong one, and returns how many that was.
pub fn correct_all(
  edit records: ToldTable,
  owners: [(Code, Code)],
  method: Method,
  letter: Letter,
  wrong: Date,
) -> Int {
  claim every key: (Code, Code) {
    records.row(key) == (old records).row(key)
      or (owners.has(key) and has_gained(records.row(key), (old records).row(key), method, letter))
  }

  claim every key: (Code, Code) {
    is_redated_at_most(records.row(key), (old records).row(key), wrong)
  }

  var corrected = 0
  for key in owners {
    var known = records.get(key) else continue
    if known.correct(method, letter, wrong) {
      records.put(key, known)
      corrected += 1
    }
  }

  corrected
}
