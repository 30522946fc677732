// The letters that landowners have been sent, and whether each met its deadline.
import json { Json }
import time { Date }
import ./calendar { RecordDate }
import ./schedule { Method, Work }

pub data Letter { work_on: Date, sent_on: RecordDate }

// A landowner's latest letter for each method.
pub data Told { visit: Letter? = none, circuit_trim: Letter? = none }

pub fn Told.letter(self, method: Method) -> Letter? {
  match method {
    :visit => @visit
    :circuit_trim => @circuit_trim
  }
}

// Returns whether the letter was recorded. If they had already been told of that method and day,
// that record stays, unless `replaces` is its date. With `replaces`, nothing else is recorded.
pub fn Told.record(edit self, method: Method, letter: Letter, replaces: Date?) -> Bool {
  claim result == match replaces {
    none => (old self).letter(method)?.work_on != letter.work_on
    some(wrong) => (old self).letter(method) is some(was)
      and was.work_on == letter.work_on
      and was.sent_on == wrong
  }

  claim every other: Method {
    @letter(other)
      == if result and other == method { some(letter) } else { (old self).letter(other) }
  }

  // This is none if they weren't told of that day, and so equals a `replaces` that wasn't given.
  told_on: Date? = if @letter(method) is some(known) and known.work_on == letter.work_on {
    known.sent_on
  } else {
    none
  }

  if told_on != replaces { return false }
  match method {
    :visit => @visit = letter
    :circuit_trim => @circuit_trim = letter
  }

  true
}

// Returns the letter that told them of this work. A letter for a booked day that has passed still
// counts, though the work is then planned for today. `booked_on` is the booking for the work's own
// method.
pub fn Told.letter_for(self, work: Work, booked_on: Date?, today: Date) -> Letter? {
  letter = try @letter(work.method)
  day = if booked_on is some(booked) and booked < today { booked } else { work.on }
  if letter.work_on == day { letter } else { none }
}

pub type Status = sent | short | missed | unsent
pub Status is Json

// A letter is judged by the day that it named, since late work and its deadline move with today.
pub fn status(letter: Letter?, work: Work, today: Date) -> Status {
  notice_days = time.days_between(work.notify_by, work.on)
  match letter {
    some(it) => if time.days_between(it.sent_on, it.work_on) >= notice_days {
      :sent
    } else {
      :short
    }
    none => if work.notify_by < today { :missed } else { :unsent }
  }
}
