// What a landowner has been told.
import time { Date }
import ./calendar { RecordDate }
import ./schedule { Method }

pub data Letter { work_on: Date, sent_on: RecordDate }

// A landowner's latest letter for each method.
pub data Told { visit: Letter? = none, circuit_trim: Letter? = none }

pub fn Told.letter(self, method: Method) -> Letter? {
  match method {
    :visit => @visit
    :circuit_trim => @circuit_trim
  }
}

// Returns false if they had already been told of that method and day, and keeps that earlier
// record.
pub fn Told.record(edit self, method: Method, letter: Letter) -> Bool {
  claim result == ((old self).letter(method)?.work_on != letter.work_on)
  claim every other: Method {
    @letter(other)
      == if result and other == method { some(letter) } else { (old self).letter(other) }
  }

  if @letter(method)?.work_on == letter.work_on { return false }
  match method {
    :visit => @visit = letter
    :circuit_trim => @circuit_trim = letter
  }

  true
}
