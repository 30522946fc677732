// Whose a letter is, and which day it may be for.
part of state

// A sale can't be told from a corrected spelling, so any new name counts as someone else.
inline fn letters_never_pass_to_another_name(before: State, after: State) -> Bool {
  after.landowners.all_changes(before.landowners, (key, old_row, new_row) => {
    old_row?.name == new_row?.name or not after.told.has(key)
  })
}

inline fn letters_are_for_the_booked_day(before: State, after: State) -> Bool {
  State { spans, trim_bookings, visit_bookings, told, .. } = after
  told.all_changes(before.told, ((span, _), old_row, new_row) => {
    now = new_row else return true
    (now.visit == old_row?.visit or is_for(now.visit, visit_bookings.get(span)))
      and (now.circuit_trim == old_row?.circuit_trim
        or spans.get(span) is some(stored)
          and is_for(now.circuit_trim, trim_bookings.get(stored.circuit)))
  })
}

fn is_for(letter: Letter?, booking: Booking?) -> Bool {
  booking is some(booked) and letter?.work_on == booked.on
}
