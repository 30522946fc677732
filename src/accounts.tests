import error
import server/saved_state

// `add_admin` takes it that an ASCII name is never a spelling of one that isn't, as the k in "kim"
// would be if logins matched it with the Kelvin sign.
test "no account's name can pass for an ASCII one, unless it's ASCII" {
  set_time_limit(120s)
  var tx = saved_state.fake_tx("", Moment.epoch())
  for middle in [""] + List.filled_by(95, i => "{Char(u8(32 + i))}") {
    name = "x{middle}x"
    if name == name.lower_ascii() and middle != "/" {
      _ = members.add_account(edit tx, name, members.no_password(), database)
    }
  }

  expect tx.members.by_name("xKx") is not none
  for code in 128..=0x10ffff {
    character = Char.of(u32(code)) else continue
    name = "x{character}x"

    // A login ignores the two joiners, but no account can have one between ASCII letters.
    if tx.members.by_name(name) is not none {
      expect members.add_account(edit tx, name, members.no_password(), database) fails error.Error {
        reason: "bad_name",
        ..,
      }
    }
  }
}
