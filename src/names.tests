// These tests compare `name_key` with what server/members really does.
import server/members
import server/saved_state
import ./state { database }

fn expect_same_verdict(name: Str, spellings: [Text]) {
  var tx = saved_state.fake_tx("", Moment.epoch())
  password = members.no_password()
  _ = members.add_account(edit tx, name, password, database) catch e {
    expect e.status == 400  // Nobody can have this name.
    return
  }

  for spelling in spellings {
    expect (name_key(spelling) == name_key(name)) == (tx.members.any_by_name(spelling) is not none)
  }
}

fn respellings(name: Str) -> List<Text> {
  var all = List<Text>()
  for form in [unicode.nfc(name), unicode.nfd(name), unicode.nfkc(name)] {
    all.append([form, unicode.lower(form), unicode.upper(form), unicode.fold_simple(form)])
  }

  all
}

expect name_key("Ann") == name_key("aNN") and name_key("Zo\u{eb}") == name_key("ZOE\u{308}")
expect name_key("Groß") != name_key("Gross") and name_key("Zoë") != name_key("Zoe")

test "every character is the same as its other forms exactly when it is for an account" {
  for number in 0..0x20000 {
    name = "x{Char.of(u32(number)) else continue}"
    spellings = respellings(name).filter(spelling => spelling != name)
    if not spellings.is_empty() { expect_same_verdict(name, spellings) }
  }
}

test "so is every short name of awkward characters" {
  letters = "kKsSiJ\u{212a}\u{17f}\u{130}\u{3c2}\u{1f88}\u{645}"
  awkward = "{letters} \u{301}\u{307}\u{30c}\u{345}\u{200c}".char_list()
  for first in awkward {
    for second in awkward {
      for third in awkward {
        name = "{first}{second}{third}"
        altered: List<Text> = [
          "{first}{third}",
          "{first}\u{200d}{second}{third}",
          " {name}\t",
          name.upper_ascii(),
        ]
        expect_same_verdict(name, respellings(name) + altered)
      }
    }
  }
}
