// Reading an account's name, and telling when two spellings are the same one.
import error
import unicode
import server/account
import server/http { Request }

// A JSON body or a form that has no readable "name" is refused as for a bad one.
pub fn name_in(request: Request) -> Text {
  account.text_in(request, "name") catch error.Error { status: 400 | 415, .. } {
    fail error.with_field(error.bad_request(code: "bad_name"), "name")
  }
}

// Two names have the same key if server/members takes them for the same. It doesn't offer its own
// key, and `unicode.name_key` differs from it, as by making "Groß" and "Gross" one person.
pub fn name_key(typed: Str) -> Text {
  name = unicode.trim(typed).replace("\u{200c}", "").replace("\u{200d}", "")  // without joiners
  if name.chars.any(folds_to_ascii) { return name.lower_ascii() }
  unicode.nfc(unicode.fold_simple(unicode.nfc(name)))
}

// The long s, the Greek question mark and grave accent, and the Kelvin sign.
fn folds_to_ascii(c: Char) -> Bool { c is '\u{17f}' | '\u{37e}' | '\u{1fef}' | '\u{212a}' }
