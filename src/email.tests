// Each has two spellings, and no two are the same.
table Syllable | one: Str | other: Str {
  plain        | "e"      | "E"
  accented     | "\u{eb}" | "E\u{308}"
  sigma        | "ος"     | "ΟΣ"
  sharp_s      | "ß"      | "ẞ"
  double_s     | "ss"     | "SS"
}

table Domain | one: Str     | other: Str {
  plain      | "muller.de"  | "MULLER.de"
  accented   | "Müller.de"  | "xn--mller-kva.de"
  sharp_s    | "straße.de"  | "xn--strae-oqa.de"
  double_s   | "strasse.de" | "Strasse.DE"
}

data Mailbox { first: Syllable, second: Syllable, domain: Domain }

fn Mailbox.key(self, respelled: (Bool, Bool, Bool)) -> Text {
  first = if respelled.0 { @first.other } else { @first.one }
  second = if respelled.1 { @second.other } else { @second.one }
  domain = if respelled.2 { @domain.other } else { @domain.one }
  Email.parse("{first}{second}@{domain}")?.key else panic("that's an address")
}

test "every spelling of a mailbox has its key, and no other mailbox does" (
  mailbox: Mailbox,
  respelled: (Bool, Bool, Bool),
) {
  key = mailbox.key(respelled)
  other = Mailbox { ..mailbox, first: each(Syllable.all), domain: each(Domain.all) }
  expect (other.key((false, false, false)) == key) == (other == mailbox)

  // A warning gives the key as the address to pass to --resend.
  expect Email.parse(key)?.key == key
}
