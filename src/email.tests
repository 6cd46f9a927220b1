// Each has two spellings, and no two are the same.
table Syllable | one: Str | other: Str {
  plain        | "e"      | "E"
  accented     | "\u{eb}" | "E\u{308}"
  sigma        | "ος"     | "ΟΣ"
  sharp_s      | "ß"      | "ẞ"
  double_s     | "ss"     | "SS"
}

table Domain | one: Str     | other: Str {
  plain      | "muller.de"  | "MULLER.de"
  accented   | "Müller.de"  | "xn--mller-kva.de"
  sharp_s    | "straße.de"  | "xn--strae-oqa.de"
  double_s   | "strasse.de" | "Strasse.DE"
}

data Mailbox { first: Syllable, second: Syllable, domain: Domain }

fn Mailbox.key(self, respelled: (Bool, Bool, Bool)) -> Text {
  first = if respelled.0 { @first.other } else { @first.one }
  second = if respelled.1 { @second.other } else { @second.one }
  domain = if respelled.2 { @domain.other } else { @domain.one }
  Email.parse("{first}{second}@{domain}")?.key() else panic("that's an address")
}

test "every spelling of a mailbox has its key, and no other mailbox does" (
  mailbox: Mailbox,
  respelled: (Bool, Bool, Bool),
) {
  key = mailbox.key(respelled)
  other = Mailbox { ..mailbox, first: each(Syllable.all), domain: each(Domain.all) }
  expect (other.key((false, false, false)) == key) == (other == mailbox)

  // A warning gives the key as the address to pass to --resend.
  expect Email.parse(key)?.key() == key
}

const domain_parts: List<Text> =
  "a A 1 . - _ [ ] : [1.2.3.4] xn-- ü ß ς א ＿ （ ﹫ \u{2024} \u{ad} \u{200d} \u{308}".words()
      .map(part => "{part}")
    + ["üa".repeat(20), "ü.".repeat(35)]

type Picks = List<u8> where it.size <= 5

test "an address that's accepted has a key, and reads back from its record" (picks: Picks) {
  domain = picks.map(pick => domain_parts[Int(pick) % domain_parts.size]).join("")
  email = Email.parse("{each("a", "é")}@{domain}") else return
  expect Email.parse("{email}")?.key() == email.key()
}
