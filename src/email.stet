// An e-mail address, which is also how people are told apart.
import smtp
import unicode

pub type Email { pub readonly address: smtp.Address }

// This takes any address that sent/ may have a record for. For a new one, use EnteredEmail.
pub fn Email.parse(text: Str) -> Email? {
  address = (try smtp.Address.parse_international(text)).with_ascii_domain()
  Email { address }
}

// This is the same for two spellings that differ only in their capitals, in how an accent is typed,
// or in whether the domain is in its ASCII form.
pub fn Email.key(self) -> Text {
  // The library only converts the domain of an address whose local part is ASCII.
  (local, some(domain)) = @address.as_str().cut('@') else panic("an address has a domain")
  stand_in = smtp.Address.parse_international("x@{domain}") else panic("the domain was accepted")
  spelling = local + stand_in.with_ascii_domain().as_str().trim_prefix("x")

  // unicode.name_key would take straße@ and strasse@ for one person.
  unicode.nfc(unicode.fold_simple(unicode.nfd(spelling)))
}

pub Email is Shown {
  fn text(self) -> Text { @address.as_str() }
}

pub Email is FromText {
  misfit = "must be one e-mail address"
  fn read(text: Str) -> Email? { Email.parse(text) }
}

// An address that's given in a schedule, or as the director's or the sender's. Outside ASCII, it
// has only letters, digits and combining marks.
pub type EnteredEmail { pub readonly email: Email }

pub fn EnteredEmail.parse(text: Str) -> EnteredEmail? {
  // The text is checked as it was typed, since a domain's ASCII form can hide punctuation.
  if not text.char_list().all(c => Int(c) < 128 or is_part_of_a_word(c)) { return none }
  EnteredEmail { email: try Email.parse(text) }
}

fn is_part_of_a_word(c: Char) -> Bool {
  unicode.is_letter(c)
    or unicode.is_digit(c)
    or unicode.category(c) is :nonspacing_mark | :spacing_mark | :enclosing_mark
}

pub EnteredEmail is Shown {
  fn text(self) -> Text { "{@email}" }
}

pub EnteredEmail is FromText {
  misfit = "must be one e-mail address"
  fn read(text: Str) -> EnteredEmail? { EnteredEmail.parse(text) }
}

test "two spellings of one mailbox have one key" {
  expect Email.parse("Ann@Example.ORG")?.key() == "ann@example.org"
  expect Email.parse("j@müller.de")?.key() == Email.parse("j@xn--mller-kva.de")?.key()
}

test "an address names exactly one mailbox" {
  expect Email.parse(each("ann", "", "a@x.org, b@x.org", "Ann <a@x.org>", "a@x.org.")) is none
}
