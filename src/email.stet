// An e-mail address, which is also how people are told apart.
import smtp
import unicode

// `key` is the same for two spellings that differ only in their capitals.
pub type Email { pub readonly address: smtp.Address, pub readonly key: Text }

pub fn Email.parse(text: Str) -> Email? {
  address = (try smtp.Address.parse_international(text)).with_ascii_domain()
  Email { address, key: unicode.lower(address.as_str()) }
}

pub Email is Shown {
  fn text(self) -> Text { @address.as_str() }
}

pub Email is FromText {
  misfit = "must be one e-mail address"
  fn read(text: Str) -> Email? { Email.parse(text) }
}

test "two spellings of one mailbox have one key" {
  expect Email.parse("Ann@Example.ORG")?.key == "ann@example.org"
  expect Email.parse("j@müller.de")?.key == Email.parse("j@xn--mller-kva.de")?.key
}

test "an address names exactly one mailbox" {
  expect Email.parse(each("ann", "", "a@x.org, b@x.org", "Ann <a@x.org>", "a@x.org.")) is none
}
