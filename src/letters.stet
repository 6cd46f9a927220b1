// Decides who hears about what. Each person has one letter, whatever their roles.
import ./email { Email }
import ./night { Account, Night }
import ./report { Report }
import ./tables

pub data Letter { name: Text, to: Email, is_for_director: Bool = false, proposals: List<Text> = [] }

// Returns the letters by their addresses' keys.
pub fn address(accounts: [Account], director: Email) -> Map<Text, Letter> {
  // No two letters go to the same person.
  claim every key, letter in result { letter.to.key == key }

  // Each proposal is in its investigator's letter, and nobody else's.
  claim every account in accounts {
    result.get(account.proposal.email.key) is some(letter) and letter.proposals.has(account.id)
  }

  claim every key, letter in result {
    every id in letter.proposals {
      any account in accounts { account.id == id and account.proposal.email.key == key }
    }
  }

  // Only the director has the summary.
  claim result.has(director.key)
  claim every key, letter in result { letter.is_for_director == (key == director.key) }

  var letters = Map<Text, Letter>()
  letters[director.key] = Letter { name: "", to: director, is_for_director: true }
  for account in accounts {
    to = account.proposal.email
    edit letter = letters.get_or_insert(to.key, Letter { name: account.proposal.investigator, to })
    letter.proposals.push(account.id)
  }

  letters
}

pub fn Letter.report(self, night: Night) -> Report {
  var contents: Report = if @is_for_director { tables.summary(night) } else { Map() }
  for account in night.accounts {
    if not @proposals.has(account.id) { continue }
    for title, table in take tables.for_proposal(night, account) { contents[title] = table }
  }

  contents
}
