// Decides who hears about what. Each person has one letter, whatever their roles.
import ./email { Email }
import ./ledger { Ledger }
import ./night { Account, Night }
import ./proofs/reports
import ./proposal_report
import ./report { Report }
import ./summary

pub data Letter { name: Text, to: Email, is_for_director: Bool = false, proposals: List<Text> = [] }

// Returns the letters by their addresses' keys. Those that have only copies come last, in order.
pub fn by_reader(accounts: [Account], director: Email) -> Map<Text, Letter> {
  // No two letters go to the same person.
  claim every key, letter in result { letter.to.key() == key }

  // Each proposal is in its investigator's letter and each of its observers', and nobody else's.
  claim every account in accounts {
    result.get(account.proposal.email.key()) is some(letter) and letter.proposals.has(account.id)
  }

  claim every account in accounts {
    every observer in account.proposal.copy_to {
      result.get(observer.key()) is some(letter) and letter.proposals.has(account.id)
    }
  }

  claim every key, letter in result {
    every id in letter.proposals {
      any account in accounts { account.id == id and account.proposal.goes_to(key) }
    }
  }

  // Only the director has the summary.
  claim result.has(director.key())
  claim every key, letter in result { letter.is_for_director == (key == director.key()) }

  var letters = Map<Text, Letter>()
  letters[director.key()] = Letter { name: "", to: director, is_for_director: true }
  for account in accounts {
    to = account.proposal.email
    edit letter =
      letters.get_or_insert(to.key(), Letter { name: account.proposal.investigator, to })
    letter.proposals.push(account.id)
  }

  add_copies(edit letters, copies(accounts))
  letters
}

// `key` is that of the address `to`.
data Copied { key: Text, to: Email, proposal: Text }

// Returns them in order of key.
fn copies(accounts: [Account]) -> List<Copied> {
  claim every account in accounts {
    every observer in account.proposal.copy_to {
      any copied in result {
        copied.key == observer.key() and copied.proposal == account.id
      }
    }
  }

  claim every copied in result {
    copied.to.key() == copied.key and any account in accounts {
      account.id == copied.proposal and account.proposal.goes_to(copied.key)
    }
  }

  accounts
    .flat_map(account => {
      account.proposal.copy_to.map(to => Copied { key: to.key(), to, proposal: account.id })
    })
    .sorted_by(copied => copied.key[..])
}

fn add_copies(edit letters: Map<Text, Letter>, owed: [Copied]) {
  claim have_copies(letters, old letters, owed)

  for at, copied in owed {
    invariant have_copies(letters, old letters, owed[..at])

    edit letter = letters.get_or_insert(copied.key, Letter { name: "", to: copied.to })
    letter.proposals.push(copied.proposal)
  }
}

// The letters have what they had before and these copies, and nothing else.
spec fn have_copies(letters: Map<Text, Letter>, before: Map<Text, Letter>, owed: [Copied]) -> Bool {
  (every key, had in before {
    letters.get(key) is some(letter) and every id in had.proposals { letter.proposals.has(id) }
  })
    and (every copied in owed {
      letters.get(copied.key) is some(letter) and letter.proposals.has(copied.proposal)
    })
    and (every key, letter in letters {
      if before.get(key) is some(had) {
        identical(letter.to, had.to) and letter.is_for_director == had.is_for_director
      } else {
        not letter.is_for_director
          and any copied in owed { copied.key == key and identical(copied.to, letter.to) }
      }
    })
    and every key, letter in letters {
      every id in letter.proposals {
        (before.get(key) is some(had) and had.proposals.has(id))
          or any copied in owed { copied.key == key and copied.proposal == id }
      }
    }
}

pub fn Letter.report(self, night: Night, ledger: Ledger? = none) -> Report {
  // It reports on each of the letter's proposals, however little that one got.
  claim every account in night.accounts {
    if @proposals.has(account.id) { proposal_report.reports_on(result, night, ledger, account) }
  }

  claim if @is_for_director { summary.summarizes(result, night, ledger) }

  // It has nothing else.
  claim every title, _ in result { @may_have(title, ledger) }

  var contents: Report = if @is_for_director { summary.for_night(night, ledger) } else { Map() }
  for at, account in night.accounts {
    invariant every i in 0..at {
      if @proposals.has(night.accounts[i].id) {
        proposal_report.reports_on(contents, night, ledger, night.accounts[i])
      }
    }

    invariant if @is_for_director { summary.summarizes(contents, night, ledger) }

    // No table is added that its reader may not have.
    invariant every title, _ in contents { @may_have(title, ledger) }

    if not @proposals.has(account.id) { continue }
    add_tables(edit contents, proposal_report.for_account(night, account, ledger))
    prove every i in 0..at {
      if @proposals.has(night.accounts[i].id) {
        proposal_report.reports_on(contents, night, ledger, night.accounts[i])
      }
    } by {
      reports.titles_differ(night.accounts[i].id, account.id, ledger)
    }

    proof reports.titles_differ_from_summary(account.id, ledger)
  }

  contents
}

spec fn Letter.may_have(self, title: Str, ledger: Ledger?) -> Bool {
  (@is_for_director and summary.is_summary_title(title, ledger))
    or any id in @proposals { proposal_report.is_title_for(title, id, ledger) }
}

fn add_tables(edit contents: Report, more: Report) {
  claim every title: Text {
    identical(contents.get(title), more.get(title) else (old contents).get(title))
  }

  for title, table in more { contents[title] = table }
}
