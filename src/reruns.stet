// Finds the nights whose mail has left an investigator or an observer with a wrong remaining
// allocation.
import time { Date }
import ./ledger { Ledger }

// A proposal's remaining allocation, as a night's message gave it.
pub data Mailed { night: Date, proposal: Text, remaining: Text }

// Returns the figures that no later night has replaced.
pub fn latest(mailed: [Mailed]) -> List<Mailed> {
  claim every figure: Mailed {
    result.has(figure)
      == (mailed.has(figure) and every other in mailed {
        other.proposal != figure.proposal or other.night <= figure.night
      })
  }

  var last_nights = Map<Text, Date>()
  for at, figure in mailed {
    invariant every id, night in last_nights {
      any done in mailed[..at] { done.proposal == id and done.night == night }
    }

    invariant every done in mailed[..at] {
      last_nights.get(done.proposal) is some(night) and done.night <= night
    }

    edit last = last_nights.get_or_insert(figure.proposal, figure.night)
    if last < figure.night { last = figure.night }
  }

  prove every figure in mailed {
    any other in mailed {
      other.proposal == figure.proposal
        and other.night == last_nights[figure.proposal]
        and figure.night <= other.night
    }
  }

  mailed.filter(figure => last_nights[figure.proposal] == figure.night)
}

// Returns the proposals for which that night mailed something other than what they had left.
pub fn now_wrong(mailed: [Mailed], night: Date, ledger: Ledger) -> List<Text> {
  claim every id: Text {
    result.has(id) == any figure in mailed {
      figure.proposal == id
        and figure.night == night
        and figure.remaining.bytes != signed_decimal(ledger.left_after(id, night))
    }
  }

  var ids = mailed
    .filter(
      figure => figure.night == night
        and figure.remaining != "{ledger.remaining(figure.proposal, night)}"
    )
    .map(figure => figure.proposal)
  ids.sort()
  ids.dedup()
  ids
}
