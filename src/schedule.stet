// The night's schedule, which has a row for each block of time that a proposal was given.
import ./email { Email }
import ./rows { Row }
import ./spans { Span }

pub data Block { line: Int, instrument: Text, span: Span }

pub data Proposal {
  investigator: Text,
  email: Email,
  allocation: Int,  // The seconds left before this night, which are negative after an overrun.
  blocks: List<Block> = [],
}

// The proposals, by id.
pub type Schedule = Map<Text, Proposal>

pub fn parse(text: Str) -> Schedule {
  var schedule = Map<Text, Proposal>()
  for row in rows.read(text, [
    "proposal", "investigator", "email", "instrument", "start", "end", "allocation",
  ]) {
    id = row.text("proposal")
    stated = read_proposal(row)
    edit proposal = schedule.get_or_insert(id, stated)
    if disagreement(proposal, stated) is some(column) {
      fail row.mistake("an earlier row gives {id} a different {column}")
    }

    proposal.blocks.push(Block {
      line: row.line,
      instrument: row.text("instrument"),
      span: row.span(),
    })
  }

  schedule
}

fn read_proposal(row: Row) -> Proposal {
  Proposal {
    investigator: row.text("investigator"),
    email: Email.parse(row.text("email")) else fail row.mistake("email must be one address"),
    allocation: row.seconds("allocation"),
  }
}

// Returns a column in which two rows for one proposal differ, though they have to agree.
fn disagreement(a: Proposal, b: Proposal) -> Text? {
  if a.investigator != b.investigator { return "investigator" }
  if a.email.key() != b.email.key() { return "email" }
  if a.allocation != b.allocation { return "allocation" }
  none
}

pub fn Proposal.is_scheduled_on(self, instrument: Str) -> Bool {
  @blocks.any(block => block.instrument == instrument)
}
