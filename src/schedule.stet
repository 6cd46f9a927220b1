// The night's schedule, which has a row for each block of time that a proposal was given.
import ./email { Email, EnteredEmail }
import ./rows { Row, Sheet }
import ./spans { Span }

pub data Block { line: Int, instrument: Text, span: Span }

pub data Proposal {
  investigator: Text,
  email: Email,
  allocation: i128,  // The seconds left before this night, which are negative after an overrun.
  blocks: List<Block> = [],
  copy_to: List<Email> = [],  // from all of its rows, so an address may be repeated
}

// The proposals, by id.
pub type Schedule = Map<Text, Proposal>

// In a semester, `allocations` has each proposal with a grant by this night, and takes the place of
// the allocation column.
pub fn parse(text: Str, allocations: Map<Text, i128>? = none) -> Schedule {
  claim if succeeds and allocations is some(left) {
    every id, proposal in result { left.get(id) == proposal.allocation }
  }

  var schedule = Map<Text, Proposal>()
  for row in read_rows(text, is_in_semester: allocations is not none) {
    id = row.text("proposal")
    stated = read_proposal(row, id, allocations)
    edit proposal = schedule.get_or_insert(id, stated)
    if disagreement(proposal, stated) is some(column) {
      fail row.mistake("an earlier row gives {id} a different {column}")
    }

    proposal.blocks.push(Block {
      line: row.line,
      instrument: row.text("instrument"),
      span: row.span(),
    })

    proposal.copy_to.append(read_copy_to(row))
  }

  schedule
}

fn read_rows(text: Str, is_in_semester: Bool) -> List<Row> {
  sheet = Sheet(text)
  var columns: List<Str> = ["proposal", "investigator", "email", "instrument", "start", "end"]

  // A semester would ignore this column, while someone might take its figures to count.
  if not is_in_semester {
    columns.push("allocation")
  } else if sheet.has_column("allocation") {
    fail sheet.header_mistake("remove the allocation column")
  }

  if sheet.has_column("copy_to") { columns.push("copy_to") }

  // A comma that isn't quoted splits a list of addresses, which gives its row too many cells.
  sheet.rows(columns, row => {
    if row.is_filled("copy_to") { "If copy_to has a comma, use a semicolon" } else { none }
  })
}

fn read_proposal(row: Row, id: Str, allocations: Map<Text, i128>?) -> Proposal {
  Proposal {
    investigator: row.text("investigator"),
    email: EnteredEmail.parse(row.text("email"))?.email
      else fail row.mistake("email must be one address"),
    allocation: if allocations is some(left) {
      left.get(id) else fail row.mistake("{id} has no grant by this night")
    } else {
      row.seconds("allocation")
    },
  }
}

fn read_copy_to(row: Row) -> List<Email> {
  if not row.is_filled("copy_to") { return [] }
  row.list("copy_to").map(item => {
    EnteredEmail.parse(item)?.email
      else fail row.mistake("copy_to must be addresses separated by semicolons")
  })
}

// Returns a column in which two rows for one proposal differ, though they have to agree.
fn disagreement(a: Proposal, b: Proposal) -> Text? {
  if a.investigator != b.investigator { return "investigator" }
  if a.email.key() != b.email.key() { return "email" }
  if a.allocation != b.allocation { return "allocation" }
  none
}

pub fn Proposal.is_scheduled_on(self, instrument: Str) -> Bool {
  @blocks.any(block => block.instrument == instrument)
}

// Whether the address with this key is its investigator's, or one that's copied.
pub spec fn Proposal.goes_to(self, key: Str) -> Bool {
  @email.key() == key or any observer in @copy_to { observer.key() == key }
}
