// This test compares any series of runs on the example night with a model of who is owed what.
import server/scenarios { run_command, write_file, checkpoint, set_peer, PeerResponse }
import ./helpers { command, correct, example_files, mail_to, record_path, with_night }

// Before each run, the logs, the director and P2's observers are set to one of a few states, so
// that a later run often undoes a correction or repeats one.
type Person = dir | ann | bo | cy
type RelayState = working | never_confirms | refuses

data Run {
  is_flat_cut: Bool,
  is_arc_cut: Bool,
  director: Person,
  holder_of_p2: Person,
  observers_of_p2: [Person?; 2],
  relay: RelayState,
  resend: Person?,
}

type Runs = List<Run> where it.size <= 6

fn Person.address(self) -> Text { "{@name}@example.org" }

fn Run.shows_p2(self, person: Person) -> Bool {
  person == @holder_of_p2 or @observers_of_p2.has(person)
}

// The facts that a person's report depends on. Everyone shares the flat, and P3 has the arc.
fn Run.facts_for(self, person: Person) -> List<Text> {
  var facts = List<Text>()
  if person == @director {
    facts.push("summary {@is_flat_cut} {@is_arc_cut} {@holder_of_p2}")
  }

  if person == :ann { facts.push("P1 and P3 {@is_flat_cut} {@is_arc_cut}") }
  if @shows_p2(person) { facts.push("P2 {@is_flat_cut}") }
  facts
}

fn Run.prepare(self) {
  for (path, contents) in example_files() { write_file(path, contents) }
  if @is_flat_cut { correct("night/exposures.csv", "100,flat", "90,flat") }
  if @is_arc_cut { correct("night/exposures.csv", "60,arc", "50,arc") }
  correct("night/schedule.csv", "bo@example.org", @holder_of_p2.address())
  correct("night/schedule.csv", "\n", ",\n")
  correct("night/schedule.csv", "allocation,", "allocation,copy_to")
  copy_to = @observers_of_p2.map(observer => observer?.address() else "").join(";")
  correct("night/schedule.csv", "7200,", "7200,{copy_to}")
  response: PeerResponse = match @relay {
    :working => :ok
    :never_confirms => :drop
    :refuses => :status(550)
  }

  set_peer("smtp", response, optional: true)
}

data Told { logs: Run, facts: List<Text>, version: Int, is_confirmed: Bool }

// What a person should be sent by this run, if anything.
fn owed(run: Run, person: Person, last: Told?) -> Told? {
  facts = run.facts_for(person)
  is_confirmed = run.relay == :working
  first = Told { logs: run, facts, version: 1, is_confirmed }
  told = last else return if facts.is_empty() { none } else { first }
  if told.facts != facts { return Told { ..first, version: told.version + 1 } }

  if not told.is_confirmed and run.resend == person { Told { ..told, is_confirmed } } else { none }
}

fn expect_mail_of(run: Run, person: Person, told: Told, text: Str) {
  expect text.lines()[0]
    == if told.version == 1 {
      "Observing report for the night of 2027-01-06"
    } else {
      "Corrected observing report for the night of 2027-01-06 (version {told.version})"
    }

  expect text.contains("is withdrawn") == told.facts.is_empty()
  expect text.contains("\nThe whole night\n") == (person == run.director)
  expect text.contains("\nTime for P1\n") == (person == :ann)
  expect text.contains("\nTime for P2\n") == run.shows_p2(person)
  expect text.contains("\nTime for P3\n") == (person == :ann)
}

// Whichever message was the last to arrive, its reader is told what has changed since that one.
fn expect_changes_since(arrived: Told, now: Told, person: Person, text: Str) {
  heading = "What changed since version {arrived.version}"
  lists = text.split_text("\n\n").filter(paragraph => paragraph.starts_with(heading))
  expect lists.size == 1

  was_director = person == arrived.logs.director
  is_director = person == now.logs.director
  had_p2 = arrived.logs.shows_p2(person)
  has_p2 = now.logs.shows_p2(person)
  sees_arc = person == :ann or (was_director and is_director)
  sees_flat = sees_arc or (had_p2 and has_p2)
  expect lists[0].contains("e6: Duration was")
    == (sees_arc and arrived.logs.is_arc_cut != now.logs.is_arc_cut)
  expect lists[0].contains("e1: Duration was")
    == (sees_flat and arrived.logs.is_flat_cut != now.logs.is_flat_cut)
  expect lists[0].contains("The whole night: removed") == (was_director and not is_director)
  expect lists[0].contains("Time for P2: added") == (has_p2 and not had_p2)
}

test "any series of corrections and reruns matches a model of each inbox" (runs: Runs)
    with scenarios {
  with_night(() => {
    var model = Map<Person, Told>()

    // For each person, the messages that may be the last to have arrived.
    var inboxes = Map<Person, List<Told>>()
    for run in runs {
      run.prepare()
      var arguments = command.replace("dir@example.org", run.director.address())
      if run.resend is some(person) and model.has(person) {
        arguments.add(" --resend {person.address()}")
      }

      since = checkpoint()
      result = run_command(arguments)
      var is_any_refused = false, refused_withdrawals = 0
      for person in Person.all {
        texts = mail_to(since, person.name)
        told = owed(run, person, model.get(person)) else {
          expect texts.is_empty()
          continue
        }

        if run.relay == :refuses {
          is_any_refused = true
          if told.facts.is_empty() {
            refused_withdrawals += 1
            expect result.stderr.lines().any(line => {
              line.starts_with("night-report: {person.address()}: not sent: ")
                and line.ends_with(" remove {record_path(person.address())}")
            })
          }

          continue
        }

        expect texts.size == 1
        expect since.outgoing_calls("MAIL {person.address()}")[0].header("subject")
          == texts[0].lines()[0]
        expect_mail_of(run, person, told, texts[0])
        model[person] = told

        edit inbox = inboxes.get_or_insert(person, [])
        inbox.retain(earlier => earlier.version != told.version)
        if not told.facts.is_empty() {
          for arrived in inbox { expect_changes_since(arrived, told, person, texts[0]) }
          expect texts[0].count("What changed since") == inbox.size
        }

        if told.is_confirmed { inbox.clear() }
        inbox.push(told)
      }

      is_done = not is_any_refused and model.all((_, told) => told.is_confirmed)
      expect result.exit_code == if is_done { 0 } else { 1 }
      expect result.stderr.count("sent/") == refused_withdrawals
    }
  })
}
