import ./email { Email }
import ./exposures { Setup }
import ./schedule { Block }
import ./spans { Span }

// A small world, so that generated exposures often share a proposal, a setup or a closure.
type Id = p1 | p10 | p2
type Optics = cam_r | cam_g | spec_r
type Second = Int where 0 <= it <= 24
data Stretch { start: Second, length: Second }
data Shot { when: Stretch, optics: Optics, science_for: Id?, is_standard: Bool = false }

fn Stretch.span(self) -> Span { Span { start: @start, end: @start + @length } }
fn Stretch.has(self, second: Int) -> Bool { @start <= second < @start + @length }

fn settled(shots: [Shot], closures: [Stretch], blocks: [(Id, Stretch)], allocation: Int) -> Night {
  email = Email.parse("ann@x.org") else panic("that's an address")
  var schedule = Map<Text, Proposal>()
  for id in reverse Id.all {
    schedule[id.name] = Proposal { investigator: "Ann", email, allocation }
  }

  for (id, when) in blocks {
    schedule[id.name].blocks.push(Block { line: 2, instrument: "CAM", span: when.span() })
  }

  exposures = List.filled_by(shots.size, at => shots[at].exposure("e{at}"))
  settle(schedule, exposures, closures.map(when => Closure {
    line: 2,
    span: when.span(),
    reason: "wind",
  }))
}

fn Shot.exposure(self, id: Str) -> Exposure {
  Exposure {
    line: 2,
    id,
    span: @when.span(),
    setup: Setup {
      instrument: if @optics is :spec_r { "SPEC" } else { "CAM" },
      name: if @optics is :cam_g { "g" } else { "r" },
    },
    purpose: if @science_for is some(owner) {
      :science(owner.name)
    } else {
      :calibration(if @is_standard { :standard } else { :flat })
    },
  }
}

// The model looks at each second in turn.
fn model_science(shots: [Shot], closures: [Stretch], id: Id, optics: Optics) -> Int {
  var seconds = 0
  for second in 0..48 {
    if closures.any(closure => closure.has(second)) { continue }
    seconds += shots.count(
      shot => shot.science_for == id and shot.optics == optics and shot.when.has(second)
    )
  }

  seconds
}

// The observatory pays for a standard that the dome was never open for.
fn model_shared_seconds(frame: Shot, closures: [Stretch]) -> Int {
  for second in 0..48 {
    is_open = not closures.any(closure => closure.has(second))
    if frame.when.has(second) and (is_open or not frame.is_standard) { return frame.when.length }
  }

  0
}

// It hands out a frame a second at a time, to whoever is furthest below their exact share.
fn model_shares(duration: Int, science: [Int]) -> List<Int> {
  var shares = List.filled(science.size, 0)
  if science.sum() == 0 { return shares }
  for _ in 0..duration {
    var next = 0
    for i in 1..science.size {
      if duration * science[i] - shares[i] * science.sum()
          > duration * science[next] - shares[next] * science.sum() {
        next = i
      }
    }

    shares[next] += 1
  }

  shares
}

fn model_weather(shots: [Shot], closures: [Stretch], blocks: [(Id, Stretch)], id: Id) -> Int {
  var seconds = 0
  for second in 0..48 {
    is_own = blocks.any(((owner, when)) => owner == id and when.has(second))
      or shots.any(shot => shot.science_for == id and shot.when.has(second))
    if is_own and closures.any(closure => closure.has(second)) { seconds += 1 }
  }

  seconds
}

test "each account matches a model that works a second at a time" (
  shots: List<Shot>,
  first_closure: Stretch?,
  second_closure: Stretch?,
  blocks: List<(Id, Stretch)>,
) {
  closures = [first_closure, second_closure].filter_map(closure => closure)
  night = settled(shots, closures, blocks, 50)
  frames = shots.filter(shot => shot.science_for is none)
  shares = frames.map(
    frame => model_shares(
      model_shared_seconds(frame, closures),
      Id.all.map(id => model_science(shots, closures, id, frame.optics)),
    )
  )

  expect night.accounts.size == Id.all.size
  for at, id in Id.all {
    account = night.accounts[at]
    science = Optics.all.sum(optics => model_science(shots, closures, id, optics))
    calibration = shares.sum(share => share[at])
    expect (account.id, account.science, account.calibration) == (id.name, science, calibration)
    expect account.weather == model_weather(shots, closures, blocks, id)
    expect account.remaining() == 50 - science - calibration
  }

  expect night.accounts.sum(account => account.calibration)
      + night.frames.sum(frame => frame.observatory)
    == frames.sum(frame => frame.when.length)
}

test "a block that was closed throughout is lost, though nothing was exposed" {
  block = Stretch { start: 5, length: 10 }
  night = settled([], [Stretch { start: 0, length: 24 }], [(:p1, block)], 50)
  expect night.accounts.map(account => account.weather) == [10, 0, 0]
  expect night.accounts[0].remaining() == 50
  expect night.closed_seconds == 24
}

test "the lowest allocation can still be overrun" {
  shot = Shot { when: Stretch { start: 0, length: 1 }, optics: :cam_r, science_for: :p1 }
  expect settled([shot], [], [], Int.min_value()).accounts[0].remaining()
    == i128(Int.min_value()) - 1
}
