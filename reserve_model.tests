// Mixes steps and calls of `reserve` at random, on memory with stuck words.

import ./helpers {
  Below, Ends, Few, Recorder, addresses_in, finish_round, is_free_word, memory_with, span,
  span_between, stuck, suspects, tester_of,
}
import ./march { BadSettings, Report, Settings, Span, StepKind, Tester, Verdict }

type Distance = Int where 1 <= it <= 20

data Setup {
  overlap: Below<4>,
  extra_width: Below<4>,
  checks_lines: Bool,
  distances: Few<Distance, 5>,
  broken: Few<Below<24>, 5>,
}

// Most ranges are short, so that some words stay free. `near` counts from the next step's start.
type Choice = at(Below<24>, Below<4>) | near(Below<4>, Below<4>) | from(Below<24>)

// Some steps, and then a call.
data Turn { steps: u8, choice: Choice }

fn Setup.tester(self) -> Tester {
  tester_of(Settings {
    region: span(1, 23),
    budget: 10 * (@overlap + 2 + @extra_width),
    overlap: @overlap,
    checks_lines: @checks_lines,
    distances: @distances.map(distance => Size(distance)),
  })
}

fn Setup.recorder(self) -> Recorder {
  Recorder { memory: memory_with([21; 24], @broken.map(address => stuck(address))) }
}

fn Choice.range(self, next: Size) -> Span {
  match self {
    :at(start, size) => span(start, start + size)
    :near(offset, size) => span(next + offset, next + offset + size)
    :from(start) => span(start, 30)
  }
}

// The plain version keeps a set of the free words, and looks for each step's words one at a time.
data Plain {
  free: Set<Int>,
  width: Size,
  overlap: Size,
  kinds: List<StepKind>,
  // The next step is of this kind, and starts at this word or above.
  kind_index: Size = 0,
  start: Size = 0,
  // While narrowing, it judges this many words, after skipping some.
  skipped: Size = 0,
  judged: Size? = none,
}

fn Setup.plain(self) -> Plain {
  var kinds: List<StepKind> = [:slice]
  if @checks_lines { kinds.extend(List.filled_by(5, line => StepKind.line(line))) }
  for distance in 1..=20 {
    if @distances.has(distance) { kinds.push(:distance(distance)) }
  }

  free = Set.of(List.filled_by(22, at => at + 1))
  var plain = Plain { free, width: @overlap + 2 + @extra_width, overlap: @overlap, kinds }
  _ = plain.find_step()
  plain
}

// How far above its words a step's partners are. A slice's words count as their own partners.
fn gap_of(kind: StepKind) -> Size {
  match kind {
    :slice => 0
    :line(line) => 1 << line
    :distance(distance) => distance
  }
}

fn Plain.kind(self) -> StepKind { @kinds[@kind_index] }

fn Plain.may_take(self, address: Int) -> Bool {
  gap = gap_of(@kind())
  if @kind() is :line(_) and (address & gap) != 0 { return false }
  @free.has(address) and @free.has(address + gap)
}

// The next step's words, without their partners.
fn Plain.lows(self) -> List<Size> {
  most = match @kind() {
    :slice => @width
    :line(_) => 1
    :distance(_) => @width / 2
  }

  var lows = List<Size>()
  while lows.size < most and @may_take(@start + lows.size) { lows.push(@start + lows.size) }
  lows
}

fn Plain.swept(self) -> List<Size> {
  Set.of(@lows() + @lows().map(low => Size(low + gap_of(@kind())))).keys().sorted()
}

// Moves up to the first word that can start a step. Returns true if it passed the round's end.
fn Plain.find_step(edit self) -> Bool {
  var ends_round = false
  while not @may_take(@start) {
    @start += 1
    if @start < 24 { continue }
    @start = 0
    @kind_index = (@kind_index + 1) % @kinds.size
    if @kind_index == 0 { ends_round = true }
  }

  ends_round
}

// Returns the step's kind, the words that it judged, its verdict, and whether it ended the round.
fn Plain.step(edit self, broken: [Below<24>]) -> (StepKind, List<Size>, Verdict, Bool) {
  kind = @kind()
  swept = @swept()
  words = copy swept[@skipped..].first_items(@judged else swept.size)
  bad = words.filter(address => broken.has(address))
  if bad.size > 1 {
    @judged = words.size.ceil_div(2)
    return (kind, words, :mismatch, false)
  }

  verdict: Verdict = if bad.first() is some(address) { :suspect(address) } else { :passed }
  @skipped += words.size
  @judged = 2 * words.size
  if @skipped < swept.size { return (kind, words, verdict, false) }

  @skipped = 0
  @judged = none
  end = @start + @lows().size
  @start = match kind {
    :slice => if @free.has(end) { end - @overlap } else { end }
    :line(_) => 24
    :distance(_) => end
  }

  (kind, words, verdict, @find_step())
}

// Returns whether it ended the round, or none if the range is refused.
fn Plain.reserve(edit self, range: Span) -> Bool? {
  if @free.all(address => range.has(address)) { return none }
  if @swept().any(address => range.has(address)) {
    @skipped = 0
    @judged = none
  }

  @free.retain(address => not range.has(address))
  @find_step()
}

fn answer_to(edit tester: Tester, range: Span) -> Bool? {
  tester.reserve(range) catch :nothing_to_test { return none }
}

test "steps and calls agree with a plain version, and keep the data" (
  setup: Setup,
  turns: List<Turn>,
) {
  var tester = setup.tester(), plain = setup.plain(), recorder = setup.recorder()
  before = copy recorder.memory.words
  for turn in turns + [Turn { steps: 31, choice: :at(0, 0) }] {
    for _ in 0..turn.steps % 32 {
      recorder.events.clear()
      swept = plain.swept()
      Report { kind, words, verdict, ends_round } = tester.step(edit recorder)
      expect (kind, addresses_in(words), verdict, ends_round) == plain.step(setup.broken)
      expect Set.of(recorder.events.map(event => event.address())).keys() == swept
      expect recorder.events.size <= tester.settings.budget and recorder.memory.words == before
    }

    range = turn.choice.range(plain.start)
    expect answer_to(edit tester, range) == plain.reserve(range)
    for address in 0..30 {
      expect is_free_word(tester.settings, address) == plain.free.has(address)
    }
  }
}

test "the round after a call is a new tester's" (setup: Setup, turns: Few<Turn, 5>) {
  var tester = setup.tester(), recorder = setup.recorder(), last_start = 0
  for turn in turns {
    var is_between_rounds = false
    for _ in 0..=turn.steps % 32 {
      report = tester.step(edit recorder)
      last_start = report.words.first.start
      is_between_rounds = report.ends_round
    }

    if answer_to(edit tester, turn.choice.range(last_start)) == true { is_between_rounds = true }
    var later = copy tester, fresh = Tester(tester.march, tester.settings)
    if not is_between_rounds { _ = finish_round(edit later, edit recorder) }
    expect finish_round(edit later, edit recorder) == finish_round(edit fresh, edit recorder)
  }
}

test "reserving each word as it's named finds every stuck one, and the next round is quiet" (
  setup: Setup,
) {
  var tester = setup.tester(), recorder = setup.recorder(), named = List<Size>()
  loop {
    report = tester.step(edit recorder)
    if report.verdict is :suspect(address) {
      named.push(address)
      if tester.reserve(span(address, address + 1)) { break }
    }

    if report.ends_round { break }
  }

  expect named == Set.of(setup.broken).keys().filter(address => 1 <= address < 23).sorted()
  expect finish_round(edit tester, edit recorder).all(report => report.verdict is :passed)
}

// The boundaries between words that a range has, at its ends or inside it.
fn boundaries(range: Span) -> List<Size> {
  List.filled_by(range.size() + 1, at => Size(range.start + at))
}

// The plain version of the list. Two ranges overlap or adjoin if they share a boundary.
fn plain_list(listed: [Span], range: Span) -> List<Span> {
  own = Set.of(boundaries(range))
  if own.size == 1 or listed.any(other => Set.of(boundaries(other)).has_all(own)) { return listed }

  var rest = List<Span>(), joined = boundaries(range)
  for other in listed {
    if boundaries(other).any(at => own.has(at)) {
      joined.extend(boundaries(other))
    } else {
      rest.push(other)
    }
  }

  joined.sort()
  rest + [span(joined[0], joined[joined.size - 1])]
}

test "the list agrees with a plain version, whatever it began as" (
  given: Few<Ends, 5>,
  choices: List<Choice>,
) {
  // The region goes past the given ranges, so some word is free. A call may still be refused.
  var listed = given.map(ends => span_between(ends))
  settings = Settings { region: span(4, 26), budget: 40, reserved: listed }
  var tester = tester_of(settings)
  for choice in choices {
    range = choice.range(listed.last()?.end else 0)
    if answer_to(edit tester, range) is not none { listed = plain_list(listed, range) }
    expect tester.settings.reserved == listed
  }
}
