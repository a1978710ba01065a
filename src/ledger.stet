// Every request that has been read, from then until its one ending is handed out to be printed.
import ./ending { Ending, Excuse, Fate, Grounds }
import ./helper { Strike }

// How many times a request has to fail alone to be harmful.
pub type StrikeLimit = Int where it >= 1

// The record of a request that hasn't ended yet.
data OpenRequest {
  request: List<u8>,
  strikes: List<Strike> = [],
  // How many of its trials in a row have ended without the helper reading it.
  misses: Int = 0,
  // Whether its line is harmful now.
  has_harmful_line: Bool,
  // Whether its line was harmful when it was first sent.
  is_repeat: Bool = false,
}

// Each strike is against that very request, and each comes from a different helper.
spec fn are_independent(strikes: [Strike], number: Int) -> Bool {
  every at, strike in strikes {
    strike.request == number and every earlier in 0..at { strikes[earlier].helper != strike.helper }
  }
}

pub spec fn is_justified(ending: Ending, limit: Int) -> Bool {
  match ending.outcome {
    :harmful(:strikes(strikes)) => strikes.size == limit and are_independent(strikes, ending.number)
    :harmful(:repeat(strike)) => strike.request == ending.number
    else => true
  }
}

// Whether each ending that's new is a failure with that excuse.
pub spec fn only_adds_excuses(earlier: [Ending], endings: [Ending], excuse: Excuse) -> Bool {
  every ending in endings { earlier.has(ending) or ending.outcome == :unserved(excuse) }
}

pub spec fn times_ended(endings: [Ending], number: Int) -> Int {
  endings.count(ending => ending.number == number)
}

spec fn condemns(ending: Ending, line: [u8]) -> Bool {
  ending.request == line and ending.outcome is :harmful(_) | :recalled(:harmful | :unsaved)
}

spec fn times_harmful(endings: [Ending], line: [u8]) -> Int {
  endings.count(ending => condemns(ending, line))
}

// Whether the latest `ok` or `harmful` for exactly those bytes was `harmful`.
spec fn was_last_harmful(endings: [Ending], line: [u8]) -> Bool {
  claim if result { times_harmful(endings, line) > 0 }

  last = endings.last() else return false
  if last.request == line and last.outcome is :answered(_) | :recalled(:ok) { return false }
  condemns(last, line) or was_last_harmful(endings[..endings.size - 1], line)
}

pub type Ledger {
  pub readonly strike_limit: StrikeLimit,
  // Requests are numbered from 1 up to this.
  pub readonly request_count: Int = 0,
  open: Map<Int, OpenRequest> = Map(),
  // The lines whose latest `ok` or `harmful` in this run was `harmful`.
  harmful_lines: Set<List<u8>> = Set(),
  // How many times one of those has been answered after all.
  pub readonly pardon_count: Int = 0,
  pub readonly unreported: List<Ending> = [],
  pub readonly reported: ProofOnly<List<Ending>> = proof_only([]),
  // The serial number of each helper that has given a strike.
  pub readonly witnesses: ProofOnly<List<Int>> = proof_only([]),
}
  claim @request_count >= 0
  // A request is either open or has ended exactly once, and nothing else has an ending.
  claim every number: Int {
    times_ended(@reported, number) + times_ended(@unreported, number)
      == if 1 <= number <= @request_count and not @open.has(number) { 1 } else { 0 }
  }
  claim every number, record in @open {
    1 <= number <= @request_count
      and record.strikes.size < @strike_limit
      and are_independent(record.strikes, number)
      and every strike in record.strikes { @witnesses.has(strike.helper) }
  }
  // A request is only harmful with enough strikes against that very request.
  claim every ending in @unreported { is_justified(ending, @strike_limit) }
  claim every line: List<u8> {
    @harmful_lines.has(line) == was_last_harmful(@reported + @unreported, line)
  }
  claim every _, record in @open {
    record.has_harmful_line == @harmful_lines.has(record.request)
  }
  // A request is only a repeat if one with exactly its bytes has ended as harmful in this run.
  claim every _, record in @open {
    if record.is_repeat { times_harmful(@reported + @unreported, record.request) > 0 }
  }
  // A line only stops being harmful by a pardon.
  claim every method {
    @pardon_count >= old @pardon_count and every number: Int {
      if (old self).has_harmful_line(number) and @is_open(number) {
        @has_harmful_line(number) or @pardon_count > old @pardon_count
      }
    }
  }
  claim every method except [mark_repeat] {
    every number: Int {
      @is_repeat(number) == ((old self).is_repeat(number) and @is_open(number))
    }
  }

pub spec fn Ledger.is_open(self, number: Int) -> Bool { @open.has(number) }

pub spec fn Ledger.strikes_against(self, number: Int) -> [Strike] {
  if @open.get(number) is some(record) { record.strikes } else { [] }
}

pub fn Ledger.is_repeat(self, number: Int) -> Bool {
  @open.get(number) is some(record) and record.is_repeat
}

pub spec fn Ledger.misses_of(self, number: Int) -> Int {
  if @open.get(number) is some(record) { record.misses } else { 0 }
}

// Whether this is the earlier ledger with one more miss. That's no strike, but a request's last
// miss ends it as `no_helper`. No other request is touched.
pub spec fn Ledger.has_missed(self, number: Int, limit: Int, earlier: Ledger) -> Bool {
  misses = earlier.misses_of(number) + 1
  is_counted = if misses < limit {
    @misses_of(number) == misses
      and @strikes_against(number) == earlier.strikes_against(number)
      and @unreported == earlier.unreported
  } else {
    @unreported.last() is some(ending)
      and @unreported == earlier.unreported + [ending]
      and ending.number == number
      and ending.outcome is :unserved(:no_helper)
  }

  is_counted and @agrees_apart_from(number, earlier)
}

spec fn Ledger.agrees_apart_from(self, number: Int, earlier: Ledger) -> Bool {
  every other: Int {
    if other != number { is_same_request(@open.get(other), earlier.open.get(other)) }
  }
}

// Whether its line is harmful is no part of a request's own record, as another copy may change it.
spec fn is_same_request(first: OpenRequest?, second: OpenRequest?) -> Bool {
  one = first else return second is none
  second is some(other) and one == OpenRequest { ..other, has_harmful_line: one.has_harmful_line }
}

// Whether this is the earlier ledger with one more strike. A request's last strike ends it as
// harmful, and no other request is touched.
pub spec fn Ledger.has_added(self, strike: Strike, earlier: Ledger) -> Bool {
  strikes = earlier.strikes_against(strike.request) + [strike]
  is_repeat = earlier.is_repeat(strike.request)
  is_counted = if not is_repeat and strikes.size < @strike_limit {
    @strikes_against(strike.request) == strikes and @unreported == earlier.unreported
  } else {
    @unreported.last() is some(ending)
      and @unreported == earlier.unreported + [ending]
      and ending.number == strike.request
      and ending.outcome is :harmful(grounds)
      and match grounds {
        :strikes(listed) => not is_repeat and listed == strikes
        :repeat(only) => is_repeat and only == strike
      }
  }

  is_counted and @agrees_apart_from(strike.request, earlier)
}

pub fn Ledger.new(strike_limit: StrikeLimit) -> Ledger { Ledger { strike_limit } }

pub fn Ledger.add(edit self, take request: List<u8>) {
  claim @request_count == old @request_count + 1 and @open.has(@request_count)

  @request_count += 1
  has_harmful_line = not @harmful_lines.is_empty() and @harmful_lines.has(request)
  @open[@request_count] = OpenRequest { request, has_harmful_line }
}

// Adds a request that ended in an earlier run, and so is never open.
pub fn Ledger.add_recalled(edit self, take request: List<u8>, fate: Fate) {
  @request_count += 1
  if fate is not :ok {
    condemn(edit @harmful_lines, edit @open, request)
  } else if pardon(edit @harmful_lines, edit @open, request) {
    @pardon_count += 1
  }

  @unreported.push(Ending { number: @request_count, request, outcome: :recalled(fate) })
}

pub fn Ledger.is_settled(self) -> Bool { @open.is_empty() }

pub fn Ledger.request(self, number: Int) -> [u8] {
  proved require @is_open(number)

  record = @open.get(number) else panic("only an open request is sent")
  record.request
}

// Whether the request would be a repeat, if it were first sent now. It's asked in every round,
// while the helpers' time runs, so a long line mustn't make it slow.
pub fn Ledger.has_harmful_line(self, number: Int) -> Bool {
  claim result
    == (@open.get(number) is some(record)
      and was_last_harmful(@reported + @unreported, record.request))

  @open.get(number) is some(record) and record.has_harmful_line
}

// The request is being sent for the first time. It stays a repeat, whatever becomes of its line.
pub fn Ledger.mark_repeat(edit self, number: Int) {
  proved require @has_harmful_line(number)

  edit record = @open.get(number) else panic("only an open request is sent")
  record.is_repeat = true
}

fn condemn(edit harmful: Set<List<u8>>, edit open: Map<Int, OpenRequest>, line: [u8]) {
  if harmful.add(line) { tell_copies(edit open, line, is_harmful: true) }
}

// Returns true if the line was harmful. A run with no harmful request doesn't pay for hashing it.
fn pardon(edit harmful: Set<List<u8>>, edit open: Map<Int, OpenRequest>, line: [u8]) -> Bool {
  was_harmful = not harmful.is_empty() and harmful.swap_remove(line)
  if was_harmful { tell_copies(edit open, line, is_harmful: false) }
  was_harmful
}

fn tell_copies(edit open: Map<Int, OpenRequest>, line: [u8], is_harmful: Bool) {
  for _, edit record in open {
    if record.request == line { record.has_harmful_line = is_harmful }
  }
}

pub fn Ledger.answer(edit self, number: Int, take answer: List<u8>) {
  proved require @is_open(number)

  record = @open.swap_remove(number) else panic("only an open request is answered")
  if pardon(edit @harmful_lines, edit @open, record.request) { @pardon_count += 1 }
  @unreported.push(Ending { number, request: record.request, outcome: :answered(answer) })
}

pub fn Ledger.give_up(edit self, number: Int, excuse: Excuse) {
  proved require @is_open(number)
  claim every other: Int {
    if other != number {
      @has_harmful_line(other) == (old self).has_harmful_line(other)
    }
  }

  record = @open.swap_remove(number) else panic("only an open request is given up")
  @unreported.push(Ending { number, request: record.request, outcome: :unserved(excuse) })
}

// Returns true if that was the request's last strike, which ends it as harmful.
pub fn Ledger.add_strike(edit self, strike: Strike) -> Bool {
  proved require @is_open(strike.request) and not @witnesses.has(strike.helper)
  claim @has_added(strike, old self)

  number = strike.request
  var record = @open.swap_remove(number) else panic("only an open request is on trial")
  record.strikes.push(strike)
  record.misses = 0
  @witnesses = proof_only(@witnesses + [strike.helper])
  if not record.is_repeat and record.strikes.size < @strike_limit {
    @open[number] = record
    return false
  }

  grounds: Grounds = if record.is_repeat { :repeat(strike) } else { :strikes(record.strikes) }
  condemn(edit @harmful_lines, edit @open, record.request)
  @unreported.push(Ending { number, request: record.request, outcome: :harmful(grounds) })
  true
}

// Returns true if that was the request's last miss, which ends it as `no_helper`.
pub fn Ledger.add_miss(edit self, number: Int, limit: Int) -> Bool {
  proved require @is_open(number)
  claim @has_missed(number, limit, old self)

  edit record = @open.get(number) else panic("only an open request is on trial")
  record.misses += 1
  if record.misses < limit { return false }
  @give_up(number, :no_helper)
  true
}

// Returns the endings that haven't been returned before.
pub fn Ledger.take_endings(edit self) -> List<Ending> {
  claim @reported == old @reported + result
  claim every ending in result { is_justified(ending, @strike_limit) }
  claim if @is_settled() {
    every number in 1..=@request_count { times_ended(@reported, number) == 1 }
  }

  @reported = proof_only(@reported + @unreported)
  replace(edit @unreported, [])
}

// Ends whatever is still open as interrupted, and returns the last endings.
pub fn Ledger.close(edit self) -> List<Ending> {
  claim @reported == old @reported + result and @request_count == old @request_count
  claim every number in 1..=@request_count { times_ended(@reported, number) == 1 }

  numbers = @open.keys().sorted()
  for at, number in numbers {
    invariant every other: Int {
      numbers[at..].count_of(other) == if @is_open(other) { 1 } else { 0 }
    }

    @give_up(number, :interrupted)
  }

  @take_endings()
}
