// Gives each pair of results its one category.
import ./errors { ErrorKind }
import ./failures { Failure, failures_of }
import ./headlines { Headline }
import ./masks { Mask }
import ./pairs { Answers, Pair }
import ./results { Attempt, Result, TestId }

// The most pressing come first.
pub table Category | label: Str    | meaning: Str {
  new_failure      | "New failure" | "Fails now, and didn't before"
  changed          | "Changed"     | "Still fails, but with a different kind of error"
  flaky            | "Flaky"       | "Both failed and passed in the candidate"
  skipped          | "Skipped"     | "Is in the candidate, but wasn't run"
  vanished         | "Vanished"    | "Is missing from the candidate"
  old_failure      | "Old failure" | "Fails just as it did before"
  fixed            | "Fixed"       | "Failed before, and passes now"
  renamed          | "Renamed"     | "Passes under a new name"
  added            | "Added"       | "Is a new test, and passes"
  passing          | "Passing"     | "Passes, and didn't fail before"
}

// What a failing test has in common with others, or how a test came to stop running.
pub type Cause = error(ErrorKind) | vanished(was_failing: Bool) | skipped(was_failing: Bool)

// Tells a row from all the others. An id isn't enough, since each run numbers its own namesakes. So
// `is_extra` marks a candidate's result whose id belongs to another test in the last release.
pub data RowKey { id: TestId, is_extra: Bool = false }

// Only this file can make a row, so the claims hold wherever one is used.
pub type Row {
  pub readonly pair: Pair,
  pub readonly category: Category,
  pub readonly cause: Cause?,
  // The failed attempts in the candidate, and those in the last release.
  pub readonly failures: List<Failure>,
  pub readonly former_failures: List<Failure>,
  // This is empty unless the test fails now.
  pub readonly headline: Headline,
  // It's an old failure, or a flaky test whose errors are all known.
  pub readonly may_carry_over: Bool,
  // It would carry over, but with no message to compare, nobody can tell whether its error changed.
  pub readonly lacks_message: Bool,
  // Nothing in the runs says which of several namesakes this is.
  pub readonly has_shared_name: Bool,
  // Says which two runs the row is from.
  pub readonly fingerprint: Text,
  // These differ only for a test that was renamed or has vanished.
  pub readonly old_key: RowKey,
  pub readonly new_key: RowKey,
}
  // A test is fixed only if it's seen to pass. One that's missing or skipped never is, and nor is
  // one that merely has a name like that of a test that passes.
  claim (@category == :fixed)
    == (@pair.was(:failed) and @pair.is_now(:passed) and @pair.tie != :guessed)
  claim (@category == :new_failure) == (@pair.is_now(:failed) and not @pair.was(:failed))
  claim (@category is :changed | :old_failure) == (@pair.is_now(:failed) and @pair.was(:failed))
  claim (@category == :flaky) == @pair.is_now(:flaky)
  claim (@category == :vanished) == (@pair.after is none)
  claim (@category == :skipped) == @pair.is_now(:skipped)
  // There's something to decide about each test that fails, or that ran before and doesn't now.
  claim (@cause is not none) == (@pair.fails_now() or @pair.has_stopped())
  claim @failures.is_empty() == not @pair.fails_now()
  claim @former_failures.is_empty() == not (@pair.was(:failed) or @pair.was(:flaky))
  claim if failures.leading(@failures, @former_failures) is some(lead) {
    @cause == Cause.error(lead.kind)
  } else {
    @cause is not some(:error(_))
  }
  claim @new_key.id.name == @pair.id().name
  claim @may_carry_over
    == (((@pair.was(:failed) and @pair.is_now(:failed)) or @pair.is_now(:flaky))
      and @has_only_known_errors())
  claim (@category == :old_failure) == (@may_carry_over and @pair.is_now(:failed))
  claim @lacks_message == (@may_carry_over and not @has_both_messages())

pub spec fn Row.has_only_known_errors(self) -> Bool {
  every failure in @failures {
    any earlier in @former_failures { earlier.kind == failure.kind }
  }
}

// Whether both runs say something about each of its errors that can be compared.
pub spec fn Row.has_both_messages(self) -> Bool {
  every failure in @failures {
    failure.message.is_telling() and any earlier in @former_failures {
      earlier.kind == failure.kind and earlier.message.is_telling()
    }
  }
}

pub spec fn have_different_keys(a: Row, b: Row) -> Bool {
  a.old_key != b.old_key
    and a.old_key != b.new_key
    and a.new_key != b.old_key
    and a.new_key != b.new_key
}

pub spec fn have_own_keys(all: [Row]) -> Bool {
  every later in 0..all.size {
    every earlier in 0..later { have_different_keys(all[earlier], all[later]) }
  }
}

pub proof fn keep_own_keys(all: [Row], is_chosen: fn(Row) -> Bool) {
  claim if have_own_keys(all) { have_own_keys(all.filter(is_chosen)) }

  if all.size > 0 { keep_own_keys(all[..all.size - 1], is_chosen) }
}

pub spec fn Row.has_key(self, id: TestId) -> Bool {
  @old_key == RowKey { id } or @new_key == RowKey { id }
}

// A test that fails every attempt in both runs is changed if it has a new kind of error. Otherwise
// it's an old failure, and has no new error names whichever masks are on. No other test is either.
pub spec fn Row.is_changed_just_by_kind(self, masks: [Mask]) -> Bool {
  if @pair.before is some(before)
      and before.status == :failed
      and @pair.after is some(after)
      and after.status == :failed {
    if every attempt in after.attempts { has_failed_like(before, attempt, masks) } {
      @category == :old_failure and every failure in @failures {
        any earlier in @former_failures { earlier.kind.names == failure.kind.names }
      }
    } else {
      @category == :changed
    }
  } else {
    @category is not :changed | :old_failure
  }
}

// Whether one of a result's attempts failed with the same kind of error as this one.
pub spec fn has_failed_like(outcome: Result, attempt: Attempt, masks: [Mask]) -> Bool {
  any other in outcome.attempts {
    other.has_failed
      and errors.kind_of(other.message.gist(), masks)
        == errors.kind_of(attempt.message.gist(), masks)
  }
}

// Its failures are those of its results, and its cause is the first that isn't known, or else the
// first.
pub spec fn Row.has_its_error_as_cause(self, masks: [Mask]) -> Bool {
  unknown = @failures.find_where(failure => not any earlier in @former_failures {
    earlier.kind == failure.kind
  })

  failures.are_those_of(@failures, @pair.after, masks)
    and failures.are_those_of(@former_failures, @pair.before, masks)
    and (@failures.is_empty() or @cause == Cause.error(@failures[unknown else 0].kind))
}

pub fn compare(
  before: [Result],
  after: [Result],
  partners: Map<Int, Int>,
  answers: Answers,
  masks: [Mask],
  fingerprint: Str,
) -> List<Row> {
  // Every result is in exactly one row, and so in exactly one category.
  claim every one: Result {
    result.count(row => row.pair.before == one) == before.count(other => other == one)
  }

  claim every one: Result {
    result.count(row => row.pair.after == one) == after.count(other => other == one)
  }

  claim every row in result {
    (row.category == :fixed)
      == (row.pair.was(:failed)
        and row.pair.is_now(:passed)
        and pairs.is_certain(row.pair, answers))
  }

  claim every row in result {
    row.pair.before is none
      or row.pair.after is none
      or (row.pair.tie != :guessed) == pairs.is_certain(row.pair, answers)
  }

  claim every row in result { row.is_changed_just_by_kind(masks) }

  // Groups are made by a row's cause, and decisions lapse by it.
  claim every row in result { row.has_its_error_as_cause(masks) }

  // A name is shared if either run has it more than once, and both of a renamed test's names count.
  claim every row in result {
    row.has_shared_name
      == (has_namesake(row.pair.before, before, after)
        or has_namesake(row.pair.after, before, after))
  }

  claim every row in result { row.fingerprint == fingerprint }

  claim if pairs.joins_namesakes(partners, before, after) {
    every gone in result {
      every come in result { not pairs.part_namesakes(gone.pair, come.pair) }
    }
  }

  // A vanished test's second key is free only because no namesake of it is left over.
  claim if pairs.joins_namesakes(partners, before, after)
      and results.have_own_ids(before)
      and results.have_own_ids(after) {
    have_own_keys(result)
  }

  // A row is filed under its id in the release, and under its new one if the release lacks that.
  claim every row in result {
    if row.pair.before is some(one) { row.has_key(one.id) }
  }

  claim every row in result {
    if row.pair.after is some(one) and row.pair.before?.id.name != one.id.name {
      row.has_key(one.id) or any earlier in before { earlier.id == one.id }
    }
  }

  old_ids = Set.of(before.map(earlier => earlier.id))
  shared = results.shared_names(before, after)
  paired = pairs.pair_up(before, after, partners, answers)
  prove every pair in paired {
    if pair.before is some(earlier) { before.count(other => other == earlier) > 0 }
  }

  prove every pair in paired {
    if pair.before is some(earlier) { old_ids.has(earlier.id) }
  }

  var all = List<Row>()
  for at, pair in paired {
    invariant all.size == at and every done in 0..at { identical(all[done].pair, paired[done]) }
    invariant every row in all { row.is_keyed_by(old_ids) }
    invariant every row in all { row.is_changed_just_by_kind(masks) }
    invariant every row in all { row.has_its_error_as_cause(masks) }

    all.push(Row(pair, old_ids, shared, masks, fingerprint))
  }

  all
}

spec fn Row.is_keyed_by(self, old_ids: Set<TestId>) -> Bool {
  own_key = RowKey { id: @pair.id(), is_extra: old_ids.has(@pair.id()) }
  earlier = @pair.before else return @old_key == own_key and @new_key == own_key
  @old_key == RowKey { id: earlier.id }
    and @new_key == if @pair.tie == :same_name { @old_key } else { own_key }
}

spec fn has_namesake(outcome: Result?, before: [Result], after: [Result]) -> Bool {
  one = outcome else return false
  before.count(other => other.id.name == one.id.name) > 1
    or after.count(other => other.id.name == one.id.name) > 1
}

fn Row.new(
  pair: Pair,
  old_ids: Set<TestId>,
  shared: Set<Text>,
  masks: [Mask],
  fingerprint: Str,
) -> Row {
  proved require pair.tie != :same_name
    or (pair.before?.id.name else pair.id().name) == pair.id().name
  claim identical(result.pair, pair)
  claim result.is_keyed_by(old_ids)
  claim result.is_changed_just_by_kind(masks) and result.has_its_error_as_cause(masks)

  (now, former) = (failures_of(pair.after, masks), failures_of(pair.before, masks))
  lead = failures.leading(now, former)
  are_known = now.all(failure => failure.is_known(former))
  if pair.before is some(before) and pair.after is some(after) {
    prove are_known == every attempt in after.attempts {
      not attempt.has_failed or has_failed_like(before, attempt, masks)
    }
  }

  category = category_of(pair, are_known)
  may_carry_over = are_known and category is :old_failure | :flaky
  own_key = RowKey { id: pair.id(), is_extra: old_ids.has(pair.id()) }
  old_key = if pair.before is some(earlier) { RowKey { id: earlier.id } } else { own_key }
  Row {
    pair,
    category,
    may_carry_over,
    lacks_message: may_carry_over and not now.all(failure => can_be_compared(failure, former)),
    cause: cause_of(pair, lead),
    headline: lead?.headline(masks) else Headline {},
    failures: now,
    former_failures: former,
    has_shared_name: pair.has_name_in(shared),
    fingerprint,
    old_key,
    new_key: if pair.tie == :same_name { old_key } else { own_key },
  }
}

fn can_be_compared(failure: Failure, former: [Failure]) -> Bool {
  failure.message.is_telling()
    and former.any(earlier => earlier.kind == failure.kind and earlier.message.is_telling())
}

// A test that was flaky in the last release counts as having passed there.
fn category_of(pair: Pair, are_errors_known: Bool) -> Category {
  after = pair.after else return :vanished
  match after.status {
    :skipped => :skipped
    :flaky => :flaky
    :failed if not pair.was(:failed) => :new_failure
    :failed => if are_errors_known { :old_failure } else { :changed }
    :passed if pair.before is none => :added
    :passed if pair.was(:failed) and pair.tie != :guessed => :fixed
    :passed => if pair.tie == :same_name { :passing } else { :renamed }
  }
}

fn cause_of(pair: Pair, lead: read Failure?) -> Cause? {
  proved require (lead is not none) == pair.fails_now()
  claim (result is not none) == (pair.fails_now() or pair.has_stopped())

  if lead is some(failure) { return :error(failure.kind) }
  if not pair.has_stopped() { return none }
  if pair.after is none { :vanished(pair.was(:failed)) } else { :skipped(pair.was(:failed)) }
}

// A failure of each kind that it has, besides the one that it goes by.
pub fn Row.other_kinds(self) -> List<Failure> {
  failures.one_of_each_kind(@failures.filter(failure => @cause != Cause.error(failure.kind)))
}

// What the tester had in front of her when she dealt with a test. `cause` and `message` are those
// of the failure that it went by, and `others` has the rest.
pub data Sighting {
  category: Category,
  cause: Cause?,
  message: Text?,
  others: List<SeenError> = [],
}

pub data SeenError { kind: ErrorKind, message: Text }

pub fn Row.sighting(self) -> Sighting {
  claim result.category == @category and result.cause == @cause
  claim every later: Failure {
    result.has(later) == any seen in @failures {
      seen.kind == later.kind or seen.message.text == later.message.text
    }
  }

  lead = failures.leading(@failures, @former_failures)
    else return Sighting { category: @category, cause: @cause, message: none }

  others = @failures
    .filter(failure => failure != lead)
    .map(failure => SeenError { kind: failure.kind, message: failure.message.text })
  Sighting { category: @category, cause: @cause, message: lead.message.text, others }
}

// A later run may have other details in the same error, and other masks may give another kind for
// the same message. Neither is news.
pub fn Sighting.has(self, failure: Failure) -> Bool {
  (@cause is some(:error(kind)) and kind == failure.kind)
    or @message == failure.message.text
    or @others.any(other => other.kind == failure.kind or other.message == failure.message.text)
}

pub fn Row.looks_like(self, seen: Sighting) -> Bool {
  @category == seen.category
    and if @failures.is_empty() {
      @cause == seen.cause
    } else {
      @failures.all(failure => seen.has(failure))
    }
}
