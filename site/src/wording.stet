// The sentences that the page and its report share.
import ./rules/verdict { Reason }

pub fn reason(given: Reason) -> Text {
  (one, many) = match given.ground {
    :blocking => ("test is marked blocking", "tests are marked blocking")
    :undecided_new => ("new failure is undecided", "new failures are undecided")
    :undecided_changed => ("changed failure is undecided", "changed failures are undecided")
    :undecided_stopped =>
      ("test that stopped running is undecided", "tests that stopped running are undecided")
    :unconfirmed_rename =>
      ("failing test's rename is unconfirmed", "failing tests' renames are unconfirmed")
    :unread_lines => ("pasted line wasn't understood", "pasted lines weren't understood")
    :nothing_ran => return "No test ran in the candidate"
    :tolerated => ("test is tolerated", "tests are tolerated")
    :old_failure => ("old failure carries over", "old failures carry over")
    :fixed => ("test is fixed", "tests are fixed")
  }

  given.count.with_noun(one, many)
}
