// A test's failed attempts, each with its kind of error.
import ./errors { ErrorKind }
import ./headlines { Headline }
import ./masks { Mask }
import ./messages { Message }
import ./results { Result }

pub data Failure { message: Message, kind: ErrorKind }

pub fn failures_of(outcome: Result?, masks: [Mask]) -> List<Failure> {
  claim are_those_of(result, outcome, masks)

  found = outcome else return []
  found.attempts.filter(attempt => attempt.has_failed).map(attempt => Failure {
    message: attempt.message,
    kind: errors.kind_of(attempt.message.gist(), masks),
  })
}

// Whether each failed attempt is among these, with its own kind of error and its own error names,
// and nothing else is.
pub spec fn are_those_of(all: [Failure], outcome: Result?, masks: [Mask]) -> Bool {
  found = outcome else return all.is_empty()
  has_each = every attempt in found.attempts {
    if attempt.has_failed {
      any failure in all { failure.message == attempt.message }
    }
  }

  has_each and every failure in all {
    failure.kind == errors.kind_of(failure.message.gist(), masks)
      and failure.kind.names == errors.names_in(failure.message.gist())
      and any attempt in found.attempts {
        attempt.has_failed and attempt.message == failure.message
      }
  }
}

// `former` has the same test's failures in the last release.
pub fn Failure.is_known(self, former: [Failure]) -> Bool {
  former.any(earlier => earlier.kind == @kind)
}

// The failure that a test goes by.
pub fn leading(all: [Failure], former: [Failure]) -> read Failure? {
  all.first_where(failure => not failure.is_known(former)) else all.first()
}

pub fn Failure.headline(self, masks: [Mask]) -> Headline {
  @message.outline?.masked(masks) else Headline { lead: @kind.pattern }
}

// The first failure of each kind.
pub fn one_of_each_kind(all: [Failure]) -> List<Failure> {
  all.group_by(failure => failure.kind).map((_, alike) => alike[0])
}
