// Takes a rerun's results into the run that it follows.
import ./results { Attempt, Result }

// A rerun's result is more attempts at the test of that name. If there's no such test, or nothing
// says which of several it is, it's one more test.
pub fn with_rerun(run: [Result], rerun: [Result]) -> List<Result> {
  // Each of the run's tests keeps its place, its name and its attempts, and gains just its rerun's.
  claim result.size >= run.size and every at in 0..run.size {
    result[at].id == run[at].id
      and if is_retried(run[at].id.name, run, rerun) {
        any again in rerun {
          again.id.name == run[at].id.name
            and result[at].attempts == run[at].attempts + again.attempts
        }
      } else {
        result[at] == run[at]
      }
  }

  claim result[run.size..] == rerun.filter(again => not is_retried(again.id.name, run, rerun))

  // No attempt is lost, repeated, made up or moved to a test of another name.
  claim every name: Text {
    every attempt: Attempt {
      times_in(result, name, attempt)
        == times_in(run, name, attempt) + times_in(rerun, name, attempt)
    }
  }

  shared = results.shared_names(run, rerun)
  positions = positions_of(run)
  var all = run.list()
  for done, again in rerun {
    invariant all.size >= run.size and every at in 0..run.size {
      all[at].id == run[at].id
        and if is_retried(run[at].id.name, run, rerun)
            and rerun[..done].any(one => one.id.name == run[at].id.name) {
              any one in rerun {
                one.id.name == run[at].id.name
                  and all[at].attempts == run[at].attempts + one.attempts
              }
            } else {
              all[at] == run[at]
            }
    }

    invariant all[run.size..]
      == rerun[..done].filter(one => not is_retried(one.id.name, run, rerun))
    invariant every name: Text {
      every attempt: Attempt {
        times_in(all, name, attempt)
          == times_in(run, name, attempt) + times_in(rerun[..done], name, attempt)
      }
    }

    prove (not shared.has(again.id.name) and positions.has(again.id.name))
      == is_retried(again.id.name, run, rerun)
    if not shared.has(again.id.name) and positions.get(again.id.name) is some(at) {
      all[at].add_attempts(again.attempts)
    } else {
      all.push(again)
    }
  }

  all
}

fn positions_of(run: [Result]) -> Map<Text, Int> {
  claim every name, at in result { 0 <= at < run.size and run[at].id.name == name }
  claim every at in 0..run.size { result.has(run[at].id.name) }

  Map.of(List.filled_by(run.size, at => at), at => (run[at].id.name, at))
}

spec fn is_retried(name: Str, run: [Result], rerun: [Result]) -> Bool {
  run.count(one => one.id.name == name) == 1 and rerun.count(one => one.id.name == name) == 1
}

// How often the tests of this name have this attempt.
pub spec fn times_in(run: [Result], name: Str, attempt: Attempt) -> Int {
  run.sum(one => if one.id.name == name {
    one.attempts.count(other => other == attempt)
  } else {
    0
  })
}
