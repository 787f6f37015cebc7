// How long the tester's word on a rename lasts.
import json { Json }
import ./occasions { Occasion, still_holds }
import ./pairs { Answers, Rename }

// Two runs, as far as an answer depends on them.
pub data Setting { fingerprint: Text, shared_names: Set<Text> }

fn Setting.shares(self, rename: Rename) -> Bool {
  @shared_names.has(rename.from.name) or @shared_names.has(rename.to.name)
}

pub type Occasions { of_rename: Map<Rename, Occasion> = Map() }
pub Occasions is Json

pub fn Occasions.new() -> Occasions { Occasions {} }

pub fn Occasions.record(edit self, rename: Rename, setting: Setting) {
  @of_rename[rename] = Occasion {
    fingerprint: setting.fingerprint,
    was_shared: setting.shares(rename),
  }
}

// The answers that hold for these runs.
pub fn Occasions.standing(self, given: Answers, setting: Setting) -> Answers {
  // No answer is made up, and none confirms a namesake unless it was given for these very runs.
  claim every rename, is_same_test in result {
    given.get(rename) == is_same_test
      and if is_same_test and setting.shares(rename) {
        @of_rename.get(rename)?.fingerprint == setting.fingerprint
      }
  }

  var kept = given
  kept.retain((rename, is_same_test) => not is_same_test or @still_confirms(rename, setting))
  kept
}

fn Occasions.still_confirms(self, rename: Rename, setting: Setting) -> Bool {
  still_holds(@of_rename.get(rename), setting.fingerprint, setting.shares(rename))
}

// In other runs, a namesake's number may be another's. So a confirmation holds there just if
// neither name is shared, then or now. A rejection can't make a test look fixed, and always holds.
pub proof fn lasts_just_for_the_same_tests(
  occasions: Occasions,
  given: Answers,
  rename: Rename,
  then: Setting,
  now: Setting,
) {
  claim if given.get(rename) is some(is_same_test) {
    is_shared = any setting in [then, now] {
      setting.shared_names.has(rename.from.name) or setting.shared_names.has(rename.to.name)
    }

    lapses = is_same_test and is_shared and then.fingerprint != now.fingerprint
    recorded(occasions, rename, then).standing(given, now).get(rename)
      == if lapses { none } else { some(is_same_test) }
  }
}

fn recorded(take occasions: Occasions, rename: Rename, setting: Setting) -> Occasions {
  occasions.record(rename, setting)
  occasions
}
