// How long the tester's word about a test lasts, whether she tolerated it or confirmed its rename.

// The runs that she gave it for, and whether the test's name was shared in them.
pub data Occasion { fingerprint: Text, was_shared: Bool }

// In other runs, a shared name's number may belong to any of its namesakes. There's no `occasion`
// in what the page's earliest versions saved.
pub fn still_holds(occasion: read Occasion?, fingerprint: Str, is_shared: Bool) -> Bool {
  then = occasion else return not is_shared
  then.fingerprint == fingerprint or not (then.was_shared or is_shared)
}
