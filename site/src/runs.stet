// The two runs, as they were pasted.
import codec
import sha256

pub table Side | title: Str {
  release      | "Last release"
  candidate    | "Candidate"
}

pub data Run { name: Text = "", text: Text = "" }

pub data Runs { release: Run = Run {}, candidate: Run = Run {} }

pub fn Runs.name_of(self, side: Side) -> Text {
  name = (if side == :release { @release.name } else { @candidate.name }).trim()
  if name.is_empty() { side.title } else { name }
}

// Stands for the two texts, whatever the runs are called. The size says where the first one ends.
pub fn Runs.fingerprint(self) -> Text {
  codec.hex(sha256.sha256("{@release.text.size} {@release.text}{@candidate.text}"))
}

const example_release: Str = embed "example/release.txt"
const example_candidate: Str = embed "example/candidate.txt"

pub const example = Runs {
  release: Run { name: "v2.3.0", text: example_release },
  candidate: Run { name: "v2.4.0-rc1", text: example_candidate },
}

test "runs have one fingerprint just when they have the same two texts" {
  (release, candidate) = (each("", "a", "b", "ab"), each("", "a", "b", "ab"))
  first = Runs { release: Run { name: "v1", text: "a" }, candidate: Run { name: "v2", text: "b" } }
  second = Runs { release: Run { text: release }, candidate: Run { text: candidate } }
  expect (first.fingerprint() == second.fingerprint()) == (release == "a" and candidate == "b")
}
