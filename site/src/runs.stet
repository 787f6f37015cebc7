// The two runs, as they were pasted.

pub table Side | title: Str {
  release      | "Last release"
  candidate    | "Candidate"
}

pub data Run { name: Text = "", text: Text = "" }

pub data Runs { release: Run = Run {}, candidate: Run = Run {} }

pub fn Runs.name_of(self, side: Side) -> Text {
  name = (if side == :release { @release.name } else { @candidate.name }).trim()
  if name.is_empty() { side.title } else { name }
}

const example_release: Str = embed "example/release.txt"
const example_candidate: Str = embed "example/candidate.txt"

pub const example = Runs {
  release: Run { name: "v2.3.0", text: example_release },
  candidate: Run { name: "v2.4.0-rc1", text: example_candidate },
}
