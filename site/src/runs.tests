test "runs have one fingerprint just when they have the same two texts" {
  (release, candidate) = (each("", "a", "b", "ab"), each("", "a", "b", "ab"))
  first = Runs { release: Run.pasted("v1", "a"), candidate: Run.pasted("v2", "b") }
  second = Runs { release: Run.pasted("", release), candidate: Run.pasted("", candidate) }
  expect (first.fingerprint() == second.fingerprint()) == (release == "a" and candidate == "b")
}

// Every run of up to three files, with contents that could be taken for each other's.
fn small_runs(name: Str) -> List<Run> {
  var files = ["", "a", "a;1 a"].map(text => RunFile { name, text })
  files.extend([RunFile.not_utf8(name, [0xff]), RunFile.not_utf8(name, [0xfe])])
  var all = files.map(file => Run { rounds: [[file]] })
  for first in files {
    for second in files {
      all.extend([Run { rounds: [[first, second]] }, Run { rounds: [[first], [second]] }])
    }
  }

  text = files[1]
  all + [Run { rounds: [[text, text], [text]] }, Run { rounds: [[text], [text, text]] }]
}

fn fingerprints(name: Str) -> List<Text> {
  all = small_runs(name)
  all.flat_map(release => all.map(candidate => Runs { release, candidate }.fingerprint()))
}

test "so do runs of several files, just when those are in the same places, under any names" {
  found = fingerprints("")
  expect Set.of(found).size == found.size
  expect fingerprints("a.txt") == found
}
