// Reads each of a run's files in its own format, and makes one run of them and their reruns.
import ../rules/reruns
import ../rules/results
import ../runs { Place, Round, RunFile, Runs }
import ./formats
import ./reading { Reading, Unread }

pub fn read(rounds: [Round]) -> Reading { combined(read_files(rounds)) }

// Moving on loses no result or attempt of the candidate that shipped, and adds none.
pub proof fn next_release_reads_as_the_candidate(shipped: Runs) {
  claim identical(read(shipped.for_next_release().release.rounds), read(shipped.candidate.rounds))
}

// What's in each file of each round.
pub fn read_files(rounds: [Round]) -> List<List<Reading>> {
  if runs.is_blank(rounds) { return [[Reading {}]] }
  List.filled_by(rounds.size, round => List.filled_by(rounds[round].size, file => {
    label = if runs.is_one_paste(rounds) {
      ""
    } else {
      runs.label_at(rounds, Place { round, file })
    }

    read_file(rounds[round][file], label)
  }))
}

fn read_file(file: RunFile, label: Str) -> Reading {
  // No file is passed over in silence.
  claim not result.results.is_empty() or not result.unread.is_empty()

  var found = formats.read(file.text)
  if found.results.is_empty() and found.unread.is_empty() {
    why = if file.undecoded is none {
      "it has no results"
    } else {
      "it couldn't be read as UTF-8 text"
    }

    found.unread.push(Unread { line: none, text: why })
  }

  for edit one in found.results { one.set_file(label) }
  for edit one in found.unread {
    one.file = label
    one.file_gave_no_result = found.results.is_empty()
  }

  found
}

pub fn combined(rounds: [List<Reading>]) -> Reading {
  claim results.have_own_ids(result.results) and results.numbers_only_namesakes(result.results)

  // Each attempt in a file is in exactly one result, which has its test's name.
  claim every name: Text {
    every attempt: results.Attempt {
      reruns.times_in(result.results, name, attempt)
        == rounds.sum(files => reruns.times_in(files.flat_map(file => file.results), name, attempt))
    }
  }

  claim result.unread == rounds.flat_map(files => files.flat_map(file => file.unread))

  var all = List<results.Result>()
  for files in rounds {
    all = reruns.with_rerun(all, files.flat_map(file => file.results))
  }

  results.number_repeats(edit all)
  Reading {
    results: all,
    unread: rounds.flat_map(files => files.flat_map(file => file.unread)),
    ignored_columns: Set.of(rounds.flat_map(files => files.flat_map(file => file.ignored_columns)))
      .keys(),
  }
}
