// The two runs, as they were pasted or opened.
import codec
import json { Json }
import sha256

pub table Side | title: Str {
  release      | "Last release"
  candidate    | "Candidate"
}

pub const pasted_name = "Pasted text"

// One that was pasted has no name. One that wasn't UTF-8 has no text, and a digest of its bytes as
// `undecoded`.
pub data RunFile { name: Text = "", text: Text = "", undecoded: Text? = none }

pub fn RunFile.not_utf8(name: Str, bytes: [u8]) -> RunFile {
  RunFile { name, undecoded: codec.hex(sha256.sha256(bytes)) }
}

// An empty file that was opened isn't one, since it may be all that's left of a crash.
fn RunFile.is_blank_paste(self) -> Bool { @name.is_empty() and @text.is_blank() }

// The files of a run's first go, or of one rerun.
pub type Round = List<RunFile> where not it.is_empty()
pub type Rounds = List<Round> where not it.is_empty()

pub data Run { name: Text = "", rounds: Rounds = [[RunFile {}]] }

pub Run is Json {
  version = 2
  fn upgrade(take old: RunV1) -> Run {
    Run { name: old.name, rounds: [[RunFile { text: old.text }]] }
  }
}

data RunV1 { name: Text = "", text: Text = "" }
pub RunV1 is Json

pub fn Run.pasted(name: Str, text: Str) -> Run { Run { name, rounds: [[RunFile { text }]] } }

// Where a file is in a run. Round 0 is the first go, and round 1 the first rerun.
pub data Place { round: Int = 0, file: Int = 0 }

// A run's name is shown without the spaces around it.
spec fn has_file_named(files: [RunFile], name: Str) -> Bool {
  any file in files { not file.name.is_empty() and file.name.trim() == name.trim() }
}

// Whether a change has left a run named after a file that it had, and no longer has.
spec fn has_stale_name(before: Run, after: Run) -> Bool {
  not after.name.trim().is_empty()
    and (any files in before.rounds { has_file_named(files, after.name) })
    and not (any files in after.rounds { has_file_named(files, after.name) })
}

// What files are given to: the whole run, which they replace, or else a round, one of a round's
// files, or a rerun that they start.
pub type Destination = whole_run | round(Int) | file(Place) | new_rerun

// What a drop on the field is given to, while it shows this file.
pub fn field_destination(rounds: [Round], shown: Place) -> Destination {
  claim if shown.round > 0 { result == :file(shown) }

  is_to_fill_in = rounds[shown.round][shown.file].is_blank_paste() and not is_one_paste(rounds)
  if shown.round > 0 or is_to_fill_in { :file(shown) } else { :whole_run }
}

// Files take the place of a blank text that they're given to, or that's all their round has.
// Otherwise they go at its end. Returns where the first of them is.
pub fn Run.put(edit self, destination: Destination, take files: Round) -> Place {
  // Unless the whole run is replaced, no round loses anything but a blank text.
  claim if destination != :whole_run {
    @rounds.size >= old @rounds.size and every round in 0..(old @rounds).size {
      every file: RunFile {
        (file.name.is_empty() and file.text.is_blank())
          or @rounds[round].count(it => it == file) >= (old @rounds)[round].count(it => it == file)
      }
    }
  }

  claim @rounds[result.round][result.file..].starts_with(files)
  claim result.round == match destination {
    :whole_run => 0
    :round(round) => min(round, (old @rounds).size)
    :file(place) => min(place.round, (old @rounds).size)
    :new_rerun => (old @rounds).size
  }

  // Only replacing the run changes its name, and only if that's blank or one of its files'.
  claim not has_stale_name(old self, self)
  spec was_after_file = any round in old @rounds { has_file_named(round, old @name) }
  claim if destination != :whole_run or not (was_after_file or (old @name).is_blank()) {
    @name == old @name
  } else if files.size == 1 {
    @name == files[0].name
  } else {
    @name.is_blank()
  }

  match destination {
    :whole_run => {
      if @rounds.any(round => @is_named_after(round)) { @name = "" }
      if files is [file] and @name.is_blank() { @name = file.name }
      @rounds = [files]
      Place {}
    }
    :file(place) if @file_at(place)?.is_blank_paste() == true => {
      round = @rounds[place.round]
      @rounds[place.round] = round[..place.file] + files + round[place.file + 1..]
      place
    }
    :file(place) => @add(place.round, files)
    :round(round) => @add(round, files)
    :new_rerun => @add(@rounds.size, files)
  }
}

// The run may have been replaced while the files were read, so their rerun may be gone.
fn Run.add(edit self, round: Int, take files: Round) -> Place {
  if round >= @rounds.size {
    @rounds.push(files)
    return Place { round: @rounds.size - 1 }
  }

  if is_blank([@rounds[round]]) {
    @rounds[round] = files
    return Place { round }
  }

  first = Place { round, file: @rounds[round].size }
  @rounds[round].extend(files)
  first
}

pub fn Run.file_at(self, place: Place) -> read RunFile? {
  @rounds.get(place.round)?.get(place.file)
}

// A rerun goes with its last file. The first go is left with a blank field.
pub fn Run.remove(edit self, place: Place) {
  require @file_at(place) is not none
  claim not has_stale_name(old self, self)
  spec removed = (old @rounds)[place.round][place.file]
  claim @name == if has_file_named([removed], old @name) { "" } else { old @name }

  if @is_named_after([@rounds[place.round][place.file]]) { @name = "" }
  if @rounds[place.round].size > 1 {
    @rounds[place.round].remove(place.file)
  } else if place.round > 0 {
    @remove_rerun(place.round)
  } else {
    @rounds[0] = [RunFile {}]
  }
}

pub fn Run.remove_rerun(edit self, round: Int) {
  require round > 0
  claim not has_stale_name(old self, self)
  claim @name == if has_file_named((old @rounds)[round], old @name) { "" } else { old @name }

  if @is_named_after(@rounds[round]) { @name = "" }
  @rounds.remove(round)
}

fn Run.is_named_after(self, files: [RunFile]) -> Bool {
  files.any(file => not file.name.is_empty() and file.name.trim() == @name.trim())
}

// Whether there's nothing but one pasted text, which then needs no name.
pub fn is_one_paste(rounds: [Round]) -> Bool { rounds is [[file]] and file.name.is_empty() }

pub fn is_blank(rounds: [Round]) -> Bool { rounds is [[file]] and file.is_blank_paste() }

pub fn file_name(round: [RunFile], at: Int) -> Text {
  if not round[at].name.is_empty() { return round[at].name }
  if round.size == 1 { pasted_name } else { "{pasted_name} {at + 1}" }
}

// Names a file, with its rerun if it's in one.
pub fn label_at(rounds: [Round], place: Place) -> Text {
  name = file_name(rounds[place.round], place.file)
  if place.round == 0 { name } else { "{name} (rerun {place.round})" }
}

pub data Runs { release: Run = Run {}, candidate: Run = Run {} }

pub fn Runs.name_of(self, side: Side) -> Text {
  name = (if side == :release { @release.name } else { @candidate.name }).trim()
  if name.is_empty() { side.title } else { name }
}

// The runs that the next release starts from, once this candidate has shipped.
pub fn Runs.for_next_release(self) -> Runs {
  claim identical(result.release, @candidate)
  claim result.candidate.name.is_empty() and is_blank(result.candidate.rounds)

  Runs { release: @candidate }
}

// Stands for the texts, in their files and reruns, whatever anything is called. Runs of one file
// each have the fingerprint that the page's earlier versions gave them, and saved decisions under.
pub fn Runs.fingerprint(self) -> Text {
  contents = if sole_text(@release) is some(release) and sole_text(@candidate) is some(candidate) {
    "{release.size} {release}{candidate}"
  } else {
    contents_of(@release) + contents_of(@candidate)
  }

  codec.hex(sha256.sha256(contents))
}

fn sole_text(run: Run) -> Str? {
  if run.rounds is [[file]] and file.undecoded is none { file.text } else { none }
}

// A size says where each text ends.
fn contents_of(run: Run) -> Text {
  rounds = run.rounds.map(
    round => round.map(file => "{file.text.size} {file.text}{file.undecoded else ""};").join("")
  )
  "[{rounds.join("/")}]"
}

const example_release: Str = embed "example/release.txt"
const example_candidate: Str = embed "example/candidate.txt"

pub const example = Runs {
  release: Run.pasted("v2.3.0", example_release),
  candidate: Run.pasted("v2.4.0-rc1", example_candidate),
}
