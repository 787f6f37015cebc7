// A run's files, each with its counts. The one that's pressed is in the field below.
import ../formats/reading { Reading }
import ../runs { Place, Round }
import ../wording

pub view FileList(rounds: [Round], found: [List<Reading>], shown: Place, on.choose: Place) {
  <div class="files">
    for round, files in rounds key round {
      <ul>
        for file in 0..files.size {
          place = Place { round, file }
          <li class="file" class.shown={place == shown}>
            <button
              class="plain name"
              aria-label="Edit {runs.label_at(rounds, place)}"
              aria-pressed={place == shown}
              on.click={on.choose(place)}
            >
              {runs.file_name(files, file)}
            </button>
            <Counts found={found[round][file]}/>
          </li>
        }
      </ul>
    }
  </div>
}

view Counts(found: Reading) {
  <small class="counts">
    if not found.results.is_empty() { {wording.totals(found)} } else { "No results" }
    if not found.unread.is_empty() {
      <span class="warning">", {found.unread.size.with_commas()} not understood"</span>
    }
  </small>
}
