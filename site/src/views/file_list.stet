// A run's files and reruns, with the buttons that add to them and take from them.
import icons { Icon }
import uploads { FileButton }
import ../formats/reading { Reading }
import ../runs { Place, Round, Side }
import ../wording

// `on.open` and `on.paste` are given the round to add to, which may be the next rerun.
pub view FileList(
  side: Side,
  rounds: [Round],
  found: [List<Reading>],
  shown: Place,
  is_busy: Bool,
  on.choose: Place,
  on.remove: Place,
  on.remove_rerun: Int,
  on.open: (Int, List<File>),
  on.paste: Int,
) {
  <fieldset class="rounds" aria-label="{side.title}'s files" disabled={is_busy}>
    for round, files in rounds key round {
      target = if round == 0 { "the {side.name}" } else { "the {side.name}'s rerun {round}" }
      <section>
        <div class="row">
          if round > 0 {
            <h4>"Rerun {round}"</h4>
          } else if not runs.is_one_paste(rounds) {
            <h4>"Files"</h4>
          }
          <FileButton
            class="small ghost"
            aria-label="Add files to {target}"
            on.files={on.open((round, value))}
          >
            <Icon name={icons.file_plus}/>"Add files"
          </FileButton>
          <button
            class="small ghost"
            aria-label="Paste another file for {target}"
            on.click={on.paste(round)}
          >
            <Icon name={icons.clipboard_paste}/>"Paste another"
          </button>
          if round > 0 {
            <button
              class="small ghost"
              aria-label="Remove {target}"
              on.click={on.remove_rerun(round)}
            >
              <Icon name={icons.x}/>"Remove"
            </button>
          }
        </div>
        if not runs.is_one_paste(rounds) {
          <ul>
            for file in 0..files.size {
              place = Place { round, file }
              <FileRow
                name={runs.file_name(files, file)}
                label={runs.label_at(rounds, place)}
                found={found[round][file]}
                is_shown={place == shown}
                on.choose={on.choose(place)}
                on.remove={on.remove(place)}
              />
            }
          </ul>
        }
      </section>
    }
    <div class="row">
      <FileButton
        class="small ghost"
        aria-label="Open a rerun of the {side.name}"
        on.files={on.open((rounds.size, value))}
      >
        <Icon name={icons.rotate_cw}/>"Open a rerun"
      </FileButton>
      <button
        class="small ghost"
        aria-label="Paste a rerun of the {side.name}"
        on.click={on.paste(rounds.size)}
      >
        <Icon name={icons.clipboard_paste}/>"Paste a rerun"
      </button>
    </div>
  </fieldset>
}

view FileRow(name: Str, label: Str, found: Reading, is_shown: Bool, on.choose, on.remove) {
  <li class="file" class.shown={is_shown}>
    <button
      class="plain name"
      aria-label="Edit {label}"
      aria-pressed={is_shown}
      on.click={on.choose()}
    >
      <Icon name={icons.pencil}/>{name}
    </button>
    <small class="counts">
      if not found.results.is_empty() { {wording.totals(found)} } else { "No results" }
      if not found.unread.is_empty() {
        <span class="warning">", {found.unread.size.with_commas()} not understood"</span>
      }
    </small>
    <button class="small ghost icon" aria-label="Remove {label}" on.click={on.remove()}>
      <Icon name={icons.x}/>
    </button>
  </li>
}
