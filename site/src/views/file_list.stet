// A run's files and reruns, with the buttons that add to them and take from them.
import icons { Icon }
import uploads { FileButton }
import ../formats/reading { Reading }
import ../runs { Place, Round, Side, Destination }
import ../wording
import ./drop_part { DropPart }

pub view FileList(
  side: Side,
  rounds: [Round],
  found: [List<Reading>],
  shown: Place,
  is_busy: Bool,
  on.choose: Place,
  on.remove: Place,
  on.remove_rerun: Int,
  on.open: (Destination, List<File>),
  on.paste: Destination,
) {
  <fieldset class="rounds" aria-label="{side.title}'s files" disabled={is_busy}>
    for round, files in rounds key round {
      owner = if round == 0 { "the {side.name}" } else { "the {side.name}'s rerun {round}" }
      <DropPart takes_files={round > 0} on.files={on.open((:round(round), value))}>
        <div class="row">
          if round > 0 {
            <h4>"Rerun {round}"</h4>
          } else if not runs.is_one_paste(rounds) {
            <h4>"Files"</h4>
          }
          <OpenOrPaste
            open_label="Add files to {owner}"
            paste_label="Paste another file for {owner}"
            paste_text="Paste another"
            on.files={on.open((:round(round), value))}
            on.paste={on.paste(:round(round))}
          >
            <Icon name={icons.file_plus}/>"Add files"
          </OpenOrPaste>
          if round > 0 {
            <button
              class="small ghost"
              aria-label="Remove {owner}"
              on.click={on.remove_rerun(round)}
            >
              <Icon name={icons.x}/>"Remove"
            </button>
          }
        </div>
        if not runs.is_one_paste(rounds) {
          <ul>
            for file in 0..files.size {
              place = Place { round, file }
              <li>
                <DropPart takes_files={round > 0} on.files={on.open((:file(place), value))}>
                  <FileRow
                    name={runs.file_name(files, file)}
                    label={runs.label_at(rounds, place)}
                    found={found[round][file]}
                    is_shown={place == shown}
                    on.choose={on.choose(place)}
                    on.remove={on.remove(place)}
                  />
                </DropPart>
              </li>
            }
          </ul>
        }
      </DropPart>
    }
    <div class="row">
      <OpenOrPaste
        open_label="Open a rerun of the {side.name}"
        paste_label="Paste a rerun of the {side.name}"
        paste_text="Paste a rerun"
        on.files={on.open((:new_rerun, value))}
        on.paste={on.paste(:new_rerun)}
      >
        <Icon name={icons.rotate_cw}/>"Open a rerun"
      </OpenOrPaste>
    </div>
  </fieldset>
}

// Dropping files on either button, or between them, is like choosing them with the first.
view OpenOrPaste(
  open_label: Str,
  paste_label: Str,
  paste_text: Str,
  children: view(),
  on.files: List<File>,
  on.paste,
) {
  <DropPart on.files={on.files(value)}>
    <div class="row">
      <FileButton class="small ghost" aria-label={open_label} on.files={on.files(value)}>
        children()
      </FileButton>
      <button class="small ghost" aria-label={paste_label} on.click={on.paste()}>
        <Icon name={icons.clipboard_paste}/>{paste_text}
      </button>
    </div>
  </DropPart>
}

view FileRow(name: Str, label: Str, found: Reading, is_shown: Bool, on.choose, on.remove) {
  <div class="file" class.shown={is_shown}>
    <button
      class="plain name"
      aria-label="Edit {label}"
      aria-pressed={is_shown}
      on.click={on.choose()}
    >
      <Icon name={icons.pencil}/>{name}
    </button>
    <small class="counts">
      if not found.results.is_empty() { {wording.totals(found)} } else { "No results" }
      if not found.unread.is_empty() {
        <span class="warning">", {found.unread.size.with_commas()} not understood"</span>
      }
    </small>
    <button class="small ghost icon" aria-label="Remove {label}" on.click={on.remove()}>
      <Icon name={icons.x}/>
    </button>
  </div>
}
