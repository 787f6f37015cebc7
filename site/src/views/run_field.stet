// Where one run is pasted or opened, with what has been made of it so far.
import icons { Icon }
import uploads { DropZone, FileButton }
import extra/code_view { CodeField }
import ../formats/reading { Reading }
import ../runs { Place, Round, Run, RunFile, Side, Destination }
import ../wording
import ./drop_part { DropPart }
import ./file_list { FileList }
import ./unread { UnreadList }

// The browser takes seconds to lay out a field with more than this in it.
const most_megabytes = 5
const most_lines = 150_000

pub view RunField(
  side: Side,
  starts_focused: Bool,
  edit run: Run,
  found: Reading,
  found_in_files: [List<Reading>],
  edit being_read: Int,
) {
  var chosen = Place {}

  // Swapping the runs, or removing a file, may leave no file where she chose one.
  live shown = if @run.file_at(@chosen) is none { Place {} } else { @chosen }
  live field_destination = runs.field_destination(@run.rounds, @shown)
  live is_too_large = is_too_large_to_show(@run.rounds[@shown.round][@shown.file].text)

  fn show(place: Place) {
    @chosen = place
    Window.focus("text-{side.name}")
  }

  action open(files: List<File>, destination: Destination) {
    queue if running

    @being_read += files.size
    all = await read_all(files)
    @being_read -= files.size
    opened = Round.of(all) else return
    @chosen = @run.put(destination, opened)
  }

  <DropZone class="sheet run {side.name}" on.files={open(value, :whole_run)}>
    <header>
      <h3>{side.title}</h3>
      <input
        aria-label="{side.title}'s name"
        placeholder="Its name, such as v2.3"
        value={edit @run.name}
      />
      <FileButton aria-label="Open files as the {side.name}" on.files={open(value, :whole_run)}>
        <Icon name={icons.folder_open}/>"Open files"
      </FileButton>
    </header>
    <DropPart on.files={open(value, @field_destination)}>
      if not runs.is_one_paste(@run.rounds) {
        <p class="editing">{runs.label_at(@run.rounds, @shown)}</p>
      }
      if @is_too_large {
        <div id="text-{side.name}" tabindex="-1" class="too-large" autofocus={starts_focused}>
          <p role="status">
            <strong>"This text is too large to show or edit here. "</strong>
            "It's over {most_megabytes} MB or {most_lines.with_commas()} lines, "
            "and is still read whole."
          </p>
          // A file has a button that removes it, but a run that's one pasted text lists none.
          if runs.is_one_paste(@run.rounds) {
            <button
              aria-label="Clear the {side.name}'s text"
              on.click={
                @run.remove(@shown)
                show(Place {})
              }
            >
              "Clear it"
            </button>
          }
        </div>
      } else {
        // allow(old-index): the field writes as she types, and is replaced when its file moves.
        <CodeField
          key={@shown}
          id="text-{side.name}"
          aria-label={field_label(side, @run.rounds, @shown)}
          placeholder="Paste results or drop files"
          autofocus={starts_focused}
          value={edit @run.rounds[@shown.round][@shown.file].text}
        />
      }
      <p class="drop-hint">{drop_hint(@field_destination)}</p>
    </DropPart>
    <p class="found" role="status">{wording.totals(found)}</p>
    if not found.ignored_columns.is_empty() {
      <p class="ignored" role="status">{wording.ignored(found.ignored_columns)}</p>
    }
    if not found.unread.is_empty() {
      <div class="warning">
        <strong>"Not understood:"</strong>
        <UnreadList side={side} lines={found.unread}/>
      </div>
    }
    <FileList
      side={side}
      rounds={@run.rounds}
      found={found_in_files}
      shown={@shown}
      is_busy={@being_read > 0}
      on.choose={show(value)}
      on.remove={
        @run.remove(value)
        show(Place { round: value.round, file: max(0, value.file - 1) })
      }
      on.remove_rerun={
        @run.remove_rerun(value)
        show(Place {})
      }
      on.open={open(value.1, value.0)}
      on.paste={show(@run.put(value, [RunFile {}]))}
    />
  </DropZone>
}

fn is_too_large_to_show(text: Str) -> Bool {
  text.size > most_megabytes * 1_000_000 or text.lines().size > most_lines
}

fn field_label(side: Side, rounds: [Round], place: Place) -> Text {
  if rounds is [[_]] {
    "{side.title}'s results"
  } else {
    "{side.title}'s results in {runs.label_at(rounds, place)}"
  }
}

fn drop_hint(destination: Destination) -> Text {
  :file(place) = destination else return "Files dropped here replace the whole run."
  if place.round == 0 {
    "Files dropped here are added to the run, in place of this blank text."
  } else {
    "Files dropped here are added to rerun {place.round}."
  }
}

// Files that are given together go in order of name.
fn read_all(files: [File]) -> List<RunFile> {
  var all = List<RunFile>()
  for file in files {
    name = Files.name(file)
    if await Files.read_text(file) is some(text) {
      all.push(RunFile { name, text })
    } else {
      all.push(RunFile.not_utf8(name, await Files.read_bytes(file) else []))
    }
  }

  all.sorted_by(file => file.name[..])
}
