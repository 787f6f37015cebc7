// Where one run is pasted or opened, with what has been made of it so far.
import icons { Icon }
import uploads { DropZone, FileButton }
import extra/code_view { CodeField }
import widgets/toasts
import ../formats/reading { Reading }
import ../runs { Run, Side }
import ../wording
import ./unread { UnreadList }

pub view RunField(side: Side, edit run: Run, found: Reading) {
  action open(file: File) {
    restart if running

    text = await Files.read_text(file) else {
      toasts.show("{Files.name(file)} couldn't be read as UTF-8 text.", kind: :error)
      return
    }

    @run.text = text
    if @run.name.is_blank() { @run.name = Files.name(file) }
  }

  fn take_files(files: [File]) {
    if files is [file] {
      open(file)
    } else {
      toasts.show("Give each run one file.", kind: :warning)
    }
  }

  <DropZone class="sheet run {side.name}" on.files={take_files(value)}>
    <header>
      <h3>{side.title}</h3>
      <input
        aria-label="{side.title}'s name"
        placeholder="Its name, such as v2.3"
        value={edit @run.name}
      />
      <FileButton
        multiple={false}
        aria-label="Open a file as the {side.name}"
        on.files={take_files(value)}
      >
        <Icon name={icons.folder_open}/>"Open a file"
      </FileButton>
    </header>
    <CodeField
      aria-label="{side.title}'s results"
      placeholder="Paste results or drop a file"
      autofocus={side == :release}
      value={edit @run.text}
    />
    <p class="found" role="status">{wording.totals(found)}</p>
    if not found.ignored_columns.is_empty() {
      <p class="ignored" role="status">{wording.ignored(found.ignored_columns)}</p>
    }
    if not found.unread.is_empty() {
      <div class="warning">
        <strong>"Not understood:"</strong>
        <UnreadList side={side} lines={found.unread}/>
      </div>
    }
  </DropZone>
}
