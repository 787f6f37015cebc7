// A part of a run that takes the files which are dropped on it, or else leaves them to the run.
import uploads { DropZone }

pub view DropPart(children: view(), on.files: List<File>, takes_files: Bool = true) {
  if takes_files {
    // The zones around this one never hear of its drop, so if they lit up they'd stay lit.
    <DropZone class="part" on.dragover={event.stop_propagation()} on.files={on.files(value)}>
      children()
    </DropZone>
  } else {
    <div>children()</div>
  }
}
