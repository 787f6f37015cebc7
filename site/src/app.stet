// A desk for comparing two test runs, and deciding whether the later one may be released.
import icons { Icon }
import widgets/dialog
import widgets/shortcuts { Command }
import widgets/toasts
import widgets/tooltips
import ./desk
import ./rules/decisions
import ./saved
import ./views/comparison { Comparison }
import ./views/open_points { OpenPointsNotice }
import ./views/run_editor { Purpose, RunEditor }
import ./views/unreadable { UnreadableNotice }

type Screen = comparison | editor(Purpose)
type Step = back | forward

const commands = [
  Command { id: Step.back, label: "Undo", keys: "mod+z" },
  Command { id: Step.forward, label: "Redo", keys: "mod+shift+z" },
]

// The desk never moves on to the next release unless she has agreed to that.
claim before desk.move_on(_) { dialog.confirm returned true }

// Nor does a decision end the blocks in a group that's only partly blocking, unless she has agreed.
claim before desk.decide(chosen, decision) {
  decision == :blocking
    or decisions.Decisions.is_partly_blocking(_, chosen) returned false
    or dialog.confirm returned true
}

var screen = Screen.comparison
var shows_open_points = false
var listener = shortcuts.Listener()

// The screens share one page, which would otherwise stay scrolled as the last one left it.
fn show(next: Screen) {
  @screen = next
  @shows_open_points = false
  Window.scroll("html", 0, 0)
}

fn refuse_to_move_on() {
  @shows_open_points = true
  Window.scroll("html", 0, 0)
}

task drop_refusal {
  run while @shows_open_points and desk.open_points.is_empty()

  @shows_open_points = false
}

fn press(key: KeyEvent) {
  if @screen != :comparison { return }
  step = @listener.press(key, commands) else return
  if step == :back { saved.step_back() } else { saved.step_forward() }
}

view Page() {
  <div class="desk" on.keydown={press(event)}>
    <header class="top-bar">
      <h1><Icon name={icons.git_compare_arrows}/>"Test Run Comparison Desk"</h1>
      if @screen == :comparison and not saved.is_loading and not saved.are_runs_unreadable {
        <Toolbar/>
      }
    </header>
    <UnreadableNotice/>
    if @shows_open_points { <OpenPointsNotice is_pasting={@screen != :comparison}/> }
    match @screen {
      :comparison if saved.is_loading => <p class="empty">"Opening the desk…"</p>
      :comparison => if not saved.are_runs_unreadable { <Comparison/> }
      :editor(purpose) => <RunEditor
        purpose={purpose}
        on.close={show(:comparison)}
        on.refuse={refuse_to_move_on()}
      />
    }
    <dialog.ConfirmDialog/>
    <toasts.ToastList/>
    <tooltips.Tooltips/>
  </div>
}

view Toolbar() {
  <div class="row">
    <button
      class="ghost icon"
      aria-label="Undo"
      data-tip="Undo"
      disabled={not saved.can_undo}
      on.click={saved.step_back()}
    >
      <Icon name={icons.undo_2}/>
    </button>
    <button
      class="ghost icon"
      aria-label="Redo"
      data-tip="Redo"
      disabled={not saved.can_redo}
      on.click={saved.step_forward()}
    >
      <Icon name={icons.redo_2}/>
    </button>
    <button class="ghost" on.click={show(:editor(:edit_runs))}>
      <Icon name={icons.pencil}/>"Edit runs"
    </button>
    if not desk.is_example {
      <button
        class="ghost"
        disabled={saved.is_review_unreadable}
        on.click={
          if desk.open_points.is_empty() {
            show(:editor(:next_release))
          } else {
            refuse_to_move_on()
          }
        }
      >
        <Icon name={icons.step_forward}/>"Next release"
      </button>
    }
    <button class="primary" on.click={show(:editor(:new_comparison))}>
      <Icon name={icons.clipboard_paste}/>
      if desk.is_example { "Paste your runs" } else { "New comparison" }
    </button>
  </div>
}
