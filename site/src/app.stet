// A desk for comparing two test runs, and deciding whether the later one may be released.
import icons { Icon }
import widgets/shortcuts { Command }
import ./desk
import ./views/triage { Triage }
import ./views/verdict_panel { VerdictPanel }

type Step = back | forward

const commands = [
  Command { id: Step.back, label: "Undo", keys: "mod+z" },
  Command { id: Step.forward, label: "Redo", keys: "mod+shift+z" },
]

view Page() {
  var listener = shortcuts.Listener()

  <div
    class="desk"
    on.keydown={match @listener.press(event, commands) else return {
      :back => desk.step_back()
      :forward => desk.step_forward()
    }}
  >
    <header class="top-bar">
      <h1><Icon name={icons.git_compare_arrows}/>"Test Run Comparison Desk"</h1>
      <button class="ghost" disabled={not desk.can_undo} on.click={desk.step_back()}>
        <Icon name={icons.undo_2}/>"Undo"
      </button>
      <button class="ghost" disabled={not desk.can_redo} on.click={desk.step_forward()}>
        <Icon name={icons.redo_2}/>"Redo"
      </button>
    </header>
    <main class="comparison">
      <VerdictPanel/>
      <Triage/>
    </main>
  </div>
}
