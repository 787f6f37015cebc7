// A desk for comparing two test runs, and deciding whether the later one may be released.
import icons { Icon }
import ./views/verdict_panel { VerdictPanel }

view Page() {
  <div class="desk">
    <header class="top-bar">
      <h1><Icon name={icons.git_compare_arrows}/>"Test Run Comparison Desk"</h1>
    </header>
    <main class="comparison">
      <VerdictPanel/>
    </main>
  </div>
}
