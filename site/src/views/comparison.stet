// The main screen: the verdict, beside the work that leads to it.
import ./triage { Triage }
import ./unread { UnreadNotice }
import ./verdict_panel { VerdictPanel }

pub view Comparison() {
  <main class="comparison">
    <VerdictPanel/>
    <div class="work">
      <UnreadNotice/>
      <Triage/>
    </div>
  </main>
}
