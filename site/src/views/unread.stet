// The lines and files that weren't understood.
import ../desk
import ../formats/reading { Unread }
import ../runs { Side }
import ../wording

pub view UnreadList(side: Side, lines: [Unread]) {
  if lines.is_empty() { return }
  <ul class="unread" tabindex="0">
    for at, unread in lines key at row_height 22 {
      <li>"{wording.whereabouts(side, unread)}: " <samp>{wording.shortened(unread.text)}</samp></li>
    }
  </ul>
}

pub view UnreadNotice() {
  if desk.unread_count == 0 { return }
  <section
    id="unread"
    tabindex="-1"
    class="sheet notice"
    aria-label="Lines that weren't understood"
  >
    <p>
      <strong>"Some lines or files weren't understood. "</strong>
      "One might be a failure, so edit the runs, or else say that none is."
    </p>
    <UnreadList side={:release} lines={desk.release_unread}/>
    <UnreadList side={:candidate} lines={desk.candidate_unread}/>
    <button on.click={desk.dismiss_unread()}>"These aren't test results"</button>
  </section>
}
