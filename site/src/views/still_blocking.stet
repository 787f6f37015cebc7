// The blocking tests that no group shows, such as a new one that has since been deleted.
import ../desk
import ../wording

pub view StillBlocking() {
  listed = desk.judgement.still_blocking

  if listed.is_empty() { return }
  <section
    id="still-blocking"
    tabindex="-1"
    class="sheet still-blocking"
    aria-label="Tests that still block"
  >
    <header>
      <p>
        <strong>"Still blocking. "</strong>
        "A test that you marked blocking has to pass, or else have its block lifted."
      </p>
      if listed.size > 1 {
        <button class="small" on.click={desk.lift(listed)}>
          "Lift all {listed.size.with_commas()}"
        </button>
      }
    </header>
    <ul tabindex="-1">
      for blocked in listed row_height 44 {
        note = blocked.note()
        <li>
          <div class="blocked-test">
            <span>{wording.blocked_test(blocked)}</span>
            if not note.is_empty() { <q class="muted">{note}</q> }
          </div>
          <button
            class="small"
            aria-label="Lift the block on {blocked.label()}"
            on.click={desk.lift([blocked])}
          >
            "Lift the block"
          </button>
        </li>
      }
    </ul>
  </section>
}
