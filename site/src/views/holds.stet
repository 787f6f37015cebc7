// The blocking tests that no group shows, such as a new one that has since been deleted.
import ../desk
import ../wording

pub view HoldNotice() {
  holds = desk.judgement.holds

  if holds.is_empty() { return }
  <section id="holds" tabindex="-1" class="sheet holds" aria-label="Tests that still block">
    <header>
      <p>
        <strong>"Still blocking. "</strong>
        "A test that you marked blocking has to pass, or else have its block lifted."
      </p>
      if holds.size > 1 {
        <button class="small" on.click={desk.lift(holds)}>
          "Lift all {holds.size.with_commas()}"
        </button>
      }
    </header>
    <ul tabindex="-1">
      for hold in holds row_height 44 {
        note = hold.note()
        <li>
          <div class="hold">
            <span>{wording.hold(hold)}</span>
            if not note.is_empty() { <q class="muted">{note}</q> }
          </div>
          <button
            class="small"
            aria-label="Lift the block on {hold.label()}"
            on.click={desk.lift([hold])}
          >
            "Lift the block"
          </button>
        </li>
      }
    </ul>
  </section>
}
