// The verdict and its reasons.
import browser
import icons { Icon }
import widgets/toasts
import ../desk
import ../navigation
import ../report
import ../rules/evidence
import ../rules/verdict { Ground, Outcome, Reason }
import ../saved
import ../wording

const most_cited = 4

table summary(outcome: Outcome) -> Str {
  :blocked  => "It can't ship while any test is marked blocking."
  :on_hold  => "It can be approved once the open points are settled."
  :approved => "Nothing is blocking, and nothing is left to decide."
}

action copy_report() {
  skip if running

  if await Clipboard.write(report.text()) {
    toasts.show("The report is copied.", kind: :success)
  } else {
    toasts.show("This browser wouldn't copy it. Download it instead.", kind: :error)
  }
}

pub view VerdictPanel() {
  outcome = desk.judgement.outcome

  <aside id="verdict" tabindex="-1" class="verdict {outcome.name}" aria-label="Verdict">
    <header role="status">
      <small>"Verdict on {saved.pasted.name_of(:candidate)}"</small>
      <h2><OutcomeIcon outcome={outcome}/>{outcome.label}</h2>
      <p>{summary(outcome)}</p>
    </header>
    <ul class="reasons">
      for reason in desk.judgement.reasons { <ReasonItem reason={reason}/> }
    </ul>
    <footer>
      <button on.click={copy_report()}><Icon name={icons.clipboard_copy}/>"Copy report"</button>
      <button on.click={Files.download(File([report.text()], "release-verdict.txt"))}>
        <Icon name={icons.download}/>"Download"
      </button>
    </footer>
  </aside>
}

view ReasonItem(reason: Reason) {
  <li class={reason.ground.allows.name}>
    <OutcomeIcon outcome={reason.ground.allows}/>
    <button class="plain reason" on.click={navigation.go_to_reason(reason.ground)}>
      {wording.reason(reason)}
    </button>
    if reason.ground is :blocking | :tolerated { <Citations ground={reason.ground}/> }
  </li>
}

view Citations(ground: Ground) {
  live cited = evidence.citations(ground, desk.all_groups, desk.decided)

  for citation in @cited.first_items(most_cited) {
    <button class="plain citation" on.click={navigation.go_to_group(citation.position)}>
      <span>"{citation.part.rows.size} × {wording.title(citation.part)}"</span>
      if not citation.note.is_empty() { <q>{citation.note}</q> }
    </button>
  }
  if @cited.size > most_cited {
    <small class="citation">
      "and {(@cited.size - most_cited).with_noun("more group", "more groups")}, in the report"
    </small>
  }
}

view OutcomeIcon(outcome: Outcome) {
  match outcome {
    :blocked => <Icon name={icons.octagon_x}/>
    :on_hold => <Icon name={icons.circle_pause}/>
    :approved => <Icon name={icons.circle_check}/>
  }
}
