// The verdict and its reasons.
import icons { Icon }
import ../desk
import ../rules/verdict { Outcome }
import ../saved
import ../wording

table summary(outcome: Outcome) -> Str {
  :blocked  => "It can't ship while any test is marked blocking."
  :on_hold  => "It can be approved once the open points are settled."
  :approved => "Nothing is blocking, and nothing is left to decide."
}

pub view VerdictPanel() {
  outcome = desk.judgement.outcome

  <aside class="verdict {outcome.name}" aria-label="Verdict">
    <header role="status">
      <small>"Verdict on {saved.pasted.name_of(:candidate)}"</small>
      <h2><OutcomeIcon outcome={outcome}/>{outcome.label}</h2>
      <p>{summary(outcome)}</p>
    </header>
    <ul class="reasons">
      for reason in desk.judgement.reasons {
        <li class={reason.ground.allows.name}>
          <OutcomeIcon outcome={reason.ground.allows}/>
          <span class="reason">{wording.reason(reason)}</span>
        </li>
      }
    </ul>
  </aside>
}

view OutcomeIcon(outcome: Outcome) {
  match outcome {
    :blocked => <Icon name={icons.octagon_x}/>
    :on_hold => <Icon name={icons.circle_pause}/>
    :approved => <Icon name={icons.circle_check}/>
  }
}
