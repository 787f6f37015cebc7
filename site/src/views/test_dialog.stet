// One test's two results, with their attempts and messages as they were pasted.
import icons { Icon }
import extra/code_view { Code }
import extra/diff_view { Diff }
import widgets/dialog { Dialog }
import ../navigation
import ../rules/results { Result }
import ../runs { Side, pasted_name }
import ../saved
import ../wording
import ./marks { CategoryBadge, TestName }

pub view TestDialog() {
  row = navigation.inspected else return
  was_retried =
    [row.pair.before, row.pair.after].any(outcome => (outcome?.attempts.size else 0) > 1)

  <Dialog class="test-dialog" aria-label={row.pair.id().label()} on.close={navigation.close_test()}>
    <div class="stack">
      <header>
        <h2><TestName id={row.pair.id()}/></h2>
        <button class="ghost icon" aria-label="Close" on.click={navigation.close_test()}>
          <Icon name={icons.x}/>
        </button>
      </header>
      <p class="row">
        <CategoryBadge category={row.category}/>
        <span>{wording.meaning(row)}</span>
        if wording.attempts(row) is some(attempts) { <small class="muted">{attempts}</small> }
        if wording.history(row) is some(history) { <small class="muted">{history}</small> }
      </p>
      <dl>
        <Standing side={:release} outcome={row.pair.before} shows_file={not was_retried}/>
        <Standing side={:candidate} outcome={row.pair.after} shows_file={not was_retried}/>
      </dl>
      if was_retried {
        <div class="both-runs">
          <Attempts side={:release} outcome={row.pair.before}/>
          <Attempts side={:candidate} outcome={row.pair.after}/>
        </div>
      } else {
        <Messages
          before={row.pair.before?.message().text else ""}
          after={row.pair.after?.message().text else ""}
        />
      }
    </div>
  </Dialog>
}

view Standing(side: Side, outcome: Result?, shows_file: Bool) {
  <div class="is-{outcome?.status.name else "absent"}">
    <dt>{saved.pasted.name_of(side)}</dt>
    <dd>{wording.status(outcome?.status)}</dd>
    if shows_file and outcome?.attempts is some([sole]) and not sole.file.is_empty() {
      <dd class="file muted">"in {sole.file}"</dd>
    }
  </div>
}

view Attempts(side: Side, outcome: Result?) {
  <section class="attempts {side.name}" aria-label="Attempts in {saved.pasted.name_of(side)}">
    if outcome is some(found) {
      for at, attempt in found.attempts key at {
        <p
          class="attempt"
          class.is-failed={attempt.has_failed}
          class.is-passed={not attempt.has_failed}
        >
          <strong>"Attempt {at + 1} {if attempt.has_failed { "failed" } else { "passed" }}"</strong>
          <small class="muted">
            " in {if attempt.file.is_empty() { pasted_name } else { attempt.file }}"
          </small>
        </p>
        if not attempt.message.text.is_empty() {
          <Message title="Its message" text={attempt.message.text}/>
        }
      }
      if not found.skip_reason.text.is_empty() {
        <Message title="Why it was skipped" text={found.skip_reason.text}/>
      }
    }
  </section>
}

view Messages(before: Str, after: Str) {
  if before == after {
    if not after.is_empty() { <Message title="The message in both runs" text={after}/> }
  } else if before.is_empty() {
    <Message title="The message now" text={after}/>
  } else if after.is_empty() {
    <Message title="The message before" text={before}/>
  } else {
    <Diff
      path="The message, before and now"
      before="{before}\n"
      after="{after}\n"
      class="message-diff"
    />
  }
}

view Message(title: Str, text: Str) {
  <Code title={title} text={text} line_numbers={false} wrap={true}/>
}
