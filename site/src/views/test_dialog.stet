// One test's two results, with their messages as they were pasted.
import icons { Icon }
import extra/code_view { Code }
import extra/diff_view { Diff }
import widgets/dialog { Dialog }
import ../navigation
import ../rules/results { Result }
import ../runs { Side }
import ../saved
import ../wording
import ./marks { CategoryBadge, TestName }

pub view TestDialog() {
  row = navigation.inspected else return

  <Dialog class="test-dialog" aria-label={row.pair.id().label()} on.close={navigation.close_test()}>
    <div class="stack">
      <header>
        <h2><TestName id={row.pair.id()}/></h2>
        <button class="ghost icon" aria-label="Close" on.click={navigation.close_test()}>
          <Icon name={icons.x}/>
        </button>
      </header>
      <p class="row">
        <CategoryBadge category={row.category}/>
        <span>{wording.meaning(row)}</span>
        if wording.history(row) is some(history) { <small class="muted">{history}</small> }
      </p>
      <dl>
        <Standing side={:release} outcome={row.pair.before}/>
        <Standing side={:candidate} outcome={row.pair.after}/>
      </dl>
      <Messages
        before={row.pair.before?.message().text else ""}
        after={row.pair.after?.message().text else ""}
      />
    </div>
  </Dialog>
}

view Standing(side: Side, outcome: Result?) {
  <div class="is-{outcome?.status.name else "absent"}">
    <dt>{saved.pasted.name_of(side)}</dt>
    <dd>{wording.status(outcome?.status)}</dd>
  </div>
}

view Messages(before: Str, after: Str) {
  if before == after {
    if not after.is_empty() { <Message title="The message in both runs" text={after}/> }
  } else if before.is_empty() {
    <Message title="The message now" text={after}/>
  } else if after.is_empty() {
    <Message title="The message before" text={before}/>
  } else {
    <Diff
      path="The message, before and now"
      before="{before}\n"
      after="{after}\n"
      class="message-diff"
    />
  }
}

view Message(title: Str, text: Str) {
  <Code title={title} text={text} line_numbers={false} wrap={true}/>
}
