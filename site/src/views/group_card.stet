// One group: what its tests share, the decision about them, and the tests themselves.
import icons { Icon }
import widgets/dialog
import widgets/toasts
import ../desk
import ../rules/decisions { Decision }
import ../rules/failures { Failure }
import ../rules/groups { Group }
import ../rules/rows { Category, Row, RowKey }
import ../rules/verdict { Ground }
import ../wording
import ./marks { CategoryBadge, CauseText, TestLink }
import ./regrouping { RegroupButtons, Splitter, Suggestion }

// A long group shows this many of its tests, and of its messages, until it's opened.
const preview_size = 6
const most_other_kinds = 5

pub view GroupCard(group: Group, id: HtmlName) {
  var is_open = false
  var is_splitting = false

  live shared = desk.decided.shared_by(group.rows)
  live limit = if @is_open { group.rows.size } else { preview_size }
  live listed = Group {
    ..group,
    rows: group.rows.sorted_by(row => desk.decided.about(row) != :blocking),
  }

  <article
    id={id}
    tabindex="-1"
    class="group sheet is-{group.category().name}"
    class.settled={@shared == :tolerated}
    aria-label={wording.title(group)}
  >
    <header>
      <Tally group={group}/>
      <RegroupButtons group={group} is_splitting={edit @is_splitting}/>
      <DecisionButtons group={group} shared={@shared}/>
    </header>
    <h3>
      for at, (cause, headline) in group.causes().first_items(@limit) key at {
        <CauseText cause={cause} headline={headline}/>
      }
    </h3>
    <OtherKinds group={group}/>
    <Doubts group={group}/>
    if desk.decided.is_partly_blocking(group.rows) {
      count = desk.decided.blocking_among(group.rows).size
      <p class="blocking-count">
        {count.with_noun("test is blocking here, and is", "tests are blocking here, and are")}
        " listed first."
      </p>
    }
    if @is_splitting {
      <Splitter group={@listed} on.close={@is_splitting = false}/>
    } else {
      <Members group={@listed} limit={@limit}/>
      if group.rows.size > preview_size {
        <button class="link" on.click={@is_open = not @is_open}>
          if @is_open { "Show fewer" } else { "Show all {group.rows.size.with_commas()} tests" }
        </button>
      }
    }
    if @shared is some(decision) { <NoteField group={group} decision={decision}/> }
    <Suggestion group={group}/>
  </article>
}

// A decision covers these too, and their tests may be among those that a long group doesn't show.
view OtherKinds(group: Group) {
  live count = group.rows.count(row => not row.other_kinds().is_empty())
  live kinds = wording.commonest_first(group.other_kinds(desk.enabled_masks))

  if @count > 0 {
    <p class="other-kinds">
      "{@count.with_noun("test here has", "tests here have")} other kinds of error too."
    </p>
    <ul class="kind-counts">
      for at, kind in @kinds.first_items(most_other_kinds) key at {
        <li>
          <CauseText cause={kind.cause} headline={kind.headline}/>
          " "
          <small>"({kind.tests.with_noun("test", "tests")})"</small>
        </li>
      }
      if @kinds.size > most_other_kinds {
        <li>
          <small>
            "and {(@kinds.size - most_other_kinds).with_noun("more kind", "more kinds")}"
          </small>
        </li>
      }
    </ul>
  }
}

// Why a group's old failures and flaky tests can't just carry over.
view Doubts(group: Group) {
  live lacks_message = group.rows.any(row => Ground.no_message.applies_to(row, desk.decided))
  live shares_name = group.rows.any(row => Ground.shared_name.applies_to(row, desk.decided))

  if @lacks_message or @shares_name {
    <p class="needs-decision">
      <strong>"This group needs a decision."</strong>
      if @lacks_message {
        " With no message, or just a word such as “Failed”, nobody can tell whether a failure has changed."
      }
      if @shares_name {
        " When tests share a name, the runs can't say whether it's the same one that failed before."
      }
    </p>
  }
}

view Members(group: Group, limit: Size) {
  live is_mixed = Set.of(group.rows.map(row => desk.decided.about(row))).size > 1
  live category = group.category()

  <ul class="members">
    for row in group.rows.first_items(limit) key row.new_key {
      <Member row={row} shows_category={row.category != @category} shows_decision={@is_mixed}/>
    }
  </ul>
}

view Tally(group: Group) {
  <div class="tally">
    for category in Category.all {
      count = group.rows.count(row => row.category == category)
      if count > 0 { <CategoryBadge category={category} count={count}/> }
    }
  </div>
}

action decide(group: Group, decision: Decision?) {
  skip if running

  if decision != :blocking and desk.decided.is_partly_blocking(group.rows) {
    ending = desk.decided.blocking_among(group.rows)
    is_agreed = await dialog.confirm(
      "Tolerate all {group.rows.size.with_commas()} tests?",
      detail: "{ending.size.with_noun("block", "blocks")} would end, along with any notes on why.",
      accept: "Tolerate all",
      is_destructive: true,
    )

    if not is_agreed { return }

    // Her yes was for these tests and these blocks.
    if not desk.all_groups.has(group) or desk.decided.blocking_among(group.rows) != ending {
      toasts.show("That group has changed meanwhile, so nothing was tolerated.", kind: :warning)
      return
    }
  }

  desk.decide(group.rows, decision)
}

// Pressing the decision that's been made takes it back.
view DecisionButtons(group: Group, shared: Decision?) {
  <div class="decision" role="group" aria-label="Decision">
    for decision in Decision.all {
      <button
        class="small {decision.name}"
        aria-pressed={shared == decision}
        on.click={decide(group, if shared == decision { none } else { decision })}
      >
        <Icon name={if decision == :blocking { icons.octagon_x } else { icons.check }}/>
        {decision.label}
      </button>
    }
  </div>
}

// A note is saved as it's typed, and all that's typed in one visit to the field is undone together.
view NoteField(group: Group, decision: Decision) {
  var is_typing = false

  <input
    aria-label="Why it's {decision.name}"
    placeholder="Why is it {decision.name}? Add a reason or a ticket."
    value={desk.decided.notes_on(group.rows)}
    on.input={
      desk.explain(group.rows, value, @is_typing)
      @is_typing = true
    }
    on.blur={@is_typing = false}
  />
}

view Member(row: Row, shows_category: Bool, shows_decision: Bool) {
  <li class="member">
    <TestLink id={row.pair.id()} row_key={row.new_key}/>
    if shows_category { <CategoryBadge category={row.category}/> }
    if shows_decision {
      <span class="badge">{desk.decided.about(row)?.label else "Undecided"}</span>
    }
    if wording.attempts(row) is some(attempts) { <small>{attempts}</small> }
    if wording.history(row) is some(history) { <small>{history}</small> }
    <Kinds label="Also" all={row.other_kinds()}/>
    if not row.may_carry_over {
      <Kinds label="Before" all={failures.one_of_each_kind(row.former_failures)}/>
    }
  </li>
}

view Kinds(label: Str, all: [Failure]) {
  for at, failure in all key at {
    <small class="kind">
      "{label}: "
      <CauseText cause={:error(failure.kind)} headline={failure.headline(desk.enabled_masks)}/>
    </small>
  }
}
