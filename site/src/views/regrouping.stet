// The buttons that split a group, or join it with another.
import icons { Icon }
import ../desk
import ../navigation
import ../rules/groups { Group, Vocabulary }
import ../rules/rows { Row, RowKey }
import ../wording
import ./marks { CategoryBadge, CauseText, TestName }
import ./picker { Choice, Picker }

// The new group may be anywhere in the list, so the focus follows it there.
fn gather(chosen: [Row]) {
  first = chosen[0].new_key
  desk.gather(chosen)
  navigation.go_to_group_of(first)
}

fn regroup_by_cause(chosen: [Row]) {
  first = chosen[0].new_key
  desk.regroup_by_cause(chosen)
  navigation.go_to_group_of(first)
}

pub view Splitter(group: Group, on.close) {
  var ticks = Set<RowKey>()

  live ticked = group.rows.filter(row => @ticks.has(row.new_key))

  fn split() {
    gather(@ticked)
    on.close()
  }

  <fieldset class="splitter">
    <legend>"Tick the tests that have another cause. At least one has to stay."</legend>
    <div class="ticks">
      for row in group.rows key row.new_key {
        <label>
          <input
            type="checkbox"
            aria-label="Split off {row.pair.id().label()}"
            checked={@ticks.has(row.new_key)}
            on.change={
              if checked { @ticks.add(row.new_key) } else { @ticks.swap_remove(row.new_key) }
            }
          />
          <TestName id={row.pair.id()}/>
          <CategoryBadge category={row.category}/>
        </label>
      }
    </div>
    <div class="row">
      <button
        class="small primary"
        disabled={not 0 < @ticked.size < group.rows.size}
        on.click={split()}
      >
        "Split off {@ticked.size.with_noun("test", "tests")}"
      </button>
      <button class="small" on.click={on.close()}>"Cancel"</button>
    </div>
  </fieldset>
}

pub view RegroupButtons(group: Group, edit is_splitting: Bool) {
  var is_picking = false

  if group.id is :by_hand(_) {
    <button class="small ghost" on.click={regroup_by_cause(group.rows)}>
      <Icon name={icons.rotate_ccw}/>"Regroup by message"
    </button>
  }
  if group.rows.size > 1 {
    <button
      class="small ghost"
      aria-expanded={@is_splitting}
      on.click={@is_splitting = not @is_splitting}
    >
      <Icon name={icons.split}/>"Split…"
    </button>
  }
  if desk.all_groups.size > 1 {
    <button class="small ghost" on.click={@is_picking = true}>
      <Icon name={icons.merge}/>"Join…"
    </button>
  }
  if @is_picking {
    <Picker
      title="Join with which group?"
      subject={wording.title(group)}
      choices={choices_for(group, desk.all_groups, desk.vocabulary)}
      on.close={@is_picking = false}
      on.pick={
        @is_picking = false
        gather(group.rows + desk.all_groups[value].rows)
      }
    />
  }
}

// The other groups, with the most alike first.
fn choices_for(group: Group, all: [Group], vocabulary: Vocabulary) -> List<Choice> {
  var choices = List<(Int, Choice)>()
  for position, other in all {
    if other.id == group.id { continue }
    choice = Choice {
      position,
      label: wording.title(other),
      detail: wording.some_names(other.rows),
    }

    choices.push((-group.likeness_to(other, vocabulary), choice))
  }

  choices.sorted_by(ranked => ranked.0).map(ranked => ranked.1)
}

pub view Suggestion(group: Group) {
  live lookalike = group.lookalike(desk.all_groups, desk.vocabulary)

  if @lookalike is some(other) {
    (cause, headline) = other.causes()[0]
    <div class="suggestion">
      <span>
        <span class="muted">"May share a cause with "</span>
        <CauseText cause={cause} headline={headline}/>
      </span>
      <button class="small" on.click={gather(group.rows + other.rows)}>"Join them"</button>
    </div>
  }
}
