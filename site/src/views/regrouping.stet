// The buttons that split a group, or join it with another.
import icons { Icon }
import ../desk
import ../navigation
import ../rules/groups { Group }
import ../rules/rows { Row }
import ../wording
import ./marks { CauseText }
import ./picker { Choice, Picker }

// The new group may be anywhere in the list, so the focus follows it there.
fn gather(chosen: [Row]) {
  first = chosen[0].new_key
  desk.gather(chosen)
  navigation.go_to_group_of(first)
}

fn release(chosen: [Row]) {
  first = chosen[0].new_key
  desk.release_group(chosen)
  navigation.go_to_group_of(first)
}

pub view SplitButton(group: Group, ticked: [Row], on.split) {
  <div class="row">
    <button
      class="small primary"
      disabled={ticked.size == group.rows.size}
      on.click={
        gather(ticked)
        on.split()
      }
    >
      <Icon name={icons.split}/>"Split off {ticked.size.with_noun("test", "tests")}"
    </button>
    if ticked.size == group.rows.size {
      <small class="muted">"At least one test has to stay."</small>
    }
  </div>
}

pub view JoinButtons(group: Group) {
  var is_picking = false

  if group.id is :by_hand(_) {
    <button class="small ghost" on.click={release(group.rows)}>
      <Icon name={icons.rotate_ccw}/>"Regroup by message"
    </button>
  }
  if desk.all_groups.size > 1 {
    <button class="small ghost" on.click={@is_picking = true}>
      <Icon name={icons.merge}/>"Join…"
    </button>
  }
  if @is_picking {
    <Picker
      title="Join with which group?"
      subject={wording.title(group)}
      choices={choices_for(group, desk.all_groups)}
      on.close={@is_picking = false}
      on.pick={
        @is_picking = false
        gather(group.rows + desk.all_groups[value].rows)
      }
    />
  }
}

// The other groups, with the most alike first.
fn choices_for(group: Group, all: [Group]) -> List<Choice> {
  var choices = List<(Int, Choice)>()
  for position, other in all {
    if other.id == group.id { continue }
    choice = Choice {
      position,
      label: wording.title(other),
      detail: wording.some_names(other.rows),
    }

    choices.push((-group.likeness_to(other), choice))
  }

  choices.sorted_by(ranked => ranked.0).map(ranked => ranked.1)
}

pub view Suggestion(group: Group) {
  live lookalike = group.lookalike(desk.all_groups)

  if @lookalike is some(other) {
    <div class="suggestion">
      <span>
        <span class="muted">"May share a cause with "</span><CauseText cause={other.causes()[0]}/>
      </span>
      <button class="small" on.click={gather(group.rows + other.rows)}>"Join them"</button>
    </div>
  }
}
