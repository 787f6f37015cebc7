// The groups, under a heading for each kind of trouble.
import extra/data_table/pagination { Pagination }
import ../desk
import ../navigation { go_to_group, groups_per_page }
import ../rules/rows { Category }
import ./group_card { GroupCard }

table Section | title: Str         | advice: Str {
  new         | "New breakage"     | "Each group has tests that didn't fail before, and needs a decision."
  changed     | "Changed failures" | "These failed before, but not like this. Each needs a decision."
  flaky       | "Flaky tests"      | "These both failed and passed. One with an error that it didn't have before needs a decision."
  stopped     | "Stopped running"  | "A missing or skipped test isn't fixed. Each needs a decision."
  known       | "Old failures"     | "These hold up the release only if they have no message or a shared name, or you mark them blocking."
}

table section_of(category: Category) -> Section {
  :new_failure => :new
  :changed     => :changed
  :flaky       => :flaky
  :old_failure => :known
  else         => :stopped
}

pub view Triage() {
  start = (navigation.shown_page - 1) * groups_per_page

  <div class="triage">
    if desk.all_groups.is_empty() {
      <p class="empty">"No test fails, and none has stopped running."</p>
    }
    for at, group in desk.all_groups if start <= at < start + groups_per_page {
      section = section_of(group.category())
      if at == start or section != section_of(desk.all_groups[at - 1].category()) {
        <hgroup><h2>{section.title}</h2><p>{section.advice}</p></hgroup>
      }
      <GroupCard group={group} id="group-{at}"/>
    }
    if navigation.page_count > 1 {
      <Pagination
        page={navigation.shown_page}
        page_count={navigation.page_count}
        on.change={go_to_group((value - 1) * groups_per_page)}
      />
    }
  </div>
}
