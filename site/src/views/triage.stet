// The groups, under a heading for each kind of trouble.
import extra/data_table/pagination { Pagination }
import ../desk
import ../rules/rows { Category }
import ./group_card { GroupCard }

const page_size = 20

table Section | title: Str         | advice: Str {
  new         | "New breakage"     | "These didn't fail before. Each needs a decision."
  changed     | "Changed failures" | "These failed before, but not like this. Each needs a decision."
  stopped     | "Stopped running"  | "A missing or skipped test isn't fixed. Each needs a decision."
  known       | "Old failures"     | "These hold up the release only if you mark them blocking."
}

table section_of(category: Category) -> Section {
  :new_failure => :new
  :changed     => :changed
  :old_failure => :known
  else         => :stopped
}

var wanted_page = 1

live page_count = max(1, desk.all_groups.size.ceil_div(page_size))
live shown_page = min(@wanted_page, @page_count)

pub fn go_to_group(position: Int) {
  @wanted_page = position / page_size + 1
  Window.focus("group-{position}")
}

pub view Triage() {
  start = (@shown_page - 1) * page_size

  <div class="triage">
    if desk.all_groups.is_empty() {
      <p class="empty">"No test fails, and none has stopped running."</p>
    }
    for at in start..min(start + page_size, desk.all_groups.size) key desk.all_groups[at].id {
      section = section_of(desk.all_groups[at].category())
      if at == start or section != section_of(desk.all_groups[at - 1].category()) {
        <hgroup><h2>{section.title}</h2><p>{section.advice}</p></hgroup>
      }
      <GroupCard group={desk.all_groups[at]} position={at}/>
    }
    if @page_count > 1 {
      <Pagination
        page={@shown_page}
        page_count={@page_count}
        on.change={go_to_group((value - 1) * page_size)}
      />
    }
  </div>
}
