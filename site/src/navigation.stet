// Where on the desk the tester is.
import ./desk
import ./rules/results { TestId }

pub const groups_per_page = 20

pub table Tab | label: Str {
  groups      | "Groups"
  renames     | "Renames"
}

pub var tab = Tab.groups
var wanted_page = 1

pub live page_count = max(1, desk.all_groups.size.ceil_div(groups_per_page))
pub live shown_page = min(@wanted_page, @page_count)

pub fn show(chosen: Tab) { @tab = chosen }

pub fn go_to_group(position: Int) {
  @tab = :groups
  @wanted_page = position / groups_per_page + 1
  Window.focus("group-{position}")
}

pub fn go_to_group_of(id: TestId) {
  position = desk.all_groups.find_where(group => group.rows.any(row => row.pair.id() == id))
  go_to_group(position else return)
}
