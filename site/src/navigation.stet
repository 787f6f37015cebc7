// Where on the desk the tester is.
import extra/data_table { Query }
import ./desk
import ./rules/evidence
import ./rules/rows { Category, Row, RowKey }
import ./rules/verdict { Ground }

pub const groups_per_page = 20

pub table Tab | label: Str {
  groups      | "Groups"
  renames     | "Renames"
  results     | "All results"
  masks       | "Masks"
}

pub var tab = Tab.groups
pub var query = Query {}
var wanted_page = 1
var opened: RowKey? = none

pub live inspected: Row? = desk.all_rows.first_where(row => @opened == row.new_key)
pub live page_count = max(1, desk.all_groups.size.ceil_div(groups_per_page))
pub live shown_page = min(@wanted_page, @page_count)

// A filter or a page that suited the old runs would only hide things in new ones.
pub fn reset() {
  @tab = :groups
  @query = Query {}
  @wanted_page = 1
  Window.focus("verdict")
}

pub fn show(chosen: Tab) { @tab = chosen }

pub fn show_category(category: Category) {
  @tab = :results
  @query = Query {}.with_filter("category", category.name, true)
  Window.scroll_to("work")
}

pub fn search_results(wanted: Query) { @query = wanted }
pub fn open_test(row_key: RowKey) { @opened = row_key }
pub fn close_test() { @opened = none }

pub fn go_to_group(position: Int) {
  @tab = :groups
  @wanted_page = position / groups_per_page + 1
  Window.focus("group-{position}")
}

pub fn go_to_group_of(row_key: RowKey) {
  position = desk.all_groups.find_where(group => group.rows.any(row => row.new_key == row_key))
  go_to_group(position else return)
}

// Goes to where one of the verdict's reasons can be seen or settled.
pub fn go_to_reason(ground: Ground) {
  match ground {
    :blocking if not desk.judgement.still_blocking.is_empty() => Window.focus("still-blocking")
    :unreadable_save => Window.focus("unreadable")
    :unread_lines => Window.focus("unread")
    :fixed => show_category(:fixed)
    :nothing_ran => show_category(:skipped)
    :unconfirmed_rename | :unconfirmed_move => {
      @tab = :renames
      Window.scroll_to("work")
    }
    else => {
      citations = evidence.citations(ground, desk.all_groups, desk.decided)
      go_to_group(citations.first()?.position else return)
    }
  }
}
