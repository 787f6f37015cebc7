// Finds the groups and tests that each of a verdict's reasons is about.
import ./decisions { Decisions }
import ./groups { Group }
import ./verdict { Ground }

// `part` has just those tests of the group at `position` that the reason applies to.
pub data Citation { key position: Int, part: Group, note: Text }

pub fn citations(ground: Ground, all: [Group], decided: Decisions) -> List<Citation> {
  var found = List<Citation>()
  for position, group in all {
    members = group.rows.filter(row => ground.applies_to(row, decided))
    if members.is_empty() { continue }
    found.push(Citation {
      position,
      note: decided.notes_on(members),
      part: Group { id: group.id, rows: members },
    })
  }

  found
}
