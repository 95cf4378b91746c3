// Which rows a bulk label may touch.
import extra/data_table/showing { Group }
import ./rows { Row }

// A group has only the rows that pass the filters, and shows them unless it's folded.
spec fn is_visible(id: Str, groups: [Group], rows: [Row]) -> Bool {
  any group in groups {
    not group.is_folded
      and any position in group.positions { position < rows.size and rows[position].id == id }
  }
}

// Returns the ids of the visible rows. If any rows are ticked, the others are left out.
pub fn targets(groups: [Group], rows: [Row], ticked: Set<Text>) -> List<Text> {
  require every group in groups {
    every position in group.positions { position < rows.size }
  }

  claim every id: Text {
    result.has(id) == (is_visible(id, groups, rows) and (ticked.is_empty() or ticked.has(id)))
  }

  open = groups.filter(group => not group.is_folded)
  visible = open.flat_map(group => group.positions.map(position => rows[position].id))
  visible.filter(id => ticked.is_empty() or ticked.has(id))
}
