// Which rows a bulk label may touch.
import extra/data_table/showing { Group }
import ./rows { Row }

// A group has only the rows that pass the filters, and shows them unless it's folded.
spec fn is_visible(id: Str, groups: [Group], rows: [Row]) -> Bool {
  any group in groups {
    not group.is_folded
      and any position in group.positions { position < rows.size and rows[position].id == id }
  }
}

// Returns the ids of the visible rows. If any rows are ticked, the others are left out.
pub fn targets(groups: [Group], rows: [Row], ticked: Set<Text>) -> List<Text> {
  require every group in groups {
    every position in group.positions { position < rows.size }
  }

  claim every id: Text {
    result.has(id) == (is_visible(id, groups, rows) and (ticked.is_empty() or ticked.has(id)))
  }

  // They're the rows as they're drawn, one for one, so the count on the button is right.
  spec drawn = showing.open_rows(groups)
  claim drawn.all(position => position < rows.size)
    and result
      == drawn.map(position => rows[position].id).filter(id => ticked.is_empty() or ticked.has(id))
  claim if drawn.all_distinct(it => it) and rows.all_distinct(row => row.id) {
    result.all_distinct(id => id)
  }

  proof open_rows_are_those_of_unfolded_groups(groups)
  visible = showing.lines_of(groups).filter_map(line => line.position())
  ids = visible.map(position => rows[position].id)
  prove identical(visible, drawn)
  prove identical(ids, drawn.map(position => rows[position].id))
  prove if drawn.all_distinct(it => it) and rows.all_distinct(row => row.id) {
    ids.all_distinct(id => id)
  }

  ids.filter(id => ticked.is_empty() or ticked.has(id))
}

proof fn open_rows_are_those_of_unfolded_groups(groups: [Group]) {
  claim every position in showing.open_rows(groups) {
    any group in groups { not group.is_folded and group.positions.has(position) }
  }

  claim every group in groups {
    group.is_folded or every position in group.positions { showing.open_rows(groups).has(position) }
  }

  if groups.size > 0 {
    open_rows_are_those_of_unfolded_groups(groups[..groups.size - 1])
  }
}
