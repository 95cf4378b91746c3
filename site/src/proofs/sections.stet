part of sections

proof fn no_row_is_in_two_groups(groups: [Group], matching: [Size], names: [Text]) {
  require every position in matching { position < names.size }
  require groups.all_distinct(group => group.name)
  require every group in groups {
    group.positions == matching.filter(position => names[position] == group.name)
  }

  claim every position in showing.open_rows(groups) {
    position < names.size and any group in groups { group.name == names[position] }
  }

  claim if matching.all_distinct(it => it) { showing.open_rows(groups).all_distinct(it => it) }

  if groups.size > 0 {
    no_row_is_in_two_groups(groups[..groups.size - 1], matching, names)
  }
}
