// The heads of the table's columns. The one over the lines is a ruler of the words to sort by.
import icons { Icon }
import extra/data_table { Column }
import ../desk
import ../rows { Neighbor }

pub view ColumnHead(index: Size, column: Column) {
  match column.field {
    "source_id" => <th scope="col">
      <button
        class="plain"
        aria-pressed={desk.table.sort is none}
        on.click={desk.sort_as_written()}
      >
        "Text order"
      </button>
    </th>
    "line.word" => <th scope="col"><Ruler/></th>
    else => <data_table.Header
      table={desk.table}
      index={index}
      column={column}
      aria-label="Sort by {column.field}"
    />
  }
}

view Ruler() {
  <div class="astride">
    <div class="left">
      <span>"sort before"</span>
      for neighbor in Neighbor.all if neighbor.offset < 0 { <SortButton neighbor={neighbor}/> }
    </div>
    <SortButton neighbor={:form}/>
    <div class="right">
      for neighbor in Neighbor.all if neighbor.offset > 0 { <SortButton neighbor={neighbor}/> }
      <span>"sort after"</span>
    </div>
  </div>
}

view SortButton(neighbor: Neighbor) {
  live is_chosen = desk.sorted_neighbor == neighbor
  live arrow = if desk.table.sort?.is_descending == true {
    icons.arrow_down
  } else {
    icons.arrow_up
  }

  <button
    class="plain notch"
    aria-label="Sort by the {neighbor.label}"
    data-tip="Sort by the {neighbor.label}"
    aria-pressed={@is_chosen}
    on.click={desk.sort_by(neighbor)}
  >
    if neighbor == :form { "word" } else { "{neighbor.offset.abs()}" }
    if @is_chosen { <Icon name={@arrow}/> }
  </button>
}
