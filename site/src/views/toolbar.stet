import extra/data_table
import ../desk

pub view Toolbar() {
  <div class="toolbar">
    <div class="row">
      <data_table.Search table={desk.table} label="Filter rows"/>
      <data_table.Filter table={desk.table} field="sense_tag"/>
      <data_table.Filter table={desk.table} field="source_id"/>
      if desk.is_filtered {
        <button class="ghost" on.click={desk.clear_filters()}>"Show all"</button>
      }
    </div>
  </div>
}
