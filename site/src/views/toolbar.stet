import icons { Icon }
import extra/data_table
import ../authorship
import ../contributors { Unit }
import ../desk
import ../outline
import ../sections { Grouping }

pub view Toolbar() {
  <div class="toolbar">
    <Groupings/>
    if authorship.has_authors { <LeaveOut/> }
    <div class="row filters">
      <data_table.Search table={desk.table} label="Filter rows"/>
      <data_table.Filter table={desk.table} field="sense_tag"/>
      <data_table.Filter table={desk.table} field="source_id"/>
      if authorship.has_authors { <data_table.Filter table={desk.table} field="author_tag"/> }
      <button
        class="ghost icon"
        aria-label="Show all"
        data-tip="Clear the filters"
        disabled={not desk.is_filtered}
        on.click={desk.clear_filters()}
      >
        <Icon name={icons.funnel_x}/>
      </button>
    </div>
  </div>
}

view Groupings() {
  <div class="row">
    <span class="muted wide-only">"Group by"</span>
    <div class="segmented" role="group" aria-label="Group by">
      for grouping in Grouping.all {
        <button
          aria-label="Group by {grouping.label.lower_ascii()}"
          aria-pressed={outline.grouping == grouping}
          on.click={outline.group_by(grouping)}
        >
          {grouping.label}
        </button>
      }
    </div>
    <button
      class="ghost"
      disabled={outline.parts.is_empty()}
      on.click={if outline.is_all_folded { outline.unfold_all() } else { outline.fold_all() }}
    >
      if outline.is_all_folded {
        <Icon name={icons.chevrons_up_down}/> <span class="words">"Unfold all"</span>
      } else {
        <Icon name={icons.chevrons_down_up}/> <span class="words">"Headings only"</span>
      }
    </button>
  </div>
}

view LeaveOut() {
  <div class="row leave-out">
    <span class="muted">"Leave out"</span>
    <div class="segmented" role="group" aria-label="Leave out">
      for unit in Unit.all {
        <button
          aria-label="Leave out {unit.noun}"
          aria-pressed={outline.unit == unit}
          on.click={outline.leave_out(unit)}
        >
          {unit.label}
        </button>
      }
    </div>
  </div>
}
