// How the desk's rows are grouped, what a heading leaves out, and which groups are folded away.
import storage
import extra/data_table/showing { Group, Line }
import ./authorship
import ./contributors { Unit }
import ./desk
import ./library
import ./rates { Rate }
import ./rows { Row }
import ./sections { Grouping }

// The id of the box in which the lines scroll.
pub const box_id: HtmlName = "lines"

pub var grouping = Grouping.sense
var folded = Set<Text>()

live chosen_unit = storage.slot("leave-out", Unit.author)
pub live unit: Unit = if authorship.has_authors { @chosen_unit.value } else { :text }
pub live among = contributors.gather(library.texts, @unit)

pub live parts = sections.arrange(desk.all_rows, desk.table.positions, @grouping, @among, @folded)

pub live groups = @parts.map(part => part.group)
pub live lines = showing.lines_of(@groups)
pub live visible = @lines.filter_map(line => line.position())
pub live is_all_folded = not @parts.is_empty() and @parts.all(part => part.group.is_folded)

pub fn key_of(line: Line) -> Text {
  match line {
    :heading(part) => "heading {@parts[part].group.name}"
    :row(position) => desk.all_rows[position].id
  }
}

pub fn name_at(contributor: Size) -> Text { @among.all[contributor].name }

// A group's hits and words in each text, whichever unit its heading goes by.
pub fn spread_by_text(name: Str) -> List<Rate> {
  sections.spread_by_name(desk.all_rows, @grouping, contributors.gather(library.texts, :text))[name]
}

pub fn leave_out(chosen: Unit) { @chosen_unit.set(chosen) }

// Someone who's comparing only the headings goes on seeing only headings.
pub fn group_by(chosen: Grouping) {
  was_overview = @is_all_folded
  @grouping = chosen
  if was_overview { fold_all() } else { unfold_all() }
  scroll_to_top()
}

pub fn start_over() {
  unfold_all()
  scroll_to_top()
}

fn scroll_to_top() { Window.scroll(box_id, 0, 0) }

pub fn toggle_fold(name: Str) {
  if @folded.has(name) { @folded.swap_remove(name) } else { @folded.add(name) }
}

pub fn fold_all() {
  @folded = Set.of(desk.all_rows.map(row => @grouping.name_of(row)))
}

pub fn unfold_all() { @folded.clear() }

// Returns the visible row that's `distance` below this one.
pub fn row_from(id: Str, distance: Int) -> Row? {
  at = try @visible.find_where(position => desk.all_rows[position].id == id)
  desk.all_rows[try @visible.get(at + distance)]
}

// The table can tick all that it takes to be showing, so for a moment that's just this group.
pub fn tick(group: Group, is_ticked: Bool) {
  desk.table.set_shown(copy group.positions)
  desk.table.select_page(is_ticked)
  desk.table.set_shown(@visible)
}

task tell_table_what_shows {
  restart on @visible

  desk.table.set_shown(@visible)
}
