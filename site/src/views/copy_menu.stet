import browser
import icons { Icon }
import extra/data_table/clipboard_text
import widgets/menus { Menu, MenuItem }
import widgets/toasts
import ../authorship
import ../desk
import ../outline
import ../report { Sheet }
import ../rows { Row }

pub view CopyMenu() {
  live rows = outline.visible.size.with_noun("visible row", "visible rows")
  live headings = outline.parts.size.with_noun("heading", "headings")

  <Menu class="ghost" aria-label="Copy out" disabled={outline.parts.is_empty()}>
    view label() {
      <Icon name={icons.clipboard}/> <span class="words">"Copy out"</span>
    }
    <MenuItem disabled={outline.visible.is_empty()} on.click={copy_out(row_sheet(), @rows)}>
      "Copy {@rows}"
    </MenuItem>
    <MenuItem on.click={copy_out(heading_sheet(), @headings)}>
      "Copy {@headings}, with rates"
    </MenuItem>
    <hr/>
    <MenuItem on.click={download(sheet_of(desk.all_rows), "concordance.csv")}>
      "Download every row as CSV"
    </MenuItem>
    <MenuItem on.click={download(heading_sheet(), "second-look.csv")}>
      "Download {@headings} as CSV"
    </MenuItem>
  </Menu>
}

fn sheet_of(rows: [Row]) -> Sheet { report.of_rows(rows, authorship.has_authors) }

fn row_sheet() -> Sheet { sheet_of(desk.table.rows_at(outline.visible)) }

fn heading_sheet() -> Sheet {
  report.of_headings(outline.parts, outline.among, outline.unit)
}

action copy_out(sheet: Sheet, what: Text) {
  queue if running

  if await Clipboard.write(clipboard_text.write(sheet)) {
    toasts.show("Copied {what}, to paste into a spreadsheet.")
  } else {
    toasts.show("This browser wouldn’t copy that. Try a download instead.", kind: :error)
  }
}

fn download(sheet: Sheet, name: Str) { Files.download(File([report.to_csv(sheet)], name)) }
