// One row of the concordance.
import ../rows { Row }

pub view Occurrence(row: Row) {
  <tr class="occurrence">
    <td class="source">{row.title}</td>
    <td>
      <div class="line">
        <div class="before"><span>{row.line.before}</span></div>
        <b class="keyword">{row.line.word}</b>
        <div class="after"><span>{row.line.after}</span></div>
      </div>
    </td>
    <td>{row.sense}</td>
    <td>{row.note}</td>
  </tr>
}
