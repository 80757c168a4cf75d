// What's measured once for the whole experiment, and what's calculated from only that.
import ../bench
import ./cells { CellValue, ColumnHeading, ReadingField }

pub view Constants() {
  <ul class="constants">
    for column in bench.lab.columns {
      if not bench.found.sheet.plan.shared.has(column.symbol) { continue }
      <li>
        <ColumnHeading column={column}/>
        if column.kind is :constant(_, _) { <ReadingField column={column} row={none}/> }
        <CellValue column={column} row={none}/>
      </li>
    }
  </ul>
}
