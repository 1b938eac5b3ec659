// Each pair of threads, untangled from the rest and aligned line by line.
import extra/data_table { DataTable }
import ../comparing/alignment { Run }
import ../comparing/split { Split }
import ../session
import ../showing/lanes { Lane, color_of }
import ../showing/thread_rows { ThreadRow, differences_by_lane, reworded, thread_rows }
import ./log_line { LineNumber, LineText }
import ./splits { SplitButton, SplitList }

pub view ThreadsTab() {
  var chosen = 0
  live lanes = session.current.lanes.all
  live differences = differences_by_lane(session.current)

  <div class="threads">
    <ul id="threads" aria-label="Threads">
      for at, lane in @lanes key at row_height 72 {
        <li class="thread thread-{color_of(at)}">
          <button
            class="plain"
            aria-label="Thread {lane.title()}"
            aria-current={at == @chosen}
            on.click={@chosen = at}
          >
            <span class="names">{lane.title()}</span>
            <span class="count">
              {(@differences.get(at) else 0).with_noun("difference", "differences")}
            </span>
          </button>
        </li>
      }
    </ul>
    if @lanes.get(@chosen) is some(lane) { <Aligned key={@chosen} lane={lane}/> }
  </div>
}

view Aligned(lane: Lane) {
  live rows = thread_rows(session.current.comparison.alignment, lane)
  live columns = [
    data_table.column("passing_text", "Passing run", sortable: false, cell_class: "wrap"),
    data_table.column("failing_text", "Failing run", sortable: false, cell_class: "wrap"),
    data_table.column("difference", "Difference", sortable: false, filter: true, width: 180),
  ]
  live table = data_table.table(@rows, row => "{row.passing else 0} {row.failing else 0}", @columns)

  <div class="sheet aligned">
    <SplitList/>
    <DataTable table={@table} label="Aligned lines">
      view cell(row, field) {
        match field {
          "passing_text" => <Cell run={:passing} number={row.passing} text={row.passing_text}/>
          "failing_text" => <Cell run={:failing} number={row.failing} text={row.failing_text}/>
          else => <Difference row={row}/>
        }
      }
    </DataTable>
  </div>
}

view Difference(row: ThreadRow) {
  <div class="outcome">
    <span class="difference" data-difference={row.difference}>{row.difference}</span>
    if row.difference == reworded
        and row.passing is some(passing)
        and row.failing is some(failing) {
      <SplitButton split={Split.at_numbers(passing, failing)}/>
    }
  </div>
}

view Cell(run: Run, number: Int?, text: Str) {
  if number is some(found) {
    <div class="cell">
      <LineNumber run={run} number={found}/><LineText text={text} run={run} number={found}/>
    </div>
  }
}
