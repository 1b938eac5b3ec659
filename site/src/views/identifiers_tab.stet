// Shows how identifiers were paired, and lets a person put a wrong guess right.
import extra/data_table { DataTable }
import widgets/combobox { Combobox }
import widgets/dialog
import ../comparing/matching { Pin }
import ../session
import ../showing/identifier_rows { IdentifierRow, chosen_by_hand, identifier_rows }

const most_options = 50

pub view IdentifiersTab() {
  var changing: IdentifierRow? = none
  live rows = identifier_rows(session.current.comparison.alignment, session.current.settings.pins)
  live columns = [
    data_table.column("passing", "In the passing log", cell_class: "mono"),
    data_table.column("failing", "In the failing log", cell_class: "mono"),
    data_table.column("kind", "Kind", filter: true),
    data_table.column("pairing", "Pairing", filter: true),
    data_table.column("lines", "Lines"),
    data_table.actions_column("Change", width: 170),
  ]
  live table =
    data_table.table(@rows, row => "{row.passing}\n{row.failing}", @columns, default_sort: "-kind")

  <div class="sheet">
    <p class="lead">
      "Each identifier in one log stands for just one in the other, throughout. If a guess is wrong, "
      "change it, and the logs are compared again."
    </p>
    <DataTable table={@table} label="Identifiers" empty="These logs have no identifiers.">
      view cell(row, field) {
        if field == "actions" {
          <Actions row={row} on.change={@changing = row}/>
        } else {
          "{@table.cell_text(row, field)}"
        }
      }
    </DataTable>
  </div>
  if @changing is some(row) {
    <Picker row={row} rows={@rows} on.close={@changing = none}/>
  }
}

view Actions(row: IdentifierRow, on.change) {
  if row.pairing == chosen_by_hand {
    <button class="small ghost" aria-label="Reset {row.passing}" on.click={unpin(row.passing)}>
      "Reset"
    </button>
  }
  if not row.passing.is_empty() {
    <button class="small ghost" aria-label="Change {row.passing}" on.click={on.change()}>
      "Change"
    </button>
  }
}

fn unpin(passing: Str) {
  session.change_settings(it => it.pins.retain(pin => pin.passing != passing))
}

view Picker(row: IdentifierRow, rows: [IdentifierRow], on.close) {
  var query = ""
  live options = options_for(row, rows, @query)

  fn pick(failing: Str) {
    pin = Pin { passing: row.passing, failing }
    session.change_settings(it => it.add_pin(pin))
    on.close()
  }

  <dialog.Dialog class="picker" aria-label="Pair an identifier" on.close={on.close()}>
    <hgroup>
      <h2>"What is " <code>{row.passing}</code> " in the failing log?"</h2>
      <p>"If you pick one that's taken, its old counterpart is paired afresh."</p>
    </hgroup>
    <Combobox
      aria-label="Counterpart"
      placeholder="Search"
      mode={:always_open}
      no_options="The failing log has nothing like that."
      text={@query}
      options={@options}
      on.input={@query = value}
      on.pick={pick(value)}
    >
      view row(name) { <span class="mono">{name}</span> }
    </Combobox>
    <footer class="row"><button class="end" on.click={on.close()}>"Cancel"</button></footer>
  </dialog.Dialog>
}

// Those that start as the identifier does are the likeliest, so they come first.
fn options_for(row: IdentifierRow, rows: [IdentifierRow], query: Str) -> List<Text> {
  wanted = query.trim().lower_ascii()
  var names =
    rows.filter(it => it.kind == row.kind and not it.failing.is_empty()).map(it => it.failing)
  names.retain(name => name.lower_ascii().contains(wanted))
  names.sort_by(name => -name.common_prefix(row.passing).size)
  names.truncate(most_options)
  names
}
