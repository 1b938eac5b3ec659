// Shows which resources were found, and lets a person add those that weren't.
import extra/data_table { DataTable }
import widgets/combobox { MultiSelect, Option }
import ../session
import ../showing/resource_rows { ResourceRow, resource_rows }
import ../triage

pub view ResourcesTab() {
  live rows = resource_rows(session.current.comparison)
  live columns = [
    data_table.column("passing", "In the passing log", cell_class: "mono"),
    data_table.column("failing", "In the failing log", cell_class: "mono"),
    data_table.column("threads", "Threads"),
    data_table.column("touches", "Touches"),
    data_table.column("findings", "Findings"),
    data_table.actions_column("Dismiss", width: 140),
  ]
  live table = data_table.table(
    @rows,
    row => "{row.passing}\n{row.failing}",
    @columns,
    default_sort: "-findings,-threads",
  )

  <div class="sheet">
    <p class="lead">
      "Two events are reported as a race only if both touch one of these. Paths, URLs, addresses, "
      "locks, tables, queues, keys and whatever is read or written are found automatically."
    </p>
    <Watched/>
    <DataTable table={@table} label="Resources" empty="No resources were found. Add one above.">
      view cell(row, field) {
        if field == "actions" { <DismissAll row={row}/> } else { "{@table.cell_text(row, field)}" }
      }
    </DataTable>
  </div>
}

view Watched() {
  live chosen = session.settings.format.watched.map(name => Option { value: name, label: name })

  fn watch(options: [Option]) {
    names = Set.of(options.map(option => "{option.value.trim()}")).keys()
    session.change_settings(it => it.format.watched = copy names)
  }

  <div class="watched">
    <label for="watched">"Also treat as resources"</label>
    <MultiSelect
      id="watched"
      chosen={@chosen}
      options={[]}
      allows_custom={true}
      no_options=""
      on.change={watch(value)}
    />
    <small>
      "Type a name such as "
      <code>"tally"</code>
      ", the start of one such as "
      <code>"order-*"</code>
      ", or a field such as " <code>"account="</code> ", and press Enter."
    </small>
  </div>
}

view DismissAll(row: ResourceRow) {
  if row.findings == 0 { return }

  ids = triage.undecided_on(row.resource())

  if not ids.is_empty() {
    <button
      class="small ghost"
      aria-label="Dismiss the findings on {row.passing}"
      on.click={triage.dismiss_all(ids)}
    >
      "Dismiss {ids.size}"
    </button>
  }
}
