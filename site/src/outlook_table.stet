// The free hours in each specialty, for a manager who is choosing a book's dates.
import locale
import extra/data_table
import ../../src/outlook { Outlook }

pub view OutlookTable(shown: Outlook) {
  live columns = columns_for(shown)
  live table = data_table.table(shown.specialties, row => row.name, @columns, default_sort: "name")
  live most = max(1, shown.specialties.flat_map(row => row.free).max() else 0)

  <section>
    <hgroup>
      <h2>"Free hours by specialty"</h2>
      <p>
        "For each week. An editor counts under each of their specialties, and shifting work may free more."
      </p>
    </hgroup>
    <data_table.Table
      table={@table}
      label="Free hours"
      class="outlook pin-first"
      cards={false}
      empty="No editor has entered a specialty yet."
    >
      view cell(row, field) {
        if field.to_int() is some(i) {
          <span class="heat" style.--heat="{row.free[i] * 30 / @most}%">"{row.free[i]}"</span>
        } else {
          "{@table.cell_text(row, field)}"
        }
      }
    </data_table.Table>
    if @table.page_count > 1 {
      <data_table.Footer table={@table} label="Pages of specialties"/>
    }
  </section>
}

// A week's column is named by its position.
fn columns_for(shown: Outlook) -> List<data_table.Column> {
  var columns: List<data_table.Column> = [
    data_table.column("name", "Specialty"),
    data_table.column("editor_count", "Editors"),
  ]
  for i, monday in shown.mondays {
    columns.push(
      data_table.column("{i}", locale.date(monday, :month_and_day), numeric: true, has_data: false)
    )
  }

  columns
}
