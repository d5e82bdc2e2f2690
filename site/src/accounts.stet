// The table of every strip's water balance.
import fields
import extra/data_table
import ./calendar
import ./notebook
import ./readings { Printed, Reading }
import ./survey

pub data Account { strip: Int, arrival: Text, water: Printed }
pub Account is fields.Fields

// One page has room for the most strips that a field can have.
const all_strips = data_table.Query { page_size: 50 }

pub view Accounts() {
  live columns = [
    data_table.column("strip", "Strip", sortable: false),
    data_table.column(
      "arrival",
      if survey.is_at_cutting { "Cutting" } else { "Line arrives" },
      sortable: false,
    ),
    data_table.column("water.starting", "Starting water", sortable: false),
    data_table.column("water.irrigation", "+ Irrigation", sortable: false),
    data_table.column("water.crop_use", "− Crop use", sortable: false),
    data_table.column("water.drainage", "− Drainage", sortable: false),
    data_table.column("water.remaining", "= Remains", sortable: false),
  ]
  live rows = survey.strips.map(reading => Account {
    strip: reading.strip + 1,
    arrival: if reading.has_set or survey.is_at_cutting {
      calendar.day_and_time(reading.arrival)
    } else {
      "No set"
    },
    water: Printed(reading.watered, notebook.shown_in),
  })

  live table = data_table.table(@rows, row => "{row.strip}", @columns, query: all_strips)

  <section class="accounts">
    <h2>"Where the water goes"</h2>
    <p class="muted">
      if survey.is_at_cutting {
        "Each strip's account, from the soil check until the cutting."
      } else {
        "Each strip's account, from the soil check until its set in round {survey.round + 1} has been counted."
        if survey.strips.any(it => not it.has_set) {
          " A strip with no set is shown at the cutting."
        }
      }
      if survey.is_trying { " This includes the change that you're trying." }
    </p>
    <data_table.Table table={@table} label="Water balance" cards={false} class="balance pin-first">
      view cell(row, column) { "{cell_text(row, column)}" }
    </data_table.Table>
  </section>
}

fn cell_text(row: Account, column: Str) -> Text {
  match column {
    "strip" => "{row.strip}"
    "arrival" => row.arrival
    "water.starting" => notebook.shown_in.water(row.water.starting)
    "water.irrigation" => notebook.shown_in.water(row.water.irrigation)
    "water.crop_use" => notebook.shown_in.water(row.water.crop_use)
    "water.drainage" => notebook.shown_in.water(row.water.drainage)
    "water.remaining" => notebook.shown_in.water(row.water.remaining)
    else => panic("the table has no such column")
  }
}
