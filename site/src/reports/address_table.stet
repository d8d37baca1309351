// Who is cut off, and for how long.
import fields
import extra/data_table { DataTable, column }
import ../keys
import ../rules/addresses { addresses }
import ../state/clock
import ../state/desk
import ../state/navigation
import ../timeline/timeline { OutageBars }
import ../wording

// `cut_off_at` is the minute when it first loses its way out.
pub data Row { index: Size, address: Text, street: Text, cut_off_at: Int?, minutes: Int }
pub Row is fields.Fields

fn row_for(index: Size) -> Row {
  hours = desk.day.outages[index]
  Row {
    index,
    address: addresses[index].title(),
    street: addresses[index].street().title,
    cut_off_at: hours.spans.first()?.from,
    minutes: hours.minutes(),
  }
}

pub view AddressTable() {
  live columns = [
    column("address", "Address"),
    column("street", "Street", filter: true, hidden: true),
    column("day", wording.span(clock.range), cell_class: "wide-only", has_data: false),
    column("cut_off_at", "No access", searchable: false),
    column("minutes", "Total", searchable: false),
  ]
  live rows = List.filled_by(addresses.size, index => row_for(index))
  live table = data_table.table(@rows, row => row.address, @columns, default_sort: "-minutes")

  <div class="report address-table" on.keydown={keys.press_in_address_table(event)}>
    <DataTable table={@table} label="Addresses">
      view cell(row, field) {
        match field {
          "address" => <button
            class="link"
            on.click={navigation.show_on_map(row.index, row.cut_off_at else clock.minute)}
          >
            {row.address}
          </button>
          "day" => <div class="day-strip"><OutageBars address={row.index}/></div>
          "cut_off_at" => <Outages address={row.index}/>
          "minutes" => "{wording.duration(row.minutes)}"
          else => "{@table.cell_text(row, field)}"
        }
      }
    </DataTable>
  </div>
}

view Outages(address: Size) {
  hours = desk.day.outages[address]

  <div>
    for span in hours.spans key span { <p>{wording.span(span)}</p> }
    if hours.is_empty() { <p class="muted">"Open all day"</p> }
  </div>
}
