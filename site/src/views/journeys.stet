// The working behind each bag's cost, a step at a time.
import fields
import extra/data_table
import ../rules/lot { Lot }
import ../rules/money { Trillionths }
import ../store
import ../words

data Row {
  id: Int,
  name: Text,
  sold_as: Text,
  bought: Trillionths,
  milled: Trillionths,
  landed: Trillionths,
  roasted: Trillionths,
  bag: Trillionths,
}

pub Row is fields.Fields

fn row_for(lot: Lot) -> Row {
  estimates = store.yardstick.estimates
  stage = lot.asking.terms.stage
  journey = estimates.journey(lot)
  Row {
    id: lot.id,
    name: store.name_of(lot),
    sold_as: if stage == :green {
      "green"
    } else {
      "{stage.name}, {estimates.yield_of(lot)}%\u{a0}yield"
    },
    bought: journey.bought,
    milled: journey.milled,
    landed: journey.landed,
    roasted: journey.roasted,
    bag: journey.bag,
  }
}

pub view Journeys() {
  live rows = store.lots.map(lot => row_for(lot))
  live columns = [
    data_table.column("name", "Lot"),
    data_table.column("sold_as", "Sold as"),
    data_table.column("bought", "Bought", numeric: true),
    data_table.column("milled", "Milled", numeric: true),
    data_table.column("landed", "Landed", numeric: true),
    data_table.column("roasted", "Roasted", numeric: true),
    data_table.column("bag", "{store.yardstick.estimates.bag_grams} g bag", numeric: true),
  ]
  live table = data_table.table(@rows, row => "{row.id}", @columns)

  home = store.yardstick.estimates.exchange.home

  <section>
    <h2>"From farm to bag"</h2>
    <p>"What a kilogram has cost you by each step, and then what a bag does."</p>
    <data_table.Table table={@table} label="From farm to bag">
      view cell(row, field) {
        match field {
          "name" => <b>{row.name}</b>
          "sold_as" => "{row.sold_as}"
          "bought" => "{words.cost(row.bought, home)}"
          "milled" => "{words.cost(row.milled, home)}"
          "landed" => "{words.cost(row.landed, home)}"
          "roasted" => "{words.cost(row.roasted, home)}"
          else => <b>{words.cost(row.bag, home)}</b>
        }
      }
    </data_table.Table>
    if @table.page_count > 1 { <data_table.Footer table={@table}/> }
  </section>
}
