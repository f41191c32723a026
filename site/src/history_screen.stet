// The orders that have ended in the last week, for the cooks.
import fields
import extra/data_table { DataTable }
import ../../share/dish { Dollars }
import ../../src/diner
import ../../src/kitchen
import ../../src/tickets { Ticket }
import ./layout { Shell }
import ./times
import ./words

data Entry { id: Text, ended: Moment, dish: Text, driver: Text, outcome: Text, price: Dollars }

Entry is fields.Fields

fn entry(ticket: Ticket) -> Entry? {
  ending = try ticket.ending
  Entry {
    id: ticket.id,
    ended: ending.at,
    dish: ticket.meal.dish.name,
    driver: ticket.driver,
    outcome: words.outcome(ending.outcome, driver: "the driver"),
    price: ticket.meal.dish.price,
  }
}

view HistoryScreen() at "/history" in Shell {
  live ended = await Server.kitchen.last_week()
  live clock = await Server.diner.clock()
  live today = @ended.filter(it => it.ending is some(ending) and times.is_today(@clock, ending.at))
  live served = @today.filter(it => it.ending?.outcome is some(:handed_over))
  live entries = @ended.filter_map(entry)
  live columns = [
    data_table.column("dish", "Dish", width: 220),
    data_table.column("driver", "Driver", width: 180),
    data_table.column("ended", "When", width: 190, searchable: false),
    data_table.column("outcome", "Outcome"),
    data_table.column("price", "Price", width: 100, numeric: true),
  ]
  live table = data_table.table(@entries, it => it.id, @columns)

  <title>"History"</title>
  <main class="flow">
    <hgroup><h1>"History"</h1><p>"Orders that have ended in the last seven days."</p></hgroup>
    <dl class="stats">
      <div><dt>"Handed over today"</dt><dd>"{@served.size}"</dd></div>
      <div><dt>"Sales today"</dt><dd>{words.price(@served.sum(it => it.meal.dish.price))}</dd></div>
      <div><dt>"Canceled today"</dt><dd>"{@today.size - @served.size}"</dd></div>
    </dl>
    <DataTable table={@table} label="Orders" empty="No orders have ended this week.">
      view cell(row, field) {
        match field {
          "ended" => "{times.moment(@clock, row.ended)}"
          "price" => "{words.price(row.price)}"
          else => <span class="wraps">{@table.cell_text(row, field)}</span>
        }
      }
    </DataTable>
  </main>
}
