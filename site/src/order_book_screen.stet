// A month's orders in one table, with the total of whichever rows are filtered in.
import icons { Icon }
import locale
import time { Date }
import extra/data_table { FilterOption, Query, column }
import ../../src/account
import ../../src/order_book { Status }
import ./day_parts { day_name, in_tubs, link_to_day }
import ./day_search { rows_to_search }
import ./layout { Shell }

view OrderBookScreen(month: Date? = none) at "/orders" in Shell {
  live me = await Server.account.me()
  live book = await Server.order_book.month(month)
  live columns = [
    column("entry.date", "Day", also_shows: ["found_by"]),
    column("entry.restaurant", "Restaurant", filter: true),
    column("entry.flavor", "Flavor", filter: true),
    column("entry.status", "Status", options: Status.all.map(it => FilterOption {
      value: it.name,
      label: label_for(it),
    })),
    column("entry.tubs", "Tubs"),
    column("entry.reason", "Reason"),
  ].filter(it => @me.is_maker or it.field != "entry.restaurant")
  var query = Query {}
  live rows = rows_to_search(@book, @query.search)
  live table = data_table.table(
    @rows,
    row => row.entry.id,
    @columns,
    @query,
    default_sort: "entry.date",
    on.query: @query = value,
  )
  live total = @table.matching_rows()
    .filter(row => row.entry.status is not :canceled)
    .sum(row => row.entry.tubs)

  <title>"Orders"</title>
  <header>
    <hgroup>
      <h1>"Orders for {locale.date(@book.first_day, :month_and_year)}"</h1>
      <p role="status">"{in_tubs(@total)} accepted or ready"</p>
    </hgroup>
    <MonthLinks first_day={@book.first_day}/>
  </header>
  if @book.entries.is_empty() {
    <p class="empty">"There are no orders for this month."</p>
  } else {
    <data_table.DataTable table={@table} label="Orders">
      view cell(row, field) {
        entry = row.entry
        match field {
          "entry.date" => <a href={link_to_day(entry.date, @me.is_maker)}>{day_name(entry.date)}</a>
          "entry.status" => <StatusBadge status={entry.status}/>
          "entry.reason" => <span class="reason">{entry.reason}</span>
          else => "{@table.cell_text(row, field)}"
        }
      }
    </data_table.DataTable>
  }
}

view MonthLinks(first_day: Date) {
  <nav class="row" aria-label="Months">
    if first_day.plus_months(-1) is some(earlier) {
      <a class="button ghost" href="/orders?month={earlier}">
        <Icon name={icons.chevron_left}/>{locale.date(earlier, :month)}
      </a>
    }
    if first_day.plus_months(1) is some(later) {
      <a class="button ghost" href="/orders?month={later}">
        {locale.date(later, :month)}<Icon name={icons.chevron_right}/>
      </a>
    }
  </nav>
}

view StatusBadge(status: Status) {
  <span class="badge" class.success={status is :ready} class.warning={status is :canceled}>
    {label_for(status)}
  </span>
}

table label_for(status: Status) -> Str {
  :accepted => "Accepted"
  :ready    => "Ready"
  :canceled => "Canceled"
}
