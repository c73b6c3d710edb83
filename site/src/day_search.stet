// Searching the order book for a day. The table's own search looks for each word anywhere in a row,
// so it would find "Mar 20" in "Mar 3, 2027", and it knows nothing of weekdays.
import fields
import locale
import text_search
import time { Date }
import ../../src/order_book { Entry, MonthOfOrders }
import ./day_parts { day_name }

// If the search names the row's day or its weekday, `found_by` repeats it, for the table to find.
pub data BookRow { entry: Entry, found_by: Text }

pub BookRow is fields.Fields

// If the search is just a day, the other days' rows are left out.
pub fn rows_to_search(book: MonthOfOrders, search: Str) -> List<BookRow> {
  typed = words_in(search)
  days = if typed.is_empty() { [] } else { days_in(book.first_day.year) }
  if days.first_where(day => names_for(day).any(name => words_in(name) == typed)) is some(day) {
    return book.entries
      .filter(it => it.date == day)
      .map(entry => BookRow { entry, found_by: search })
  }

  on_weekday = Set.of(days.filter(day => words_in(locale.date(day, :weekday)) == typed))
  book.entries.map(entry => BookRow {
    entry,
    found_by: if on_weekday.has(entry.date) { search } else { "" },
  })
}

fn days_in(year: Int) -> List<Date> {
  new_year = Date { year, month: 1, day: 1 }
  List.filled_by(366, i => i).filter_map(i => new_year.plus_days(i))
}

fn names_for(day: Date) -> List<Text> {
  [day_name(day), locale.date(day, :month_and_day), locale.date(day)]
}

fn words_in(text: Str) -> List<Text> {
  text_search.fold(text).replace(",", " ").words().list().map(word => Text(word))
}
