// Cuts a list that isn't a table into pages.

// `number` counts from 1.
pub data Page<T: Owned> { items: List<T>, total: Size, number: Size, page_count: Size }

const page_size = 20

// Gives the nearest page to the one that's wanted, and calls `show` only for what's on it.
pub fn page_of<Row, T: Owned, E>(rows: [Row], wanted: Int, show: fn(Row) -> T fails E) -> Page<T>
    fails E {
  page_count = max(1, rows.size.ceil_div(page_size))
  number = wanted.clamp(1, page_count)
  items = rows[(number - 1) * page_size..min(number * page_size, rows.size)].map(row => show(row))
  Page { items, total: rows.size, number, page_count }
}
