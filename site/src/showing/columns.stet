// Chooses which of a log's lines fit on its timeline.

// A column of a timeline has one event, or stands for those that were left out.
pub type Column = event(at: Int) | gap(skipped: Int)

pub type Columns = Int where 8 <= it <= 1000

// As many events as fit, with `middle` as near to the middle as the log's ends allow.
pub fn centered(size: Size, middle: Int, columns: Int) -> List<Column> {
  require 1 <= columns <= 1000 and 0 <= middle <= size

  (start, end) = range_around(size, middle, columns)
  events(start, end)
}

// Shows two events among their neighbors. If they're far apart, what's between them is left out.
pub fn around(size: Size, earlier: Int, later: Int, columns: Columns) -> List<Column> {
  require 0 <= earlier < later < size
  claim result.has(Column.event(earlier)) and result.has(Column.event(later))
  claim result.size <= columns

  if size <= columns or later - earlier < columns {
    return centered(size, (earlier + later + 1) / 2, columns)
  }

  half = (columns - 1) / 2
  (first_start, first_end) = range_around(size, earlier, half)
  (second_start, second_end) = range_around(size, later, half)
  events(first_start, first_end)
    + [:gap(second_start - first_end)]
    + events(second_start, second_end)
}

fn range_around(size: Size, middle: Int, count: Int) -> (Int, Int) {
  start = max(0, min(middle - count / 2, size - count))
  (start, min(size, start + count))
}

fn events(start: Int, end: Int) -> List<Column> {
  require 0 <= start <= end
  claim result.size == end - start
  claim every at in start..end { result[at - start] == Column.event(at) }

  List.filled_by(end - start, offset => Column.event(start + offset))
}
