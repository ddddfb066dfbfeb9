// The filter and the sort order that a staff member types, and how they're parsed.
import filters { Filter, Sort }
import server/http
import ./office
import ./sentences

pub type SearchText = Text where it.size <= 8_000

// A blank filter selects everyone, and a blank sort puts the earliest release date first.
pub data Search is http.Query { filter: SearchText = "", sort: SearchText = "" }

pub fn Search.parsed_sort(self) -> List<Sort> {
  filters.parse_sort(if @sort.is_blank() { "release_date" } else { @sort })
}

// The dates are filled in at each use, so that a saved "this week" moves with the calendar.
pub fn Search.parsed_filter(self) -> Filter {
  if @filter.is_blank() { return filters.everything() }
  today = office.today()
  monday = today.monday()
  filters.parse(@filter, parameters: [
    ("today", :date(today)),
    ("week_start", :date(monday)),
    ("week_end", :date(sentences.days_after(monday, 6))),
  ])
}
