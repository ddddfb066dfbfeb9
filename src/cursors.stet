// A list of people keeps the order that it had on the day of its first page. So its `next` is that
// day, a dot and db_query's own cursor. One from an earlier build has no day.
import time { Date }
import server/db { PageRequest }
import ./api { Paging }
import ./office

pub fn encode(sorted_on: Date, next: Str) -> Text { "{sorted_on}.{next}" }

// Returns the day whose order the list keeps, and the page to ask db_query for.
pub fn decode(paging: Paging) -> (Date, PageRequest) {
  (request, today) = (paging.page(), office.today())
  if request.after is some(after)
      and after.cut('.') is (prefix, some(rest))
      and Date.parse(prefix) is some(day) {
    // A viewer mustn't see tomorrow's flags by making up a cursor.
    return (min(day, today), PageRequest { after: rest, limit: request.limit })
  }

  (today, request)
}
