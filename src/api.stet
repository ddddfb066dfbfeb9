// Inputs and replies that several routes share.
import json { Json }
import sql { Row }
import server/http { Created }
import server/owned
import server/row
import ./refusals

fn is_one_line(text: Str) -> Bool {
  not text.is_blank() and not text.char_list().any(char => char.is_unsafe_to_print())
}

// A name or a short note. It may end up in a mail, so it has no line breaks.
pub type Line = Text
  where it.char_count() <= 200 and is_one_line(it), "must be one line of 1 to 200 characters"

// A housing unit, such as "C".
pub type Unit = Text
  where it.char_count() <= 40 and is_one_line(it) and it.trim().size == it.size,
    "must be 1 to 40 characters, with no space around them"

// Reads a list's `after` and `limit` from the query string.
pub type Paging = owned.Wanted<200>

pub data Added is Json, Row { id: Int }

// The reply to an insert, which always returns its row.
pub fn created(take inserted: Added?) -> Created<Added> { Created(row.required(inserted)) }

// Refuses another row once `count`, which is the result of a `select count(*)`, has reached `most`.
pub fn require_room(count: Int?, most: Int) {
  if row.required(count) >= most { fail refusals.quota() }
}
