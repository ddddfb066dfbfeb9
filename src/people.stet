// A person as staff are shown them.
import json { Json }
import sql { Row }
import time { Date }
import ./access { Scope }
import ./office

pub data Person is Row {
  id: Int,
  booking_number: Text,
  name: Text,
  unit: Text,
  sentence_start: Date,
  sentence_days: Int,
  release_date: Date,
  days_left: Int,
}

pub Person is Json { writes_null = true }

pub fn in_scope(scope: Scope) -> sql.Rows<Person> {
  today = office.today()
  """
    select id, booking_number, name, unit, sentence_start, sentence_days, release_date,
      release_date - {today}::date as days_left
    from {scope.inmates()}
    """
}
