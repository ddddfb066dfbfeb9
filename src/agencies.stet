// A filter's `=`, `in` and `starts_with` go by each agency that holds a person, and not by the
// joined text in `held_for`. Each such condition is taken out of the filter, which names a new
// field in its place. One pass over a person's holds then works out all of those fields.
//
// db_query's relations would need a subquery for each condition, and a filter may have 500.
import filters { Filter, Operand }
import json
import sql { Row }
import ./access { Scope }

// The last two map a field to its condition's text, in lower case.
pub type Conditions {
  extracted: List<Filter> = [],
  fields_by_agency: Map<Text, List<Text>> = Map(),
  agency_starts_with: Map<Text, Text> = Map(),
  starts_with_agency: Map<Text, Text> = Map(),
}

fn field_at(position: Int) -> Text { "#{position}" }

pub fn Conditions.fields(self) -> List<Text> { List.filled_by(@extracted.size, field_at) }

fn is_held_for(operand: Operand) -> Bool { operand == :field(filters.Name { text: "held_for" }) }

// Returns the filter with a field in place of each condition on agencies, and those conditions. The
// filter has to be valid.
pub fn extract(filter: Filter) -> (Filter, Conditions) {
  var conditions = Conditions {}
  rewritten = conditions.extract_from(filter)
  (rewritten, conditions)
}

fn Conditions.extract_from(edit self, filter: Filter) -> Filter {
  // Each field that's true of a person takes time, so a condition that's repeated has only one.
  field = field_at(@extracted.find(filter) else @extracted.size)
  match filter {
    :all_of(parts) => return :all_of(parts.map(part => @extract_from(part)))
    :any_of(parts) => return :any_of(parts.map(part => @extract_from(part)))
    :none_of(parts) => return :none_of(parts.map(part => @extract_from(part)))
    :compare(tested, :equal, :value(:text(agency))) if is_held_for(tested) => {
      @fields_by_agency.get_or_insert(agency, []).push_unique(field)
    }
    :compare(:value(:text(agency)), :equal, tested) if is_held_for(tested) => {
      @fields_by_agency.get_or_insert(agency, []).push_unique(field)
    }
    :one_of(tested, values) if is_held_for(tested) => for value in values {
      :text(agency) = value else panic("the filter has been checked")
      @fields_by_agency.get_or_insert(agency, []).push_unique(field)
    }
    :compare(tested, :starts_with, :value(:text(text))) if is_held_for(tested) => {
      @agency_starts_with[field] = text.lower_ascii()
    }
    :compare(:value(:text(text)), :starts_with, tested) if is_held_for(tested) => {
      @starts_with_agency[field] = text.lower_ascii()
    }
    else => return filter
  }

  @extracted.push_unique(filter)
  filters.compare(field, :equal, :bool(true))
}

pub data Match is Row { inmate_id: Int, field: Text }

// Has a row for each active hold, and each condition that its agency meets. As in db_query, only A
// to Z lose their case.
pub fn Conditions.matches(self, scope: Scope) -> sql.Rows<Match> {
  """
    select inmate_id, field from {scope.holds().where("lifted_on is null")} active, lateral (
      select jsonb_array_elements_text({json.encode(@fields_by_agency)}::jsonb -> active.agency)
      union all
      select key from jsonb_each_text({json.encode(@agency_starts_with)}::jsonb)
      where starts_with(lower(active.agency collate "C"), value)
      union all
      select key from jsonb_each_text({json.encode(@starts_with_agency)}::jsonb)
      where starts_with(value, lower(active.agency collate "C"))) met (field)
    """
}
