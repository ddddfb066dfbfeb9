// Each 409 that this service's own code gives, with its code and its words. A handler decides which
// applies, and in what order.
import error { Error }
import time { Date }

// ## Records

pub fn booking_number_taken() -> Error {
  error.conflict("That booking number is in use.", code: "booking_number_taken")
}

pub fn already_left() -> Error {
  error.conflict("This person has left.", code: "already_left")
}

pub fn quota() -> Error { error.conflict("There's no room for more.", code: "quota") }

pub fn date_needed(opposite_on: Date) -> Error {
  error.conflict(
    "An opposite credit takes effect on {in_digits(opposite_on)}, so this one needs an effective_on.",
    code: "date_needed",
  )
}

// Writes YYYY-MM-DD. An error's message can have numbers in it, but not a Date or any other text.
fn in_digits(date: Date) -> error.Sentence {
  "{date.year}-{date.month / 10}{date.month % 10}-{date.day / 10}{date.day % 10}"
}

// ## Holds and departures

pub fn held() -> Error {
  error.conflict("Another agency has a hold on this person.", code: "held")
}

pub fn not_held() -> Error {
  error.conflict("No agency has a hold on this person.", code: "not_held")
}

pub fn not_due() -> Error {
  error.conflict("The release date hasn't come.", code: "not_due")
}

pub fn already_lifted() -> Error {
  error.conflict("That hold has been lifted already.", code: "already_lifted")
}

// ## Victims and contacts

pub fn registered() -> Error {
  error.conflict("That address is registered.", code: "registered")
}

pub fn already_withdrawn() -> Error {
  error.conflict("That victim has withdrawn already.", code: "already_withdrawn")
}

// A contact gets the same code, in other words.
pub fn contact_after_withdrawal() -> Error {
  error.conflict("That victim has withdrawn.", code: "already_withdrawn")
}

pub fn date_changed() -> Error {
  error.conflict("That isn't this person's release date.", code: "date_changed")
}

pub fn other_date_needed() -> Error {
  error.conflict(
    "That isn't this person's release date. If the contact did name it, set other_date to true.",
    code: "date_changed",
  )
}

// ## Accounts and views

pub fn first_admin() -> Error {
  error.conflict("The first admin is set by ADMIN_TOKEN.", code: "first_admin")
}

pub fn name_taken() -> Error {
  error.conflict("You have a view of that name.", code: "name_taken")
}
