// What the scenes share. Each runs the real server beside an empty database, on a simulated network
// and clock. It begins on Monday 2027-03-01, at 03:00 by the office's clock.
import json
import sql
import time { Date }
import zone
import server/db { Schema }
import server/scenarios {
  Checkpoint, TestClient, as_user, becomes_true, day, mail_relay_address, move_clock, wait,
}
import server/test_db
import ./database
import ./main

const admin_token: Str = "the-admin-token-for-tests"

fn server_settings() -> List<Text> {
  [
    "ADMIN_TOKEN={admin_token}",
    "TIME_ZONE=America/Chicago",
    "SMTP={mail_relay_address("smtp")}",
    "MAIL_FROM=records@example.gov",
  ]
}

pub fn with_server(scene: fn()) {
  test_db.run(main.main, database.Migrations.steps, settings: server_settings(), scene)
}

// Like `with_server`, but the scene has to start it, and this setting is left out.
pub fn with_stopped_server(unset: Str, scene: fn()) {
  settings = server_settings().filter(setting => not setting.starts_with("{unset}="))
  test_db.run(
    main.main,
    database.Migrations.steps,
    autostart: false,
    settings: settings.map(each => each[..]),
    scene,
  )
}

// Returns the migrations that come before the first one whose SQL has these words.
fn steps_before(words: Str) -> List<db.Step> {
  steps = database.Migrations.steps
  first = steps.find_where(step => step.statement().with_placeholders().contains(words))
  copy steps[..(first else panic("no migration has those words"))]
}

// Starts the server on rows from a build that had no check for twin booking numbers, no contacts
// and no due list.
pub fn with_upgraded_server(rows: Sql, scene: fn()) {
  earlier = steps_before("create function booking_key")
  test_db.run(main.main, earlier, settings: server_settings(), inserts: [rows], scene)
}

// Day 0 is the scene's first.
pub fn date_of(day_count: Int) -> Date {
  Date { year: 2027, month: 3, day: 1 }.plus_days(day_count) else panic("off the calendar")
}

pub fn with_token(name: Str, token: Str) -> TestClient {
  as_user(name).with_header("authorization", "Bearer {token}")
}

pub fn admin() -> TestClient { with_token("admin", admin_token) }

pub fn account_json(name: Str, role: Str, units: List<Text>) -> Text {
  json.object().put("name", name).put("role", role).put("units", units).finish()
}

// Adds an account, and returns a client who is signed in to it.
pub fn add_staff(name: Str, role: Str, units: List<Text>) -> TestClient {
  id = admin().post("/accounts", account_json(name, role, units)).int_at("id")
  with_token(name, admin().post("/accounts/{id}/token", "").text_at("token"))
}

// The sentence begins on the scene's first day, so the release is `days` away.
pub fn inmate_json(name: Str, unit: Str = "C", days: Int = 100) -> Text {
  json.object()
    .put("booking_number", "B-{name}")
    .put("name", name)
    .put("unit", unit)
    .put("sentence_start", "2027-03-01")
    .put("sentence_days", days)
    .finish()
}

// Returns the new record's path.
pub fn book_in(clerk: TestClient, name: Str, unit: Str = "C", days: Int = 100) -> Text {
  "/inmates/{clerk.post("/inmates", inmate_json(name, unit, days)).int_at("id")}"
}

pub fn give_credit(inmate: Str, days: Int, from_day: Str? = none) {
  var body = json.object().put("days", days).put("reason", "good conduct")
  if from_day is some(date) { body = body.put("effective_on", date) }
  expect admin().post("{inmate}/credits", body.finish()).status() == 201
}

// Returns the new hold's path.
pub fn put_on_hold(inmate: Str, agency: Str = "Pine County") -> Text {
  body = json.object().put("agency", agency).put("reason", "warrant").finish()
  "{inmate}/holds/{admin().post("{inmate}/holds", body).int_at("id")}"
}

pub fn lift(hold: Str) { expect admin().post("{hold}/lift", "").status() == 204 }

// Returns the refusal's code, or "done".
pub fn send_out(inmate: Str, how: Str) -> Text {
  reply = admin().post("{inmate}/{how}", "")
  if reply.status() == 204 { "done" } else { reply.text_at("code") }
}

// This field of each row of a list, in its order.
pub fn column(client: TestClient, path: Str, field: Str) -> List<Text> {
  reply = client.get(path)
  List.filled_by(reply.int_at("items.size"), at => reply.text_at("items.{at}.{field}"))
}

// The names in a list, with spaces between them.
pub fn names(client: TestClient, path: Str) -> Text { column(client, path, "name").join(" ") }

pub fn due_names() -> Text { names(admin(), "/notices/due") }

// A field of the due list's first row.
pub fn first_due(field: Str) -> Text { admin().get("/notices/due").text_at("items.0.{field}") }

pub fn log_size(client: TestClient = admin()) -> Int { client.get("/notices").int_at("items.size") }

pub fn filtered(path: Str, filter: Str) -> Text { "{path}?filter={filter.percent_encode()}" }

pub fn view_json(name: Str, filter: Str, is_shared: Bool = false) -> Text {
  json.object().put("name", name).put("filter", filter).put("is_shared", is_shared).finish()
}

// Returns the new view's path.
pub fn save_view(client: TestClient, name: Str, filter: Str, is_shared: Bool = false) -> Text {
  "/views/{client.post("/views", view_json(name, filter, is_shared)).int_at("id")}"
}

// Returns the new victim's path, as the next three do.
pub fn register(inmate: Str, body: Str, clerk: TestClient = admin()) -> Text {
  "{inmate}/victims/{clerk.post("{inmate}/victims", body).int_at("id")}"
}

// Registers a victim who has only an email, which is NAME@example.org.
pub fn add_victim(inmate: Str, name: Str) -> Text {
  register(inmate, json.object().put("name", name).put("email", "{name}@example.org").finish())
}

pub fn add_phone_victim(inmate: Str, name: Str) -> Text {
  register(inmate, json.object().put("name", name).put("phone", "555-0100").finish())
}

pub fn add_postal_victim(inmate: Str, name: Str) -> Text {
  register(inmate, json.object().put("name", name).put("address", "1 Elm St").finish())
}

pub fn correct_details(victim: Str, body: Str) {
  expect admin().patch(victim, body).status() == 204
}

pub fn withdraw(victim: Str, clerk: TestClient = admin()) {
  expect clerk.post("{victim}/withdraw", "").status() == 204
}

pub fn contact_json(
  release_day: Int,
  reached: Bool = true,
  method: Str = "phone",
  other_date: Bool? = none,
) -> Text {
  var body = json.object()
    .put("method", method)
    .put("release_date", "{date_of(release_day)}")
    .put("reached", reached)
    .put("note", "a clerk's note")
  if other_date is some(given) { body = body.put("other_date", given) }
  body.finish()
}

// Records a contact with the victim at this path. Returns the refusal's code, or "done".
pub fn contact(
  victim: Str,
  release_day: Int,
  reached: Bool = true,
  method: Str = "phone",
  other_date: Bool? = none,
) -> Text {
  reply = admin().post("{victim}/notices", contact_json(release_day, reached, method, other_date))
  if reply.status() == 204 { "done" } else { reply.text_at("code") }
}

// Waits long enough for the jobs to notice what's due, and do it.
pub fn let_jobs_run() { wait(3s) }

pub fn pass(days: Int) {
  move_clock(day * days)
  let_jobs_run()
}

pub fn has_notice_due(inmate: Str) -> Bool { admin().get(inmate).json_at("notice_due") == "true" }

pub fn is_late(inmate: Str) -> Bool { admin().get(inmate).json_at("notice_late") == "true" }

// The text of each mail that has reached NAME@example.org.
pub fn mails(since: Checkpoint, name: Str) -> List<Text> {
  since.outgoing_calls("MAIL {name}@example.org").map(mail => copy mail.body)
}

pub fn names_day(mail: Str, day_count: Int) -> Bool {
  mail.contains(zone.format("%B %-d, %Y", date_of(day_count).start_of_day()))
}

// Waits until the victim's latest mail has these words, and the server has saved that it's sent.
pub fn wait_for_mail(since: Checkpoint, name: Str, words: Str) {
  expect becomes_true(1m, () => mails(since, name).last() is some(text) and text.contains(words))
  wait(1s)
}
