# Release notice service

An HTTP service on Postgres for a county records office. Staff enter sentences, credits, outside holds and victims, and save named views of who is leaving. Each morning the service recomputes the release dates. It mails victims ahead of each release, logs those mails, and flags a release whose notice is late. A person with an active hold is listed for transfer instead. NOTES.md has the rules and the open questions.

## Running it
Build it with `stet build`, which writes tmp/main. Any number of copies can share a database.

| Setting | |
|-|-|
| `DATABASE_URL` | Postgres 14 or later. The tables are created at the start |
| `ADMIN_TOKEN` | The first admin's token, of 16 bytes or more |
| `TIME_ZONE` | The office's zone, such as `America/Chicago` |
| `SMTP`, `MAIL_FROM` | The relay's `HOST:PORT`, which has to offer TLS, and the sender's address. For trying it out, `SMTP=log` prints each mail and counts it as sent |
| `SMTP_LOGIN` | `user:password@HOST`, if the relay needs it |
| `NOTICE_DAYS` | The required days of notice, from 1 to 365. The default is 30 |
| `HOST`, `PORT`, `HOSTS` | Where it listens, by default 127.0.0.1:8080, and the names that it answers to |

This starts it on a development database, enters a person and a victim, and runs a view:

```sh
export ADMIN_TOKEN=$(openssl rand -hex 16) TIME_ZONE=America/Chicago SMTP=log MAIL_FROM=records@example.gov
kit/bin/with-database tmp/main &
until curl -sf -o /dev/null 127.0.0.1:8080/healthz; do sleep 1; done
api() { path=$1; shift; curl -s "127.0.0.1:8080$path" -H "Authorization: Bearer $ADMIN_TOKEN" "$@"; echo; }

api /inmates --json '{"booking_number": "B-1", "name": "Lee Doe", "unit": "C", "sentence_start": "'$(date +%F)'", "sentence_days": 10}'
api /inmates/1/victims --json '{"name": "Vi Roe", "email": "vi@example.org"}'
api /views --json '{"name": "Next 14 days, with notice", "filter": "days_left <= 14 and notice_requested"}'
api /views/1/releases    # Lee, flagged as late, since 10 days is under 30
sleep 2; api /notices    # the mail to Vi
api /inmates/1/holds --json '{"agency": "Pine County", "reason": "warrant 27-114"}'
api /views/1/releases    # nobody
api /views/1/transfers   # Lee, held for Pine County
kill $!
```

## Routes
Send a token as `Authorization: Bearer`. A *viewer* reads records and saves views, a *clerk* also keeps the records, and each sees only their account's units. An *admin* sees every unit and manages the accounts. A list comes as `items`, with a `next` to pass as `after`, and takes a `limit` of up to 200. A write that's repeated with the same `Idempotency-Key` header is done once, apart from making a token.

| Route | Least role | Body, or what it gives |
|-|-|-|
| `GET /me` | viewer | The caller's account |
| `GET`, `POST /accounts`; `PUT /accounts/:id` | admin | `name`, `role`, `units` |
| `POST`, `DELETE /accounts/:id/token` | admin | Replaces or revokes the token |
| `GET /releases`, `/transfers`, `/inmates` | viewer | Each takes `filter` and `sort`. The last includes people who have left |
| `GET`, `POST /views`; `GET`, `PUT`, `DELETE /views/:id` | viewer | `name`, `filter`, and optionally `sort` and `is_shared` |
| `GET /views/:id/releases`, `/views/:id/transfers` | viewer | The people that the view selects |
| `GET /inmates/:id`, `…/credits`, `…/holds` | viewer | One person's record |
| `POST /inmates`; `PATCH /inmates/:id` | clerk | `booking_number`, `name`, `unit`, `sentence_start`, `sentence_days` |
| `POST /inmates/:id/credits` | clerk | `days`, which is negative for lost credit, `reason`, and optionally `effective_on` |
| `POST /inmates/:id/holds`; `…/holds/:hold_id/lift` | clerk | `agency`, `reason` |
| `GET`, `POST /inmates/:id/victims`; `POST …/victims/:victim_id/withdraw` | clerk | `name`, `email`. The list shows each victim's `mail_failure` |
| `POST /inmates/:id/release`, `…/transfer` | clerk | Records that the person has left, or refuses with 409 |
| `GET /notices` | clerk | The log, newest first. It takes `inmate_id` |

## Filters
A filter or a sort order can name `id`, `booking_number`, `name`, `unit`, `sentence_start`, `sentence_days`, `release_date`, `days_left`, `status` (`in_custody`, `released` or `transferred`), `left_on`, `is_held`, `held_for`, `notice_requested` and `notice_late`. A filter has `=`, `!=`, `<`, `<=`, `>`, `>=`, `in`, `contains`, `starts_with`, `like`, `and`, `or` and `not`, and the dates `$today`, `$week_start` (Monday) and `$week_end`. A sort order looks like `unit,-release_date`.

    days_left <= 14 and notice_requested
    unit = "C" and release_date >= $week_start and release_date <= $week_end
    notice_late and release_date >= 2027-01-01

## How far it's checked
**Proved,** for the facts of a case once they've been read from the database:
- A sentence ends after its days, less the credits in effect. Credits never lengthen it, or end it before it began.
- A release is allowed exactly when no hold is active and the release date has come, and that date is never before the sentence has been served.
- No letter is written about a person with an active hold. Otherwise a victim who doesn't know the date is owed one no later than a week before the deadline, and at once if they were told a wrong date.
- The day after which a release counts as late is its deadline, unless the person is held, or every victim's last notice had the right date and was sent by then.

**Checked on every call:** a list has nobody from outside the caller's units, and a release list has nobody who is held. The database itself refuses to release a held person, to record a departure before the release date, to log a new notice about a held person, and to delete or reword a logged notice.

**Only tested:** reading and saving those facts, comparing the deadline with today to show the flag, that a list leaves nobody out, units and roles on the other routes, the morning's recomputation, the letter's words, and sending and logging mail through outages and crashes. Mail has only been sent to a simulated relay, and `SMTP_LOGIN` is untested.

**Limits of mail.** Holds are checked for the last time just before the relay is given a mail's final line, so a hold that's placed in that instant can't stop it. A crash at that point can send a notice twice. "Sent" means that the relay accepted it, and later bounces aren't seen.
