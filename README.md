# Release notice service

A county records office has to tell victims before an inmate goes free, and must not release anyone whom another agency has asked to hold. This HTTP service keeps the office's records in Postgres, and helps it to do both.

Clerks enter each person's sentence, credits, holds and victims. The service works out the release dates, mails the victims ahead of each release, and flags a release whose victims weren't told in time. A person with an active hold is listed for transfer, and never for release. Staff can save views such as "releases in the next 14 days", which show only the housing units that they may see.

NOTES.md has the rules that must always hold, and the finer ones that aren't given here.

## Words
- A *case* is one person's record, with their sentence, credits, holds, victims and notices.
- A *credit* takes days off a sentence, from the day that it takes effect. A *loss* is a negative credit.
- A *hold* is another agency's request to keep a person, such as another county's warrant.
- A *contact* is a call, a letter or a visit that a clerk records. One that didn't reach the victim is a *try*.
- A *notice* is a logged mail, or a contact that reached the victim. Such a contact is *confirmed*, and so is a mail that the office's mail server, or *relay*, accepted. A try is logged too, but isn't a notice.
- A release's *deadline* is the last day on which a notice is in time. It's `NOTICE_DAYS` before the release date.
- The *due list* has the victims who are owed a notice today. Those who have an email are mailed, and a clerk has to contact the rest.

## Running it
You need `stet` and Postgres installed, and `curl` and `openssl` for this example. Run it from the project's top. It builds the service, starts it on a new development database, and enters a person with two victims. Then a hold moves that person from the release list to the transfer list.

```sh
stet build
export ADMIN_TOKEN=$(openssl rand -hex 16) TIME_ZONE=UTC SMTP=log MAIL_FROM=records@example.gov
DATA=$(mktemp -d) kit/bin/with-database tmp/main &
until curl -sf -o /dev/null 127.0.0.1:8080/healthz; do sleep 1; done
api() { route=$1; shift; curl -s "127.0.0.1:8080$route" -H "Authorization: Bearer $ADMIN_TOKEN" "$@"; echo; }

api /inmates --json '{"booking_number": "B-1", "name": "Lee Doe", "unit": "C", "sentence_start": "'$(date -u +%F)'", "sentence_days": 10}'
api /inmates/1/victims --json '{"name": "Vi Roe", "email": "vi@example.org"}'
api /inmates/1/victims --json '{"name": "Pat Poe", "phone": "555-0100"}'
api /views --json '{"name": "Next 14 days, with notice", "filter": "days_left <= 14 and notice_requested"}'
api /views/1/releases    # Lee, flagged as late, since 10 days is under 30
sleep 2; api /notices    # the mail to Vi
api /notices/due         # Pat, whom a clerk has to call
api /inmates/1/holds --json '{"agency": "Pine County", "reason": "warrant 27-114"}'
api /views/1/releases    # nobody
api /views/1/transfers   # Lee, held for Pine County
kill $!
```

The service reads its settings from the environment. If one is invalid, or one that it needs is missing, it names the setting and doesn't start. Any number of copies can share a database.

| Setting | |
|-|-|
| `DATABASE_URL` | Postgres 14 or later, with the encoding UTF8. The tables are created at the start |
| `ADMIN_TOKEN` | The first admin's token, of 16 bytes or more |
| `TIME_ZONE` | The office's zone, such as `America/Chicago` |
| `SMTP`, `MAIL_FROM` | The relay's `HOST:PORT`, which has to offer TLS, and the sender's address. For trying it out, `SMTP=log` prints each mail and counts it as sent |
| `SMTP_LOGIN` | `user:password@HOST`, if the relay needs it. Take care: a wrong password is tried for every waiting victim, every 5 minutes, which may lock the account |
| `NOTICE_DAYS` | The required days of notice, from 1 to 365. The default is 30 |
| `HOST`, `PORT`, `HOSTS` | Where it listens, by default 127.0.0.1:8080, and the names that it answers to |

## Routes
Send a token as `Authorization: Bearer`. A *viewer* reads records and saves views, a *clerk* also keeps the records, and each sees only their account's units. An *admin* sees every unit and manages the accounts. A list comes as `items`, with a `next` to pass as `after`, and takes a `limit` of up to 200. A write that's repeated with the same `Idempotency-Key` header is done once, apart from making a token.

| Route | Least role | Body, or what it gives |
|-|-|-|
| `GET /me` | viewer | The caller's account |
| `GET`, `POST /accounts`; `PUT /accounts/:id` | admin | `name`, `role`, `units` |
| `POST`, `DELETE /accounts/:id/token` | admin | Replaces or revokes the token |
| `GET /releases`, `/transfers`, `/inmates` | viewer | Each takes `filter` and `sort`. The last includes people who have left |
| `GET`, `POST /views`; `GET`, `PUT`, `DELETE /views/:id` | viewer | `name`, `filter`, and optionally `sort` and `is_shared` |
| `GET /views/:id/releases`, `/views/:id/transfers` | viewer | The people that the view selects |
| `GET /inmates/:id`, `…/credits`, `…/holds` | viewer | One person's record |
| `POST /inmates`; `PATCH /inmates/:id` | clerk | `booking_number`, `name`, `unit`, `sentence_start`, `sentence_days` |
| `POST /inmates/:id/credits` | clerk | `days`, which is negative for lost credit, `reason`, and optionally `effective_on`. One that's dated ahead counts toward the release date at once |
| `POST /inmates/:id/holds`; `…/holds/:hold_id/lift` | clerk | `agency`, `reason` |
| `GET`, `POST /inmates/:id/victims`; `POST …/victims/:victim_id/withdraw` | clerk | `name`, and at least one of `email`, `phone` and `address`. The list also shows each victim's `mail_failure` |
| `PATCH /inmates/:id/victims/:victim_id` | clerk | Corrects any of `name`, `email`, `phone` and `address`. A field that's left out stays, and null removes one of the last three |
| `POST /inmates/:id/release`, `…/transfer` | clerk | Records that the person has left, or refuses with 409 |
| `POST /inmates/:id/victims/:victim_id/notices` | clerk | Records a contact: `method` (`phone`, `post` or `in_person`), the `release_date` that it named, `reached`, `note`, and optionally `other_date` |
| `GET /notices` | clerk | The log of mails and contacts, newest first, each with its `method` and `recorded_by`. It takes `inmate_id` |
| `GET /notices/due` | clerk | The victims who are owed a notice today, by `deadline`. A row has the person, how to reach the victim, `mail_failure`, `last_tried_on` and the `text` to print or read out |

## Putting mistakes right
**To undo a credit or a loss,** enter the opposite number of days with the same `effective_on`, which `GET /inmates/:id/credits` shows. **An opposite credit only undoes one with the same `effective_on`.** With any other, one of the two counts alone for a time, which can free a person early. So a credit with no `effective_on`, which counts from today, gets 409 `date_needed` while one of the opposite sign is still to take effect. A date that's given is taken as meant.

**If a victim was given a wrong date,** as when the date moved after a letter was posted, record the contact with the date that it named and `"other_date": true`. If it reached them, they're owed a new notice at once, and the release is flagged if that comes too late. Without `other_date`, or once the person has left, it gets 409 `date_changed`.

**Correcting a victim** works under a hold, and after the person has left. It's still the same victim, so one who knows the date isn't mailed again. **If a mail reached the wrong person, withdraw the victim and register them again,** since after a correction that mail would still count as their notice. Nobody can be registered once the person has left, so then correct the victim, tell them yourself and record the contact. The log keeps the email and the name that each mail was sent with, so take a victim's details from the list of victims or the due list.

## Filters
A filter or a sort order can name `id`, `booking_number`, `name`, `unit`, `sentence_start`, `sentence_days`, `release_date`, `days_left`, `status` (`in_custody`, `released` or `transferred`), `left_on`, `is_held`, `held_for`, `notice_requested`, `notice_due` (one of their victims is on the due list) and `notice_late`. A filter has `=`, `!=`, `<`, `<=`, `>`, `>=`, `in`, `contains`, `starts_with`, `like`, `and`, `or` and `not`, and the dates `$today`, `$week_start` (Monday) and `$week_end`. A sort order looks like `unit,-release_date`.

    days_left <= 14 and notice_requested
    unit = "C" and release_date >= $week_start and release_date <= $week_end
    notice_late and release_date >= 2027-01-01

`held_for` shows the agencies that have an active hold as one text, such as "ICE; Pine County", or null if there are none. **Testing it against text with `=`, `in` or `starts_with` is true just when it's true of one of those agencies,** and `!=` is the opposite of `=`. So `held_for = "ICE"` lists that person, and `held_for != "ICE"` doesn't. Letter case counts for `=` and `in`, while `starts_with` ignores the case of A to Z. Other comparisons, including any with another field, go by the joined text, and so does sorting.

## Limits
- A release is dated the day that it's recorded, and can't be undone. After one that was recorded by mistake, victims who haven't been told hear that the person "was released", unless they're withdrawn first. A victim who is withdrawn after a release can't be put back.
- Correcting a person's name or booking number tells no victim, and neither does a release that comes long after its date.
- A loss beyond what was earned uses up later credits. After a credit of 10 and a loss of 30, the next 20 days of credit don't shorten the sentence.
- Searches ignore the case of A to Z only, so `name contains "Muñoz"` misses "MUÑOZ". A misspelled `status`, such as "in custody", is accepted and matches nobody.
- An account's searches aren't limited. On 44,000 records, one that sends dozens of the widest filters at once delays other staff by 7 seconds a request, or more. Alone, such a filter takes under 2 seconds, or about 4 if thousands of people each pass hundreds of its different tests of `held_for`.
- A relay has about 20 seconds to answer about a recipient, and no setting changes that. If it takes longer, the mail fails as `not_delivered`, and the victim stays on the due list.
- Holds and the victim's email are checked for the last time just before the relay is given a mail's final line, so a hold or a correction that's made in that instant can't stop it. A mail that was begun before a correction may still show the relay the old email, but is dropped at that check.
- After a crash at that point, or if the relay doesn't confirm a mail, it's sent again, so a victim can get copies.
- "Sent" means that the relay accepted a mail, and later bounces aren't seen. Registering an email with no dot after its last @, such as `vi@example`, or changing an email to one, gets 400. Other mistyped emails can't be caught, and a mail to one counts as notice if the relay accepts it.

## Upgrading
Stop every copy, and then start the new build, which brings the database up to date. You can't go back to a build from before the due list. It can't keep that list, so the database refuses some of its writes, and once stopped it won't start again.

Earlier builds accepted two kinds of record that are now refused. Once the new build has started, you can find them with psql.

**Twin booking numbers.** Earlier builds took "B-1" and "B-1 " for different numbers. Such records stay separate, since only a clerk can tell whether they're one person, so a hold on one doesn't stop the release of the other. Any change that leaves their numbers alone works, and a clerk can correct either number to one that's free.

```sql
select array_agg(id order by id), array_agg(booking_number order by id) from inmate
group by booking_key(booking_number) having count(*) > 1
```

**Emails with no dot after the @.** One that an earlier build stored is still mailed, and that counts as notice. If it has been mailed, treat it as a mail that reached the wrong person, as under "Putting mistakes right".

```sql
select inmate_id, id, name, email from victim
where withdrawn_on is null and email not like '%@%.%'
```

## How far it's checked
`stet prove` checks the proofs. `stet test --scripts` runs the tests, and then the scripts in test/, which use the built server.

### Proved of the decisions about one case
Each decision starts from the case's facts, which leave out tries and victims who have withdrawn. Reading those facts isn't proved, and neither is acting on a decision: saving it, refusing a request, or starting and sending a mail.
- A sentence is *served* on a day if it ends by then, counting the credits in effect on that day. One that isn't served today ends on the first later day on which it is, counting credits that are dated ahead. One that's served today ended when the unbroken run of served days began. Credits never lengthen it, or end it before it began. For someone in custody, the release date is that day, or the day that a hold was lifted if that's later.
- While the facts stay the same, so does the release date, up to and including that date. This supposes that no hold is recorded as lifted on a future day.
- A credit with no date is asked for one exactly when a credit of the opposite sign takes effect after today, and the day that's named is the earliest. Otherwise, if it's the opposite of an earlier credit, the two cancel on every day from today.
- A release is allowed exactly when no hold is active and the release date has come, and never unless the sentence is served by the credits in effect that day. A transfer is decided alike, but needs an active hold.
- Nobody is owed a notice, and no mail is written, about a person with an active hold.
- Otherwise a victim is owed a notice unless they *know the date*: they've had a confirmed notice of it, and no notice of another date since. It's owed from a week before the deadline, or at once if they've had any notice.
- The due list goes by a day that's worked out for each victim. At the time that it's worked out, that day has come exactly when they're owed a notice.
- A mail is only written for a victim who has an email, and it's addressed to that email.
- When the mailer looks at a case, it writes a mail if any such victim is due one, and picks whoever has been due the longest. Only a wait for a retry puts a victim off. This supposes that the time zone's clock and calendar agree on when a day begins, which is tested.
- A release counts as late from the day after its deadline, unless the person is held, or every victim has known the date since the deadline or earlier.
- A confirmed notice of the release date that's given today leaves its victim knowing the date, and doesn't change whether the release is late today.
- A victim whose latest notice named another date is owed a new one at once, unless the person is held. Such a notice never clears today's flag, and sets it if the deadline has gone by.

### Proved of the routes and jobs
These proofs cover any route or job that's added later. They see which functions are called and with what, but not what their SQL does.
- Every write is part of a change that ends by recomputing a case. The only exceptions are listed in src/main.stet, and they enter a person, recompute or schedule a case, or keep accounts and views. That a change writes only to its own case is only tested.
- With a viewer's rights, no code changes a case, or reads a person's victims, the log of notices or the due list. A viewer does see `notice_requested` and `notice_due`, and it's only tested that these give away nothing more.
- A caller is given exactly the units on their account, or every unit if they're an admin. One person's credits, holds or victims are only asked for after that person's unit has been checked, as below.
- Correcting a victim doesn't touch the log of notices, except to recompute the case. It's only tested that this leaves the day on which they were told unchanged.

### Checked on every call
These checks are made apart from the SQL that found the rows. If one fails, the caller gets 500.
- Nobody who is listed, shown or changed is from outside the caller's units. The log of notices has no such check, so its limit to those units is only tested.
- Everyone on a release list or a transfer list is in custody. A second query of the holds confirms that nobody on a release list is held, and that everyone on a transfer list is. It shares no condition on holds with the list's own query, only the limit to the caller's units. The same query confirms that nobody on the due list is held.

### Checked by the database at every commit
These rules are in src/database_rules.stet. Whoever makes the change, the database refuses:
- a release under an active hold, a transfer without one, and a new notice or try about a held person
- a departure before the stored release date, or before the sentence, less its credits, has been served
- a stored late flag that disagrees with the victims, the holds and the log. It goes by the stored release date and days of notice, and a past release may keep its flag after a withdrawal
- a stored day from which a victim is owed a notice, which the due list goes by, that disagrees with the holds, the withdrawals, the log or the deadline. For a notice that's owed at once, it only checks that the day is no later than the usual one, or than the day that the person left
- a victim with no email, phone or address
- logging a mail to any email but the victim's current one. A mail is logged before the relay can accept it
- a change to the details, dates or flag of someone who has left
- deleting or rewording a logged notice or try, or turning a try into a notice
- a new or changed booking number that's the same as another record's. If two writes race, this relies on both being serializable, as all of the service's are

### Only tested
Tests check the following, and no proof does.

**Staff and access**
- Staff can sign in, only admins manage accounts, and a view is seen only by those who may see it.
- No count or refusal gives away another unit's people, apart from ids and booking numbers, as NOTES.md says.

**Records**
- Valid requests are accepted. A credit, a contact, a correction or an email is refused when it should be, with the right message.
- A case's facts are read correctly, and its release date is saved, and recomputed each morning.
- Booking numbers that differ only in letter case or white space are the same, and only one of two racing clerks gets a number.
- An earlier build's records work after an upgrade.

**Lists**
- A list leaves nobody out, even when it's paged across midnight.
- Filters on `held_for` go by each agency, and the widest filter on any field is quick.
- The late flag, the due list and `notice_due` compare the stored days with today correctly. The due list has the right order and fields.

**Notices and mail**
- A contact that reached its victim is saved as a notice of the date that it named, and a try as none. Neither changes the waits between mails.
- The mailer looks at a case when a mail falls due, and sends the right words to the victim's email.
- Mail is sent, logged and retried through outages, crashes and rejections after the body, with waits that grow to a day.
- A correction clears a failure and ends its wait only if it changes the email. A failure at the old email doesn't count against the new one.
- `SMTP_LOGIN` and TLS work with the small relay in test/relay.py. Mail has never gone to a real one.

Generated stories of one person's case also compare the lists, the due list, the mails and the flag with a plain model.
