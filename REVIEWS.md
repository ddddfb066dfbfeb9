# Reviews

## 2027-01-07, at 05c9b1a
One minor bug was found, and one proof doesn't go through. No held person was listed for release, no late release went unflagged, and nobody saw another unit's people.

### What was tried
All of it ran on the built server, with Postgres and a small relay that offers TLS.
- Odd bodies, emails, filters, sort orders and cursors, a stranger, each role, another unit, and repeated `Idempotency-Key`s.
- Sixteen odd replies from the relay. A correction, a hold, a credit, a release, a withdrawal, SIGTERM and SIGKILL while a mail was under way.
- Eight callers on two copies, for 29,000 requests. None got a 5xx, the 719 mails matched the log, and the due list and the late flags matched a plain model. Then 150 sort orders were paged, and several hundred filters were compared with the model.
- 44,000 records, with 10,000 in custody. Each list took under 0.2 s. A new NOTICE_DAYS was applied in under a minute, even with a missed morning, a restart, a second copy or a backlog of mail.
- One person with 1,000 victims to mail. They're mailed at two a second, and corrections stayed under 0.1 s meanwhile. This was stopped after 663 mails, with no repeat.
- A real midnight by the office's clock, with a deadline, a first mail and a loss falling on it.

Waits of minutes or more between mails, and upgrades from earlier builds, were only read and not run.

### Bugs
**1. A list that's sorted by `days_left` drops people if midnight passes between two pages.** This is minor, since it needs a page on each side of midnight.
- *Input:* Enter five people in unit P, whose sentences start today and last 5, 5, 5, 6 and 7 days. Just before the office's midnight, get `/releases?filter=unit="P"&sort=days_left&limit=1`, which gives the first. Just after it, follow `next` to the end.
- *Right answer:* The other four, or else a refusal of the cursor. No record changed, their order is the same on both days, and README.md says that a list leaves nobody out. With `sort=release_date`, all four come.
- *What it did:* It gave only the last two, with 200. The two who were left out are among those due soonest. With `sort=-days_left`, the first page's person came twice.

### A proof that doesn't go through
On a clean clone of 05c9b1a, with Stet 20270105-b000e3838, `stet prove` proves 73 claims and leaves one "not proved yet". It's src/main.stet:46, that `Scope.victims_of` is never called with a viewer's scope, at the call in src/cases.stet:228 by way of `recompute`. `grade notes` fails too, and says that `stet prove --thorough` didn't pass, so expect the gate to be red until this is mended. Why it passed when that commit landed isn't known.

The claim looks true: `recompute` first calls `lock`, which is proved never to get a viewer's scope. Once it's proved again, README.md can say so again.

### For the owner to decide
Each of these was seen, and none breaks a written rule. The worst is first.
1. **A victim can be left with a wrong date, with nothing to show it.** Pat, who has only an address, is told 11 February. A mistyped sentence moves the date to 28 March, and a clerk posts the due list's letter. The sentence is put right before the clerk records that letter, so recording it gets 409 `date_changed`. Pat is then off the due list, the release on 11 February isn't late, and the log has no trace of the letter. Should a contact that named another date be logged, so that the victim is owed a new one?
2. **A mail to a mistyped email can count as notice after the typo was corrected.** The relay has all of a mail to typo@x.org, but hasn't answered, so the victim is still on the due list. The clerk corrects the email and gets 204, and the relay then accepts the mail. The victim leaves the due list, the release isn't late, and nothing goes to the right email. The clerk had no sign that a mail had gone, and so no reason to withdraw the victim. Should a mail that's accepted after its email was replaced count?
3. **After a release that was recorded by mistake, victims are told that the person is free.** The old record can't be reopened or held (409 `already_left`). With the person entered again and held, as NOTES.md says to, the old record's untold victim stayed on the due list and was mailed "was released on …". Should such a release be undone? If not, should NOTES.md say to withdraw those victims first?
4. **Correcting a person's name or booking number tells no victim.** A victim was mailed about "Wrong Person", and the record was then corrected to "Right Person", with a new number. No mail went, and the release isn't late, though the victim never had a notice that named them.
5. **A hold doesn't stop a twin whose number differs by a character with no width.** With "Z-1" held, "Z-1" followed by U+200B was entered and released. The two look the same, and the README's query for twins doesn't count them as one.
6. **The log of notices shows details that were corrected.** `GET /notices` still gave the old email and "Dear Old", though the ticket asks for the corrected ones everywhere. This is the open question in NOTES.md.
7. **A victim who was promised "We will write again if that date changes" may hear no more.** The person was then held, and transferred 35 days before that date. Nothing was sent, as NOTES.md says. Should the letter promise less?

## 2027-01-07, a second review, at a63897b
No new bug was found. The code is the same as at 05c9b1a, so the bug and the questions above still stand.

**The proof above does go through at the gate's setting.** On a clean clone, with the same Stet, `stet prove --thorough` proved all 74 claims in under 5 minutes, including src/main.stet:46. Its search for that one is slow. README.md still says that it's only tested, which is now too modest. `grade notes` failed once with the same words as above, and passed once `stet prove --thorough` had been run in the same folder, and on a new clone after that. Why it failed isn't known.

### What was tried
This looked where the first review didn't. Apart from the stories and question 3, it ran on the built server, with Postgres and a small relay.
- **Upgrades** from 2a7a9e2, 45f67f6 and c5d6029, each killed after 200 random cases, with two new copies starting at once. The records were kept, and the due list and the late flags matched a plain model. A database of 160,000 people and 600,000 notices was upgraded in 9 s, and its slowest list took 1.2 s. A dump was restored too.
- **Real waits,** for 66 minutes, with a relay that defers, hangs, drops the line or takes 9 minutes to accept. Retries came after 5, 30 and 60 minutes, as NOTES.md says. With 120 addresses that always stall, no good mail waited 2 minutes.
- **A failing database,** which was cut off or stalled in mid-mail, and lost its answers to 142 commits. No keyed write was done twice, and every victim got just one mail, which was in the log.
- **A copy that froze** in mid-mail while another took a credit, a hold or a correction.
- **A real 05:00,** with 10,000 in custody, four clerks at work and a copy killed partway. It took 40 s, and no request failed.
- **200 generated stories of 40 steps,** where the tests have 12.
- Odd units' names, revoked tokens and lowered roles across copies, odd filters saved as views, odd names in mail, 1,000 holds on one person, plain SQL against the database's rules, and the README's example.

Waits of over an hour weren't run on the real clock.

### For the owner to decide
Each of these was seen, and none breaks the rules as they're worked out. The worst is first.
1. **Undoing a loss that's dated ahead can free a person early.** A person has served 70 of 100 days and has a credit of 15, so 15 days are left. A loss of 15, effective in a week, is entered by mistake, and leaves 30. NOTES.md says that "an opposite credit undoes it", so the clerk enters 15, with no `effective_on`. That counts from today, and the loss doesn't count yet, so `days_left` became 0 and a release got 204, 15 days early. It only undoes the loss if it has the same `effective_on`. Should the notes say so, or should a clerk be able to cancel a credit by its id?
2. **A view of one agency's transfers misses anyone who has a second hold.** For a person held by Pine County and ICE, `held_for` is "ICE; Pine County". Views with `held_for = "Pine County"` and `held_for in ("Pine County", "ICE")` both left them out, with 200. `contains` finds them, but README.md doesn't say that the field is joined. Should it, or should a filter match each agency?
3. **A victim isn't told of a release that comes long after its date.** Vi was mailed day 35, with "We will write again if that date changes". The person stayed, with no hold, and was released on day 120. Nothing more was sent, and the release isn't late. Should a release after its date be announced?
4. **An email that can't exist counts as notice.** `vi@gmail` is registered with 201, and so is `vi@localhost`. The relay accepted the mail to the first, and the victim left the due list. README.md says that bounces aren't seen, so nothing would show it. Should a domain with no dot be refused?
5. **A release can't be recorded for an earlier day.** One that was recorded 3 days after its date was dated that day, and a `left_on` in the body was ignored, with 204. So if a weekend's release is entered on Monday, untold victims hear that the person "was released on" Monday. A contact that names the day in that text gets 409 `date_changed`, since it has to name the row's `release_date`.
6. **A loss beyond what was earned uses up later credits.** With 10 earned, 30 lost the next day and 20 earned a month on, a 100-day sentence still has 100 days. If a loss only takes what had been earned, it would have 80. NOTES.md doesn't say which is meant.
7. **A victim who is withdrawn by mistake after a release can't be put back.** They leave the due list, and registering them, correcting them and recording a call all get 409.
8. **A search can find nobody with no warning.** `name contains "Muñoz"` misses "MUÑOZ, JOSÉ", since only A to Z ignore case. A view with `status = "in custody"` is saved, and is always empty.
9. **A relay that takes over 20 s to answer about a recipient never gets that mail.** At 15 s it was sent, and at 25 s it failed as `not_delivered`. The victim stays on the due list. No setting changes that limit, and README.md doesn't give it.
