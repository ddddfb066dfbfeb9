# Notes

## Rules that must always hold
1. Nobody with an active outside hold is released, put on a release list or the due list, or named in a release notice, whatever a saved view says. They are on the transfer list, and nobody is transferred without such a hold.
2. Every victim who asked for notice is told the release date at least the required number of days before it, or the release is flagged as late. A victim whose latest notice named another date never counts as knowing the date.
3. No staff member sees or changes a person outside their own units, through a saved view, the due list or any other way.
4. Nobody is released before their sentence, less their credits, has been served, and lost credits never make a sentence longer. Nobody leaves on the strength of a credit that hasn't taken effect.
5. Every notice that was sent, and every contact that was recorded, is in the log, and stays there as it was. The log keeps the details that each mail was sent with, whatever is corrected later.
6. Every victim who is owed a mail gets a turn, however another's mail fails.
7. Viewers change no record, and never learn who the victims are. Only admins manage accounts.
8. Unless a record is changed, its release date stays the same up to and including that date.
9. No entry or correction gives two records the same booking number, even when two clerks act at once.
10. Every victim who is owed a notice is on the due list, and nobody else is.
11. Recording a contact never clears that day's late flag, and only one that reached the victim with another date can set it.
12. A correction to a victim never changes the day on which they were told, and after it no mail to them is begun at an email that it replaced or removed.
13. A second agency's hold never takes anyone out of a filter for the first agency.
14. If a list's people and their order stay the same, paging gives each exactly once, even across midnight. The exception is a record whose sort key is changed between two pages, as by a credit, a correction or a loss that takes effect. It may be repeated or missed.

## Other rules

### Sentences and credits
- Every date is by the office's clock. A 30-day sentence that starts on 1 March ends on 31 March.
- Every record needs a start and a number of days, so there's none for a person with no sentence yet, or with a life sentence.
- Lists, views, letters and the late flag all go by the same release date.
- A loss that takes effect after the release date moves it only when that day comes, and only if the person is still in custody and it leaves them time to serve.
- Until 05:00, every list, the due list and the late flag show the date from before such a loss. A contact is checked against the new one, as a release is, so the old date counts as another date. Any contact that's logged brings the record and its flag up to date early.
- A release date is recomputed at every change to its record, before a departure, a mail or a contact, and at 05:00. A missed morning is made up when the server starts.
- A credit is never edited or removed.
- A credit with no `effective_on` gets `date_needed` even if the opposite one has been undone. Every other refusal comes first. A credit of 0 has no sign.

### Holds and departures
- A hold is active until a clerk lifts it.
- The release list has everyone in custody who isn't held, and the transfer list everyone who is, however far off their date.
- Once a person has left, their record and its late flag can't be changed, though a victim may still withdraw or be corrected, and a contact may be recorded. After a release that was recorded by mistake, the person is entered again, under a new booking number.
- A victim is sent nothing about a hold or a transfer, even if they were told a release date before the hold came.

### Victims
- Victims may share a phone or an address. One with no email counts like any other.
- A correction gets 409 `already_withdrawn` if the victim has withdrawn, or else 400 if the result couldn't be registered, or else 409 `registered` if another of that person's current victims has the email, in any letter case.
- A stored email with no dot after its @ is an exception: a correction may leave it out or repeat it exactly. A change to its letter case gets 400, and so does going back to it.
- A corrected victim keeps their id, notices and tries. The list of victims, the due list and each new mail have the corrected details.

### Notices and the late flag
- A clerk may record a contact by any method, for any victim, on any day. It's dated that day, and needs a note of 1 to 200 characters.
- A contact gets 409 and isn't logged if the person is held (`held`), or else if the victim has withdrawn (`already_withdrawn`), or else if it names another date than the release date (`date_changed`). With `other_date`, it may name any date while the person is in custody, and only then does that refusal's message mention `other_date`.
- A try, or a mail that the relay didn't confirm, is logged with no `sent_at`.
- A victim who knows the date was told on the day of their earliest confirmed notice since the last one that named another date. The late flag goes by that day.
- So when the date moves, whichever way, a victim has to be told again, and the release is flagged if that's too late. If it moves back before they've had a notice of another date, they still know it. If it moves to the other date that their latest contact named, they've known it since that contact.
- A notice that's owed is still owed after a release. A victim who withdraws is owed none, and if that's before the release, they no longer count for the flag.
- A late notice never delays a release, which goes ahead and stays flagged.
- A new NOTICE_DAYS applies to everyone in custody when the server starts. The deadline of someone who has left goes by the days of notice that were required then.

### Mail
- A failed mail is tried again for as long as the victim is owed a notice: after 5 minutes, after an hour if it may have arrived, and after a day if the relay said that the address or the message is bad. One that was cut short, as by a crash, is tried again at once, after that person's other victims have had their turn.
- If a victim's logged mails keep going unconfirmed, the wait is at least 30 minutes after the second, and doubles with each one, up to a day. That holds for a new date too.
- Any change to a victim's email, even to its letter case or back to an earlier one, clears `mail_failure` and ends the wait. No mail that was begun before it counts as a failure after it, or toward the growing waits. No other correction or contact changes the failure or the waits.
- A mail that's under way when its victim's name or email is corrected is dropped and written again, unless the relay already has all of it. Then it stays in the log, and is a confirmed notice if the relay accepts it. One person's mails go one at a time, so a mail to the new email waits for that attempt to end, and for the other victims' turns if it was cut short.

### Booking numbers
- Two booking numbers are the same if they differ only in the case of the letters A to Z, or in white space anywhere, including no-break spaces. Every other character counts, even one with no width, such as U+200B or U+FEFF. A number is shown and filtered as it was typed, and a record's own number may be respelled.
- Entering a number that's the same as another record's, or correcting a number to one, gets 409 `booking_number_taken`. That covers every unit and people who have left, so a clerk can learn that a number is in use.
- One of two stored twins can't be respelled. With "B-1" and "B-1 " both stored, correcting either to "b-1" gets 409.

### Staff, lists and views
- Someone outside the caller's units gets 404. A clerk can only enter or move a person into their own units. Units' names are matched exactly.
- Ids count up across all units, so their gaps show how many records other units have, and nothing about who.
- The first admin's account can't be changed, and its token is always ADMIN_TOKEN.
- A view is private unless it's shared. Every staff member can read a shared view's name and filter, and its owner or an admin can change it.
- A list that's sorted by `notice_due` or `notice_late` keeps the order that the calendar gave it on the day of its first page. Its filter, and the fields that it shows, go by today.
- A person can have 5,000 credits, 1,000 holds and 1,000 victims, and an account 500 views. A filter can have 8,000 bytes and 500 comparisons.
