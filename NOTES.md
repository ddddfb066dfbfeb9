# Notes

## Open questions
- **Should paging also survive a change to the records themselves?** Rule 17 is taken to be about people whose sort keys are only changed by the calendar. A page starts after the keys that the last one ended on. So if a credit, a correction or a loss that takes effect moves someone's date past those between two pages, they're repeated or missed, even if the order happens to be the same. The alternative is to remember whom each listing has given.

## Rules that must always hold
1. Nobody with an active outside hold is released, put on a release list or named in a release notice, whatever a saved view says. They are on the transfer list, and nobody is transferred without such a hold.
2. Every victim who asked for notice is told the release date at least the required number of days before it, or the release is flagged as late.
3. No staff member sees or changes a person outside their own units, through a saved view or any other way.
4. Nobody is released before their sentence, less their credits, has been served, and lost credits never make a sentence longer. Nobody leaves on the strength of a credit that hasn't taken effect.
5. Every notice that was sent, and every contact that was recorded, is in the log, and stays there as it was. The log keeps the details that each mail was sent with, whatever is corrected later.
6. Every victim who is owed a mail gets a turn, however another's mail fails.
7. Viewers change no record, and never learn who the victims are. Only admins manage accounts.
8. Unless a record is changed, its release date stays the same up to and including that date.
9. No entry or correction gives two records the same booking number, even when two clerks act at once.
10. Every victim who is owed a notice is on the due list, and nobody else is.
11. Recording a contact never clears that day's late flag, and only one that reached the victim with another date can set it.
12. The due list never names a person who is held, or who is outside the caller's units.
13. A correction to a victim never changes the day on which they were told.
14. After a correction, no mail to that victim is begun at an email that it replaced or removed.
15. A victim whose latest notice named another date never counts as knowing the date.
16. A second agency's hold never takes anyone out of a filter for the first agency.
17. If a list's people and their order stay the same, paging gives each exactly once, even across midnight.

## Other rules
- Every date is by the office's clock. A 30-day sentence that starts on 1 March ends on 31 March.
- Every record needs a start and a number of days, so there's none for a person with no sentence yet, or with a life sentence.
- A sentence is *served on a day* if it ends on or before that day, by the credits in effect on that day. If it isn't served today, the release date is the first later day on which it is, by all that has been entered. If it is, the date is the first of the unbroken run of served days that reaches today. Lists, views, letters and the late flag all go by this date.
- So a loss that takes effect after the release date moves it only when that day comes, and only if the person is still in custody and it leaves them time to serve.
- Until 05:00, every list, the due list and the late flag show the date from before such a loss. A contact is checked against the new one, as a release is, so the old date counts as another date. Any contact that's logged brings the record and its flag up to date early.
- A release date is recomputed at every change to its record, before a departure, a mail or a contact, and at 05:00. A missed morning is made up when the server starts.
- A credit is never edited or removed. An opposite credit with the same `effective_on` undoes it.
- A credit with no `effective_on` counts from today. It gets 409 `date_needed` while the person has one of the opposite sign that takes effect after today, even one that has been undone. The message gives the earliest such day, and every other refusal comes first. A credit of 0 has no sign.
- A hold is active until a clerk lifts it. If that's after the sentence has ended, the release date is the day it was lifted.
- The release list has everyone in custody who isn't held, and the transfer list everyone who is, however far off their date. A transfer can't be recorded before that date.
- Once a person has left, their record and its late flag can't be changed, though a victim may still withdraw or be corrected, and a contact may be recorded. After a release that was recorded by mistake, the person is entered again, under a new booking number.
- The required days of notice are the setting NOTICE_DAYS, which is 30 unless it's set.
- A victim has at least one of an email, a phone and an address. Victims may share a phone or an address. One with no email is never mailed, and otherwise counts like any other.
- A clerk may correct a victim's name, email, phone and address, even under a hold. A correction gets 409 `already_withdrawn` if the victim has withdrawn, or else 400 if the result couldn't be registered, or else 409 `registered` if another of that person's current victims has the email, in any letter case.
- A stored email with no dot after its @ is an exception: a correction may leave it out or repeat it exactly. A change to its letter case gets 400, and so does going back to it.
- A corrected victim keeps their id, notices and tries, so one who knows the date isn't mailed again. The list of victims, the due list and each new mail have the corrected details.
- A *notice* is a logged mail, or a contact that reached the victim. Such a contact is *confirmed*, and so is a mail that the relay accepted. A contact that didn't reach them is a *try*, and no notice.
- A clerk may record a contact by any method, for any victim, on any day. It's dated that day. It gets 409 and isn't logged if the person is held (`held`), or else if the victim has withdrawn (`already_withdrawn`), or else if it names another date than the release date (`date_changed`). With `other_date`, it may name any date while the person is in custody, and only then does that refusal's message mention `other_date`.
- A contact's note is required, and has 1 to 200 characters.
- Take a victim's notices after the last one that named a date other than the release date. If any is confirmed, the victim *knows the date*, and was told on the earliest such day. The late flag goes by that day.
- So when the date moves, whichever way, a victim has to be told again, and the release is flagged if that's too late. If it moves back before they've had a notice of another date, they still know it. If it moves to the other date that their latest contact named, they've known it since that contact.
- A victim who doesn't know the date is *owed a notice*, unless they've withdrawn or the person is held. That starts 7 days before the deadline, or at once if they've had an earlier notice, and lasts past a release. They're on the due list, and are mailed if they have an email.
- The deadline of someone who has left goes by the days of notice that were required then.
- A late notice never delays a release, which goes ahead and stays flagged.
- A victim is sent nothing about a hold or a transfer, even if they were told a release date before the hold came.
- A release is flagged from the day after its deadline. A victim who withdraws before the release no longer counts, and a held person is never flagged.
- A try, or a mail that the relay didn't confirm, is logged with no `sent_at`. Notices that were logged before a hold stay in the log.
- A failed mail is tried again for as long as the victim is owed a notice: after 5 minutes, after an hour if it may have arrived, and after a day if the relay said that the address or the message is bad. One that was cut short, as by a crash, is tried again at once, after that person's other victims have had their turn.
- A refused login doesn't stop the mail. It's tried once for each waiting victim, every 5 minutes.
- If a victim's logged mails keep going unconfirmed, the wait is at least 30 minutes after the second, and doubles with each one, up to a day. That holds for a new date too.
- A contact changes neither those waits nor the victim's `mail_failure`.
- Any change to a victim's email, even to its letter case or back to an earlier one, clears `mail_failure` and ends the wait. No mail that was begun before it counts as a failure after it, or toward the growing waits. Other corrections leave the failure and the wait alone.
- A mail that's under way when its victim's name or email is corrected is dropped and written again, unless the relay already has all of it. Then it stays in the log, and is a confirmed notice if the relay accepts it. One person's mails go one at a time, so a mail to the new email waits for that attempt to end, and for the other victims' turns if it was cut short.
- A new NOTICE_DAYS applies to everyone in custody when the server starts.
- A list that's sorted by `notice_due` or `notice_late` keeps the order that the calendar gave it on the day of its first page. Its filter, and the fields that it shows, go by today.
- A view is private unless it's shared. Every staff member can read a shared view's name and filter, and its owner or an admin can change it.
- Someone outside the caller's units gets 404. A clerk can only enter or move a person into their own units. Units' names are matched exactly.
- Two booking numbers are the same if they differ only in the case of the letters A to Z, or in white space anywhere, including no-break spaces. Every other character counts, even one with no width, such as U+200B or U+FEFF. A number is shown and filtered as it was typed, and a record's own number may be respelled.
- Entering a number that's the same as another record's, or correcting a number to one, gets 409 `booking_number_taken`. That covers every unit and people who have left, so a clerk can learn that a number is in use.
- One of two stored twins can't be respelled. With "B-1" and "B-1 " both stored, correcting either to "b-1" gets 409.
- Ids count up across all units, so their gaps show how many records other units have, and nothing about who.
- An account's searches aren't limited. On 44,000 records, one that sends dozens of the widest filters at once delays other staff by 7 seconds a request, or more. Alone, such a filter takes under 2 seconds, or about 4 if thousands of people each pass hundreds of its different tests of `held_for`.
- The first admin's account can't be changed, and its token is always ADMIN_TOKEN.
- A person can have 5,000 credits, 1,000 holds and 1,000 victims, and an account 500 views. A filter can have 8,000 bytes and 500 comparisons.
