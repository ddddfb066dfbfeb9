# Notes

## Open questions
- **May one of two stored twins be respelled?** With "B-1" and "B-1 " both stored, correcting either to "b-1" gets 409, since that's the other's number too. The alternative is to allow it, as it makes no new twin.
- **Are characters with no width white space?** We go by Unicode's White_Space, so U+200B and U+FEFF count in a booking number, and two numbers that look alike can differ by one. The alternative is to ignore those too.

## Rules that must always hold
1. Nobody with an active outside hold is released, put on a release list or named in a release notice, whatever a saved view says. They are on the transfer list, and nobody is transferred without such a hold.
2. Every victim who asked for notice is told the release date at least the required number of days before it, or the release is flagged as late.
3. No staff member sees or changes a person outside their own units, through a saved view or any other way.
4. Nobody is released before their sentence, less their credits, has been served, and lost credits never make a sentence longer. Nobody leaves on the strength of a credit that hasn't taken effect.
5. Every notice that was sent is in the log, and stays there as it was sent.
6. Every victim who is owed a mail gets a turn, however another's mail fails.
7. Viewers change no record, and never learn who the victims are. Only admins manage accounts.
8. Unless a record is changed, its release date stays the same up to and including that date.
9. No entry or correction gives two records the same booking number, even when two clerks act at once.

## Other rules
- Every date is by the office's clock. A 30-day sentence that starts on 1 March ends on 31 March.
- Every record needs a start and a number of days, so there's none for a person with no sentence yet, or with a life sentence.
- A sentence is *served on a day* if it ends on or before that day, by the credits in effect on that day. If it isn't served today, the release date is the first later day on which it is, by all that has been entered. If it is, the date is the first of the unbroken run of served days that reaches today. Lists, views, letters and the late flag all go by this date.
- So a loss that takes effect after the release date moves it only when that day comes, and only if the person is still in custody and it leaves them time to serve.
- A release date is recomputed at every change to its record, before a departure or a mail, and at 05:00. A missed morning is made up when the server starts.
- A credit is never edited or removed. An opposite credit undoes it.
- A hold is active until a clerk lifts it. If that's after the sentence has ended, the release date is the day it was lifted.
- The release list has everyone in custody who isn't held, and the transfer list everyone who is, however far off their date. A transfer can't be recorded before that date.
- Once a person has left, their record and its late flag can't be changed, though a victim may still withdraw. After a release that was recorded by mistake, the person is entered again, under a new booking number.
- The required days of notice are the setting NOTICE_DAYS, which is 30 unless it's set.
- A victim's first notice goes out 7 days before the deadline, or at once if they register later than that.
- A notice no longer counts once the release date moves, whichever way. The victim is mailed the new date, and the release is flagged if that mail is too late.
- A late notice never delays a release, which goes ahead and stays flagged.
- A victim is sent nothing about a hold or a transfer, even if they were told a release date before the hold came.
- A release is flagged from the day after its deadline. A victim who withdraws before the release no longer counts, and a held person is never flagged.
- A victim who wasn't reached before a release is still mailed afterward.
- A notice that the relay didn't confirm is logged with no `sent_at`, and doesn't count. Notices that were logged before a hold stay in the log.
- A failed mail is tried again until it's sent or the victim withdraws: after 5 minutes, after an hour if it may have arrived, and after a day if the relay said that the address or the message is bad. One that was cut short, as by a crash, is tried again at once, after that person's other victims have had their turn.
- A refused login doesn't stop the mail. It's tried once for each waiting victim, every 5 minutes.
- If a victim's logged notices keep going unconfirmed, the wait is at least 30 minutes after the second, and doubles with each one, up to a day. That holds for a new date too.
- A new NOTICE_DAYS applies to everyone in custody when the server starts.
- A view is private unless it's shared. Every staff member can read a shared view's name and filter, and its owner or an admin can change it.
- Someone outside the caller's units gets 404. A clerk can only enter or move a person into their own units. Units' names are matched exactly.
- Two booking numbers are the same if they differ only in the case of the letters A to Z, or in white space anywhere, including no-break spaces. Every other character counts. A number is shown and filtered as it was typed, and a record's own number may be respelled.
- Entering a number that's the same as another record's, or correcting a number to one, gets 409 `booking_number_taken`. That covers every unit and people who have left, so a clerk can learn that a number is in use.
- Ids count up across all units, so their gaps show how many records other units have, and nothing about who.
- An account's searches aren't limited. On 44,000 records, one that sends dozens of the widest filters at once delays other staff by up to 7 seconds a request.
- The first admin's account can't be changed, and its token is always ADMIN_TOKEN.
- A person can have 5,000 credits, 1,000 holds and 1,000 victims, and an account 500 views. A filter can have 8,000 bytes and 500 comparisons.
