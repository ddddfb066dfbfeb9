# Notes

## Open questions
- **How many days of notice are required?** The spec doesn't say. It's the setting NOTICE_DAYS, which is 30 unless it's set.
- **Does a notice still count once the release date moves?** We say no, whichever way it moves. The victim is mailed the new date, and the release is flagged if that mail is too late.
- **Should a late notice delay a release?** We say no, since that would keep someone past their sentence. The release goes ahead and stays flagged.
- **Should a victim be told of a hold or a transfer?** We send nothing about a held person, even if the victim was told a release date before the hold came.
- **When does a credit count?** From its `effective_on` day, so one that's dated ahead doesn't move the expected date until that morning. A large one can then make a notice late.

## Rules that must always hold
1. Nobody with an active outside hold is released, put on a release list or named in a release notice, whatever a saved view says. They are on the transfer list.
2. Every victim who asked for notice is told the release date at least the required number of days before it, or the release is flagged as late.
3. No staff member sees or changes a person outside their own units, through a saved view or any other way.
4. Nobody is released before their sentence, less their credits, has been served, and lost credits never make a sentence longer.
5. Every notice that was sent is in the log, and stays there as it was sent.
