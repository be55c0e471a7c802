# Notes

## Open questions
SPEC.md leaves these open. Each says what the app does until the owner decides.

- **Is the day of the week a label?** No. A day is a working day, a weekend day or a holiday, since otherwise Christmas Day would find a match only every six years or so. An analyst can narrow a search to one day of the week.
- **Is one holiday as good as another?** No. A holiday's label has its name, so Good Friday only matches Good Friday. Every school break has the same label, whatever it's called.
- **When are two holidays the same?** When their names differ only in capitals, accents, spaces, punctuation, invisible characters, or the width or shape of their letters. The marks of Indian, Thai and Japanese letters count, and so do symbols such as ° and emoji. "Christmas" and "Christmas Day" stay two entries, since two holidays can share a date. The form and the review screen both point out the other one. If a lead confirms both, that day matches no year that has only one.
- **Is a disruption "recorded" before it's confirmed?** No, since unconfirmed entries never affect results. So its day is still offered. The comparison screen says how many of the region's entries are waiting, but not on which days, and the download doesn't say at all.
- **How long can a bridge be?** One day, with a holiday on one side and a weekend day on the other. Two working days in a row aren't bridge days, and nor is a day between two midweek holidays.
- **May a desk lead confirm their own entry?** Yes, since a desk may have only one lead. The entry's history shows who did each.
- **Is there a limit to what one analyst may enter?** No, and nothing is ever deleted. Comparisons don't slow down, but the calendar and the list of entries download all of a region's, and stop loading somewhere between 200,000 and 350,000. Thousands of different notes on waiting entries would do the same to the review screen. The alternative is a daily quota.
- **Is the first day on record fit to compare?** Yes. But if records begin on Friday 2 January and nobody has entered the 1st, that bridge day passes for an ordinary one. The alternative is to search from the second day.
- **Should a new build start on saved entries that it counts as duplicates?** No, so that there's never a second open entry, and README.md says what to do. The alternative is to start, keep the old pair, and refuse only new ones.

## Rules that must always hold
Who may see and do what:
- Only people who have been invited to the desk see anything. All of them see every region and entry.
- An analyst can enter a holiday, a school break or a disruption. While it waits, they can take their name off it, and can correct it if nobody else has entered it too.
- Only a desk lead adds or changes a region, and confirms, rejects or retracts an entry. A lead can correct any entry that's waiting, and invite or disable analysts.
- An admin can do all that a lead can, and gives out roles.

Entries:
- Two analysts who enter the same holiday for the same date and region get one entry, with both their names on it.
- Nobody enters, withdraws or decides anything in someone else's name.
- What a lead confirms is what they saw, and it never changes afterward. It can only be retracted.
- No entry is ever deleted, and its history is only added to. One that's rejected, withdrawn or retracted stays that way.
- All that happens to an entry is in its history, and each line truly says what happened and when. A rejection or a retraction has a reason.

Results:
- An entry that isn't confirmed never affects a label or a comparison, and nor does another region's.
- Every date has a label. A working day between a holiday and a weekend is a bridge day.
- A comparison day is in the past, has exactly the chosen day's labels, and has no confirmed disruption.
- Comparison days come nearest in the year first.
- Every past day that's searched is either offered, or left out with its reasons.

## Other rules that a user would notice
- Each region has its own weekend and time zone. A day is past once it has ended there. Changing the weekend relabels all of the region's dates.
- Each region says when its records begin. Earlier days are never searched, since a holiday that nobody entered would pass for a working day.
- Nearness is counted in days from the chosen day's closest anniversary, across New Year too. The anniversary of 29 February is the 28th in other years. Of two days that are equally near, the more recent comes first.
- If the chosen day has already passed, it's compared with the days before it.
- A disruption isn't a label. If the chosen day has one, the screen says so, and it's still compared with undisrupted days.
- A holiday is one day, so a longer one takes an entry for each day. Dates run from 1970 to 2099.
- School breaks and disruptions are merged as holidays are, if their names and both their dates agree.
- Entering something that was rejected or retracted makes a new entry, which waits for a lead.
- Entering something that's already confirmed adds your name and note to it, and it stays confirmed. Entering something again with a note that you've already put on it adds nothing.
- A pasted list has up to 500 rows, with dates like 2027-05-06. If any row is wrong, none is entered. Its separator is its first tab, comma, semicolon or bar.
- The coming odd days are the next six within a year. Whatever lasts several days is listed once, on the first of them that's still to come.
- The download is UTF-8 with a byte-order mark, which Excel needs.
- The review screen shows the oldest 50 entries that are waiting. A lead can confirm those together, and none is confirmed if any has changed meanwhile.
- No two regions have the same name, ignoring capitals, extra spaces and invisible characters. A region can be renamed, but not removed.
