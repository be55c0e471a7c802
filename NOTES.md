# Notes

## Open questions
Each says what the app does until the owner decides.

- **Is a pasted row's name missing if it's a date that doesn't exist, such as 2024-02-30?** Yes. Anything of that form is refused, since the row would lose its days in the same way.
- **Can `+ < > = $ ~ ^ |` be a whole name, now that they count in one?** No, it's refused for having no word in it. So ^ or = can't slip in as a ditto mark.

## Rules that must always hold
Who may see and do what:
- Only people who have been invited to the desk see anything. All of them see every region and entry.
- An analyst can enter a holiday, a school break or a disruption. While it waits, they can take their name off it, and can correct it if nobody else has entered it too.
- Only a desk lead adds or changes a region, and confirms, rejects or retracts an entry. A lead can correct any entry that's waiting, and invite or disable analysts.
- Only a lead confirms as they enter. If anyone else asks to, it's refused.
- An admin can do all that a lead can, and gives out roles.

Entries:
- No two open entries in a region give the same holiday on the same date, however its name is spelled. An entry is open while it's waiting or confirmed.
- Two analysts who enter the same holiday for the same date and region get one entry, with both their names on it. A yearly holiday that can't join the other entry leaves that year out, or is refused.
- Nobody enters, withdraws or decides anything in someone else's name.
- What a lead confirms is what they saw, and it never changes afterward. It can only be retracted: whole or, if it's yearly, for one year or from a year onward.
- A refusal enters nothing and confirms nothing.
- An accepted list enters each of its rows as that line alone would be read. Otherwise nothing is entered.
- No entry is ever deleted, and its history is only added to. One that's rejected, withdrawn or retracted stays that way, and so does a retracted year. With no year left, a yearly holiday is retracted.
- All that happens to an entry is in its history, and each line truly says what happened and when. A rejection or a retraction has a reason.

Results:
- An entry that isn't confirmed never affects a label, a comparison or where a day off lands, and nor does another region's.
- An entry that's confirmed as it's entered gives the same labels and comparisons as if it had been confirmed in Review.
- A confirmed yearly holiday gives exactly the labels and comparisons that its dates and days off would give as confirmed single holidays.
- Every date has a label, and none shows one twice. A working day between a holiday and a weekend is a bridge day.
- A comparison day is in the past, has exactly the chosen day's labels, and has no confirmed disruption.
- Comparison days come nearest in the year first.
- Every past day that's searched is either offered, or left out with its reasons.
- Once the replies are in, the day compared is the last valid one that was chosen, however late they were.

## Other rules that a user would notice
Decided by the owner:
- The day of the week isn't a label. An analyst can narrow a search to one day of the week.
- A holiday's label has its name, so Good Friday only matches Good Friday. Every school break has the same label, whatever it's called.
- Two names are the same when they differ only in capitals, accents, spaces, punctuation, invisible characters, or the width or shape of their letters. The marks of Indian, Thai and Japanese letters count, and so do symbols, such as °, emoji and `+ < > = $ ~ ^ |`, at any width. A minus sign (−) is ignored as a hyphen is, and a backtick as an apostrophe is. "Christmas" and "Christmas Day" stay two entries, and the form and the review screen point out the other one. If a lead confirms both, that day matches no year that has only one.
- A day whose disruption is still waiting is offered. The comparison screen says how many of the region's entries are waiting, but not on which days, and the download doesn't say at all.
- A bridge is one day, with a holiday on one side and a weekend day on the other. A day between two midweek holidays isn't one.
- A desk lead may confirm their own entry.
- There's no limit to what one analyst may enter. The calendar and the list of entries download all of a region's, and stop loading somewhere between 200,000 and 350,000. Thousands of different notes on waiting entries would do the same to the review screen.
- The first day on record is fit to compare, even if nobody has entered the day before it.
- A new build doesn't start on saved entries that it counts as duplicates. README.md says what to do.
- A correction brings back a year that was left out only if it changes the holiday's name, or its date in that year. Otherwise the year stays out, even if the single entry has been retracted.
- A single "Christmas Day (observed)" doesn't join the yearly Christmas Day. It's an entry of its own, and stays put if the weekend changes.
- "Confirm it now" doesn't confirm a waiting yearly holiday that has a date or a choice of day off that the lead didn't type. Their name goes on it, it goes on waiting, and the message sends them to Review. Each row of a list is judged by itself.
- The first year is filled in only in Add an entry, and not when a correction makes a single holiday yearly.
- "Confirm it now" doesn't give Review's cautions.
- A year that's left out of a yearly holiday gets no day off from it, and the form doesn't say so.
- The notice that a year has no confirmed holiday goes once it has any, even a single date of a yearly one.
- Nobody is told when an entry would move a day off, as one on that date under another name does.
- A single holiday that joins a yearly one is rejected or retracted with it, and nothing records which date was typed.

Confirming as you enter:
- Leads and admins have "Confirm it now" in Add an entry and in Paste a list, and not in a correction. It's unticked each time the form opens, even after Back or a reload. Rows that were left unsent with it ticked are then quoted in a notice, and not put back.
- With it ticked, what they enter is confirmed in the same step, and the history has both lines. So is a waiting entry that it joins, whether a colleague's or their own, unless it's a yearly holiday of which they typed only a part. One that's confirmed already isn't confirmed again.
- The message says where the entry now stands. For a list it says how many entries were new, and how many this list confirmed, which includes any that were waiting.
- A lead who is made an analyst after ticking the box is refused. The box stays until they untick it.

Yearly holidays:
- A yearly holiday is one entry, with a name, a pattern, and a first and a last year from 1970 to 2099. A blank last year is 2099. In Add an entry, the first year starts as the one in which the region's records begin. It can't be pasted.
- Its pattern is a fixed date other than 29 February, the first to fourth or last given weekday of a month, or 0 to 70 days before or after Western or Orthodox Easter Sunday, as dated in our calendar.
- A fixed date may give a day off whenever it falls on the region's weekend: the next free day, or the nearest, which is the later on a tie. That's a holiday named like "Christmas Day (observed)", and the real date keeps its labels.
- A free day is within seven days, and isn't a weekend day, another's day off, or a holiday with any name but this day off's. If none is free, there's no day off. Earlier dates choose first, and then the entries that were entered first.
- A day off is no entry. It follows the confirmed entries and the weekend as they change.
- A single holiday, typed or pasted, joins an open yearly one that gives its name and date.
- A yearly holiday leaves out, for good, each year in which a confirmed single entry already has its name and date. It's refused if that leaves no year, or if such an entry is still waiting.
- It then joins an open yearly one of its name that has all its dates and the same choice of day off, whatever their patterns. If they share a date in any other way, it's refused.
- A correction leaves out years likewise, and is refused where an entry would join. It can make a single holiday yearly, or a yearly one single.
- Each of those refusals names the entry that's in the way, or the one with the earliest date if there are several.
- A year that's retracted or left out gives no date and no day off, and its date can be entered afresh. A retraction that would take away no date is refused.

The rest:
- Each region has its own weekend and time zone. A day is past once it has ended there. Changing the weekend relabels all of the region's dates.
- Each region says when its records begin. Earlier days are never searched, since a holiday that nobody entered would pass for a working day.
- Nearness is counted in days from the chosen day's closest anniversary, across New Year too. The anniversary of 29 February is the 28th in other years. Of two days that are equally near, the more recent comes first.
- "Day to compare" shows a choice at once, and the heading and the lists follow when their reply comes. The arrows step from the last valid day in the field, and a list's arrows from the last page that was asked for. A link changes the field only when its screen has come.
- If the chosen day has already passed, it's compared with the days before it.
- A disruption isn't a label. If the chosen day has one, the screen says so, and it's still compared with undisrupted days.
- `+ < > = $ ~ ^ |` are ignored in a pasted row's kind. A saved entry is never split, even if it was entered under two names that are now told apart.
- A holiday is one day, so a longer one takes an entry for each day. Dates run from 1970 to 2099.
- School breaks and disruptions are merged as holidays are, if their names and both their dates agree.
- Entering something that was rejected or retracted makes a new entry, which has to be confirmed afresh.
- Entering something that's already confirmed adds your name and note to it, and it stays confirmed. Entering something again with a note that you've already put on it adds nothing.
- A pasted list has up to 500 rows, with dates like 2027-05-06. If any row is wrong, none is entered. Its separator is its first tab, comma, semicolon or bar, which has to be each row's first too.
- A pasted row is one line. A quotation that doesn't close on its own line refuses the list, with the number of the first such line. A quotation mark inside a cell, as in `Snowfall 12"`, opens no quotation.
- A pasted row of any kind is refused for its missing name if its whole name is a date like 2027-05-06. A name may contain a date, and in Add an entry it may be one.
- The coming odd days are the next six within a year. Whatever lasts several days is listed once, on the first of them that's still to come.
- The download is UTF-8 with a byte-order mark, which Excel needs.
- The review screen shows the oldest 50 entries that are waiting. A lead can confirm those together, and none is confirmed if any has changed meanwhile.
- Review cautions that a holiday's name is new if the region has confirmed holidays, and none has that name. It isn't new if a confirmed yearly holiday there asks for days off and would call them that, whether or not one ever falls due.
- No two regions have the same name, ignoring capitals, extra spaces and invisible characters. A region can be renamed, but not removed.
