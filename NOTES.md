# Notes

## Rules that must always hold

### Who may see and do what
- Only people who have been invited to the desk see anything. All of them see every region and entry.
- An analyst can enter a holiday, a school break or a disruption. While it waits, they can take their name off it, and can correct it if nobody else has entered it too.
- Only a desk lead adds or changes a region, and confirms, rejects or retracts an entry, which may be their own. Anyone else who asks to confirm as they enter is refused.
- A lead can correct any entry that's waiting, and invite or disable analysts. An admin can do all that a lead can, and gives out roles.
- Nobody enters, withdraws or decides anything in someone else's name.

### Entries
- No two open entries in a region give the same holiday on the same date, however its name is spelled. An entry is open while it's waiting or confirmed.
- Two analysts who enter the same holiday for the same date and region get one entry, with both their names on it. A yearly holiday that can't join the other entry leaves that year out, or is refused.
- What a lead confirms is what they saw, and it never changes afterward. It can only be retracted: whole or, if it's yearly, for one year or from a year onward.
- A refusal enters nothing and confirms nothing.
- An accepted list enters each of its rows as that line alone would be read. If any row is wrong, none is entered.
- No entry is ever deleted. One that's rejected, withdrawn or retracted stays that way, and so does a retracted year. With no year left, a yearly holiday is retracted.
- All that happens to an entry is in its history, which is only added to. Each line truly says what happened and when, and a rejection or a retraction has a reason.

### Labels and comparisons
- An entry that isn't confirmed never affects a label, a comparison or where a day off lands, and nor does another region's.
- An entry that's confirmed as it's entered gives the same labels and comparisons as if it had been confirmed in Review.
- A confirmed yearly holiday gives exactly the labels and comparisons that its dates and days off would give as confirmed single holidays.
- Every date has a label, and none shows one twice. A working day between a holiday and a weekend is a bridge day.
- A comparison day is in the past, has exactly the chosen day's labels, and has no confirmed disruption.
- Comparison days come nearest in the year first.
- Every past day that's searched is either offered, or left out with its reasons.
- Once the replies are in, the day compared is the last valid one that was chosen, however late they were.

## Other rules

### Regions
- Each region has its own weekend and time zone. A day is past once it has ended there. Changing the weekend relabels all of the region's dates.
- Each region says when its records begin. Earlier days are never searched, since a holiday that nobody entered would pass for a working day. The first day on record is fit to compare, even if nobody has entered the day before it.
- No two regions have the same name, ignoring capitals, extra spaces and invisible characters. A region can be renamed, but not removed.

### Names of entries
- Two names are the same when they differ only in capitals, accents, spaces, punctuation, invisible characters, or the width or shape of their letters. A backtick is ignored as an apostrophe is.
- The marks of Indian, Thai and Japanese letters count, and so do symbols, such as °, emoji and `+ < > = $ ~ ^ |`, at any width. Those last eight can't be a whole name, which is refused for having no word in it, so ^ or = can't slip in as a ditto mark.
- "Christmas" and "Christmas Day" are two holidays, and the form and Review point out the other one. If a lead confirms both, that day matches no year that has only one.

### Entering
- Dates run from 1970 to 2099. A holiday is one day, so a longer one takes an entry for each day.
- School breaks and disruptions are merged as holidays are, if their names and both their dates agree.
- Entering something that's already confirmed adds your name and note to it, and it stays confirmed. Entering something again with a note that you've already put on it adds nothing.
- Entering something that was rejected or retracted makes a new entry, which has to be confirmed afresh.
- There's no limit to how much one analyst may enter.

### Pasted lists
- A list has up to 500 rows, with dates like 2027-05-06, and can't hold a yearly holiday. Its separator is its first tab, comma, semicolon or bar, which has to be each row's first too. `+ < > = $ ~ ^ |` are ignored in a row's kind.
- A quotation that doesn't close on its own line refuses the list, with the number of the first such line. A quotation mark inside a cell, as in `Snowfall 12"`, opens no quotation.
- A row of any kind is refused for its missing name if its whole name has the form of a date, even one that doesn't exist, such as 2024-02-30. A name may contain a date, and in Add an entry it may be one.

### Yearly holidays
- A yearly holiday is one entry, with a name, a pattern, and a first and a last year. A blank last year is 2099. The first year starts as the one in which the region's records begin, but only in Add an entry. A correction can make a single holiday yearly, or a yearly one single.
- Its pattern is a fixed date other than 29 February, the first to fourth or last given weekday of a month, or 0 to 70 days before or after Western or Orthodox Easter Sunday, as dated in our calendar.
- A single holiday, typed or pasted, joins an open yearly one that gives its name and date. It's then rejected or retracted with that one, and nothing records which date was typed.
- A yearly holiday that's entered or corrected leaves out each year in which a confirmed single entry already has its name and date. It's refused if that leaves no year, or if such an entry is still waiting. The year stays out even if the single entry is retracted, until a correction changes the holiday's name, or its date in that year.
- It then joins an open yearly one of its name that has all its dates and the same choice of day off, whatever their patterns. If they share a date in any other way, it's refused. A correction is refused wherever an entry would join.
- Each of those refusals names the entry that's in the way, or the one with the earliest date if there are several.
- A year that's left out or retracted gives no date and no day off, though the form doesn't mention the day off. Its date can be entered afresh. A retraction that would take away no date is refused.

### Days off
- A fixed date may give a day off whenever it falls on the region's weekend: the next free day, or the nearest, which is the later on a tie. That's a holiday named like "Christmas Day (observed)", and the real date keeps its labels.
- A free day is within seven days, and isn't a weekend day, another's day off, or a holiday with any name but this day off's. If none is free, there's no day off. Earlier dates choose first, and then the entries that were entered first.
- A day off is no entry. It follows the confirmed entries and the weekend as they change, and nobody is told when it moves. A single "Christmas Day (observed)" is an entry of its own, which doesn't join the yearly Christmas Day, and stays put if the weekend changes.

### Review
- Review shows the oldest 50 entries that are waiting. A lead can confirm those together, and none is confirmed if any has changed meanwhile.
- It cautions that a holiday's name is new if the region has confirmed holidays, and none has that name. The name isn't new if a confirmed yearly holiday there asks for days off and would call them that, whether or not one ever falls due.

### "Confirm it now"
- A correction has no such box. Elsewhere it's unticked each time the form opens, even after Back or a reload. Rows that were left unsent with it ticked are then quoted in a notice, and not put back.
- With it ticked, what a lead enters is confirmed in the same step, without Review's cautions, and the history has both lines. So is a waiting entry that it joins, whoever entered that. One that's confirmed already isn't confirmed again.
- The exception is a waiting yearly holiday with a date or a choice of day off that the lead didn't type. Their name goes on it, it goes on waiting, and the message sends them to Review. Each row of a list is judged by itself.
- The message says where the entry now stands. For a list it says how many entries were new, and how many this list confirmed, which includes any that were waiting.
- A lead who is made an analyst after ticking the box is refused. The box stays until they untick it.

### Labels
- A holiday's label has its name, so Good Friday only matches Good Friday. Every school break has the same label, whatever it's called.
- A bridge is one day, with a holiday on one side and a weekend day on the other. A day between two midweek holidays isn't one.
- The day of the week isn't a label, but an analyst can narrow a search to one day of the week.
- A disruption isn't a label either. If the chosen day has one, the screen says so, and it's still compared with undisrupted days.
- The coming odd days are the next six within a year. Whatever lasts several days is listed once, on the first of them that's still to come.

### Comparing
- Nearness is counted in days from the chosen day's closest anniversary, across New Year too. The anniversary of 29 February is the 28th in other years. Of two days that are equally near, the more recent comes first.
- If the chosen day has already passed, it's compared with the days before it.
- A day whose disruption is still waiting is offered. The screen says how many of the region's entries are waiting, but not on which days, and the download doesn't say at all.
- The notice that a year has no confirmed holiday goes once it has any, even a single date of a yearly one.
- "Day to compare" shows a choice at once, and the heading and the lists follow when their reply comes. The arrows step from the last valid day in the field, and a list's arrows from the last page that was asked for. A link changes the field only when its screen has come.
- The download is UTF-8 with a byte-order mark, which Excel needs.
