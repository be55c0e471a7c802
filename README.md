# The Calendar of Odd Days

An energy desk's shared almanac of holidays, school breaks and one-time disruptions. Analysts enter them, a desk lead confirms them, and the app labels every date, including the bridge days between a holiday and a weekend. Pick a coming day, and it gives the past days with the same labels, nearest in the year first, and says why each of the others was left out.

A holiday that comes every year is entered once, as a fixed date, a weekday of a month or a count of days from Easter: tick "It comes every year" in Add an entry. A fixed date can also give a day off when it falls on the weekend.

A lead can skip Review by ticking "Confirm it now", in Add an entry or Paste a list.

NOTES.md has the rules.

## Known limits
- A pasted row is one line, so a list is refused if a spreadsheet's cell has a line break in it.
- A minus sign can't be told from a hyphen, and both are ignored in a name. So "Eid -1" and "Eid 1" are one name, though "Eid +1" is another. Use words, such as "Eve of Eid", if you need both.
- If a colleague makes an entry yearly, or single, while you're correcting its date or pattern, "Keep mine" or "Use theirs" can leave a form that's refused with "Only a holiday can be yearly". Untick "It comes every year" to get out of it. Nothing is lost.
- On Compare, "Choose a date from 1970 to 2099." stays under a good day that's chosen from Coming up or by a link. The right day is compared, and the message goes when you next type a good date or press an arrow.
- The Name field is slow in a region with 50,000 entries, and a comparison runs out of memory with 500 confirmed disruptions that each last all 130 years.
- The calendar and the list of entries download all of a region's entries, and stop loading somewhere between 200,000 and 350,000. Thousands of different notes on waiting entries would do the same to Review.

## Starting it
    ADMIN_EMAIL=you@example.com ADMIN_PASSWORD=a-long-password stet run

Open http://127.0.0.1:8080 and sign in. Add a region, and invite the desk from People. `stet run` prints each invitation's link instead of mailing it. Admins give out roles, and can demote or disable each other.

To try it with some data, add a region whose records begin on 2022-01-01, put sample/entries.csv into Entries → Paste a list, and tick "Confirm it now". They're Bavaria's holidays, with made-up school breaks and disruptions.

The checks are `stet prove --thorough` and `stet test --thorough --scripts`, which need Node 22.15 or later, Python 3 and Chromium.

## What's proved, and what's only tested
These limits apply to every row below.
- **Nothing about the page is proved,** including how it reads pasted rows, and that it sends what it showed. Its tests read back the lists, counts and pictures, and others lose replies and crash the server. src/choosing_day.tests chooses days while replies are late, and share/pasted.tests compares whole lists with their lines read alone.
- **Which spellings count as one name is only tested** (share/name_keys.tests). That decides both which holidays match and which entries are duplicates.
- **The wording** of labels, reasons, refusals and messages is only tested.
- The proofs are about calls that return, and they trust Stet's store.

### Comparisons and labels
| Proved | Only tested |
|-|-|
| Every comparison day is in the past, has exactly the chosen day's labels and has no confirmed disruption. Every day that's searched is listed once: offered, or left out for its true reasons (src/comparison.stet). | Working out today's date in the region, which is tried at midnight in four zones. |
| Both lists come nearest in the year first, across New Year and leap years too. Of two equally near days, the more recent comes first. | The whole search is also compared with a plain version. |
| The server sends that answer, with the right counts, for the region and day that were asked about. The download has all of it, and each page has an unbroken run of it. Each day in the picture of past years is one of the answer's, at its right distance (src/results.stet). | Which days a page number gives, which years and days the picture has, and the notices above the lists. |
| Every date has a label. It's a working day, a weekend day, a bridge day, a holiday or in a school break exactly when the region's weekend, confirmed entries and days off make it one (src/almanac.stet). | That no date shows a label twice. The review screen's cautions, and the bridge days that it foresees. |
| The calendar has every date of any year from 1970 to 2099. Each day there, or among the coming odd days, has its own labels and disruptions and no others (src/calendar.stet). | Which days are listed as coming up. |
| Labels and comparisons use all of the region's confirmed entries, single or yearly, however they were confirmed. An unconfirmed entry, or another region's, can't affect them (src/access.stet). A query that's added later needs a claim of its own. | That a pile of unconfirmed entries can't make a result run out of memory (src/backlog.tests). |
| A yearly holiday gives one date in each of its years that isn't left out or retracted, and no others. That's the fixed date, the right weekday of the month, or the right number of days from a Sunday between 22 March and 9 May (share/yearly.stet). | That this Sunday is Easter, which is compared with Meeus's methods for both churches and all 130 years. |
| Any day off would otherwise be a working day. It's within seven days of a confirmed holiday that falls on the weekend and asks for one. The search for a free day finds the next or the nearest, given the days that are taken (src/days_off.stet). | That a day off is given whenever one is due, on the day that was found and under the right name. That two holidays never share one, and which chooses first. src/almanac.tests compares these with a plain version. |

### Entries
| Proved | Only tested |
|-|-|
| A single entry with a name and valid dates is always accepted, and so is a list of up to 500. Afterward the region has a waiting or confirmed entry for each, with your name on it (src/entries.stet). | |
| Neither entering nor correcting makes a second waiting or confirmed entry for the same thing on the same date. The store also checks that on every change. Entering keeps your note, and saying the same again changes nothing (src/entering.stet, src/correcting.stet). | That the note in a request is the one that's passed on to be saved. |
| A new yearly holiday leaves out exactly the years in which a confirmed single entry has its name and date. It joins a yearly one of its name that has all its remaining dates and the same choice of day off. It's refused if no year is left, or if it repeats a waiting or confirmed entry in any other way. Otherwise it's accepted. | Which entry a refusal names. |
| A lead can confirm, reject or retract an entry exactly when it has the right status and still says what they saw. No other entry changes. The same goes for confirming several at once (src/review.stet). | That a refused batch saves nothing. |
| Retracting years from a yearly holiday takes away just those years. The entry itself is retracted exactly when none is left. | |
| Only a lead or an admin can use "Confirm it now". It confirms the entry for what they typed, or for each row, unless that's a waiting yearly holiday with a date or a choice of day off that they didn't type. It confirms nothing else, and entering without it confirms nothing (src/entries.stet). | A list's counts, and that a refused list saves nothing. src/confirm_now.tests also compares a region that's confirmed this way with one that went through Review. |
| You can withdraw exactly when the entry is waiting, has your name on it and still says what you saw. A correction that's accepted saves what was typed, apart from any years that it leaves out. Neither changes another entry. | Which years a correction leaves out, that a good one is accepted, and that one from an out-of-date form is refused. |
| Only a lead or an admin can change a region, or confirm, reject or retract an entry. Nobody can delete an entry, reopen a closed one, bring back a retracted year, change what a confirmed one says, rewrite its history, or act on it in someone else's name (src/rules.stet). | That strangers and people who have left see nothing, and who may invite, disable or give roles. That only a lead sets someone else's name is checked on every change. |
| Each change that this build makes to an entry adds a line to its history, which says what happened and when. A rejection or a retraction has a reason. | |

What happens when people act at the same time is tested. The store makes one change at a time, so a race can only choose their order, and src/orders.tests compares all 5,040 orders of seven calls about one entry with a plain version. Five more tests run races on the simulated server. stet calls those partly tested, since it has time to try only a few orders of the server's own tasks.

## Finding your way
- src/ is the server. Start with state.stet for the data, rules.stet and access.stet for who may do what, duplicates.stet for what joins what, and almanac.stet, days_off.stet and comparison.stet for the labels and the search.
- site/ is the page, with a file for each screen, and share/ has the types that both sides use.
- The page uses Stet's data tables, dialogs, toasts, tooltips and combobox. It leaves out tabs, since a region's sections are links with addresses of their own, and uploads, since pasted rows are read in the browser and no file is kept. The calendar, a yearly holiday's dates and the picture of past years are grids of days with nothing to sort, so they aren't data tables, and list_keys moves along only one axis.

## Putting it online
Stet's pages are experimental, and `stet doc KNOWN.pages` lists their known bugs.

For a hosting service, run `stet release --verify --target x86_64-linux-gnu` and then `stet deploy docker`, which adds a Dockerfile and out/backup. Ship everything in out/, and give it these settings. `stet doc DEPLOY BACKUPS` has the rest.
- HOST=0.0.0.0 serves other machines, and PORT is 8080 by default. HOSTS lists the names that people call it by, separated by commas, such as notes.example.com or a router's nas.lan or nas.fritz.box. The server refuses any other, apart from an address or a local name such as localhost.
- STET_BEHIND_PROXY=https says that a proxy in front of it handles TLS. With no proxy, as on a local network, set it to `none`. Passwords and cookies then travel unencrypted.
- DATA is the folder that it saves in, which has to be on a disk that lasts. After the first start, set DATA_THERE=1, so that it won't start empty if that disk is missing. Back it up with `out/backup --from FOLDER --to NEW_FOLDER`, and never with cp.
- ADMIN_EMAIL and ADMIN_PASSWORD add an admin. Use an address that's yours, since its mail can reset the password. If no admin can sign in, a new address adds another.
- SMTP is the mail relay's HOST:PORT, and SMTP_LOGIN is user:password@HOST if it needs a login. MAIL_FROM is the sender's address, and SITE_URL is where a mail's links lead.

This build opens the data of those from before yearly holidays, but going back to one takes a backup, so make one first.

Earlier builds told apart some names that this one doesn't, such as "¡Reyes!" and "Reyes", or two that differ by an invisible character. If your data has two open entries for what's now the same thing, or two regions with what's now the same name, this build won't start, and its log gives their ids. Nothing is changed, so run the earlier build, have a lead reject or retract one entry at /entries/ID or rename one region at /regions/ID/settings, and deploy again.
