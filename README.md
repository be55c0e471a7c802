# The Calendar of Odd Days

An energy desk's shared almanac of holidays, school breaks and one-time disruptions. Analysts enter them, a desk lead confirms them, and the app labels every date, including the bridge days between a holiday and a weekend. Pick a coming day, and it gives the past days with the same labels, nearest in the year first, and says why each of the others was left out.

A holiday that comes every year is entered once, as a fixed date, a weekday of a month or a count of days from Easter: tick "It comes every year" in Add an entry. A fixed date can also give a day off when it falls on the weekend.

A lead can skip Review by ticking "Confirm it now", in Add an entry or Paste a list.

NOTES.md has the rules, and the questions that are still open.

## Starting it
    ADMIN_EMAIL=you@example.com ADMIN_PASSWORD=a-long-password stet run

Open http://127.0.0.1:8080 and sign in. Add a region, and invite the desk from People. `stet run` prints each invitation's link instead of mailing it. Admins give out roles, and can demote or disable each other.

To try it with some data, add a region whose records begin on 2022-01-01, put sample/entries.csv into Entries → Paste a list, and tick "Confirm it now". They're Bavaria's holidays, with made-up school breaks and disruptions.

The checks are `stet prove --thorough` and `stet test --thorough --scripts`, which need Node 22.15 or later, Python 3 and Chromium.

## What's proved, and what's only tested
| Proved | Where that stops, and what's only tested |
|-|-|
| Every comparison day is in the past, has exactly the chosen day's labels and has no confirmed disruption. Every day that's searched is listed once: offered, or left out with all the objections that are true of it and no others (src/comparison.stet). | Working out today's date in the region is tested, at midnight in four zones. |
| Both lists come nearest in the year first, and the more recent of two equally near days first. Nearness is the number of days to the closest anniversary, across New Year and leap years too. | The whole search is also compared with a plain version. |
| What the server sends for a comparison or its download is that answer, for the region and day that were asked about, with the right counts. Each day that's left out has a reason. A page is an unbroken run of its list, and each day in the picture of past years is one of the answer's, at its right distance (src/results.stet). | The words of each reason, which run of the list a page number gives, which years and days the picture has, and the notices above it. |
| Every date has a label, and is a working day, a weekend day, a bridge day, a holiday or in a school break exactly when the region's weekend, confirmed entries and days off make it one (src/almanac.stet). Any year from 1970 to 2099 can be asked for, and its calendar has every date. It and the coming odd days have each day's labels and disruptions, and no others. | The words for each label, which days are listed as coming up, and the review screen's cautions and foreseen bridge days. |
| Those labels and comparisons come from the region's almanac, which has the kind, name and dates of all of its confirmed entries, and otherwise only their days off. A yearly holiday's dates count there just as single ones do. So an unconfirmed entry, or another region's, can't affect them, or where a day off lands. The compiler lets only the list of entries and the review screen go through all of a region's entries. | That a pile of unconfirmed entries can't make a result run out of memory (src/backlog.tests). A query that's added later needs a claim of its own. |
| A yearly holiday gives its pattern's date in each of its years that isn't left out or retracted, and no other. That's the fixed date, the right weekday of the month, or the right number of days from a Sunday between 22 March and 9 May (share/yearly.stet). | That this Sunday is Easter is tested against Meeus's methods, for both churches and all 130 years. |
| A day off is within seven days of a weekend date of a confirmed holiday that asks for one, and would otherwise be a working day. Given the days that are taken, the next or nearest free one is chosen (src/days_off.stet). | That each such date gets its turn, who chooses first, the day off's name, and that no date shows a label twice. src/almanac.tests compares the labels and comparisons of generated yearly holidays with those of single ones that a plain version works out. |
| A yearly holiday leaves out exactly the years that confirmed single entries have. It's accepted exactly when it keeps a year, and any open entry that shares a date with it is a yearly one with all its dates and the same day off, which it then joins (src/entry_changes.stet). | The words of a refusal, and which entry it names. |
| Any other entry that makes sense is accepted, and so is a list of up to 500 of those. Afterward the region has an open entry for each date, with your name on it unless it was left out. Entering keeps your note, and saying the same again leaves the entry as it was. Neither entering nor correcting makes a second open entry for the same thing on the same date (src/entry_changes.stet). | Which spellings are one name is tested, on every character in Unicode and on generated names (share/entry.tests, which lists the few exceptions). So are reading pasted text, and that the note in a request is the one that's entered. The store also refuses a duplicate at run time, whatever made it. |
| A lead's confirmation, rejection or retraction is accepted exactly when the entry has the right status and still says what they saw, and it changes no other entry. The same goes for confirming several, and for retracting years, if it has a date in them. That takes away just those years, and retracts the entry exactly when none is left (src/review.stet). The compiler lets no other route call the functions that decide, apart from "Confirm it now". | That the page sends what it showed, and that a refused batch saves nothing. |
| "Confirm it now" is refused unless a lead or an admin asks, and otherwise changes nothing about what's accepted. Afterward the entry for what they typed, or for each row, is confirmed, unless it was waiting with a date or a choice of day off that they didn't type. Nothing else is confirmed, and nothing at all without the tick (src/entries.stet). What's proved above about labels and comparisons holds however an entry was confirmed. | A list's counts, the messages, who sees the box, and that a refused list saves nothing. src/confirm_now.tests also compares a region that's confirmed this way with one that went through Review. |
| A withdrawal is accepted exactly when the entry is waiting, has your name on it and still says what you saw. A correction that's accepted saves what was typed, apart from the years that it leaves out. Neither changes another entry (src/entries.stet). | Which years a correction leaves out, that a good one is accepted, and that one from an out-of-date form is refused. |
| No mutation lets anyone but a lead or an admin change a region, or confirm, reject or retract an entry. None deletes an entry, reopens a closed one, brings back a retracted year, changes what a confirmed one says, rewrites its history, or acts on it in someone else's name (src/rules.stet). | That strangers and people who have left see nothing, and who may invite, disable or give roles. That only a lead sets someone else's name is checked at run time, on every change. |
| Each change to an entry has a line in its history, each new line says what happened and when, and a rejection or a retraction has a reason. | These are rules about changes, so they say nothing of lines that an earlier build saved. |

The proofs are about calls that return, and take Stet's store at its word. Nothing about the page is proved. Its tests read back the lists, counts and pictures, and others lose replies and crash the server.

The store makes one change at a time, so a race can only choose their order. src/orders.tests compares all 5,040 orders of seven calls about one entry with a plain version. Three tests also run about a hundred races each on the simulated server, a fourth races yearly holidays, and a fifth races leads who confirm as they enter. stet calls those partly tested, since it can vary the server's own tasks in only a few ways before its time is up.

## Finding your way
- src/ is the server. Start with state.stet for the data, rules.stet and access.stet for who may do what, duplicates.stet for what joins what, and almanac.stet, days_off.stet and comparison.stet for the labels and the search.
- site/ is the page, with a file for each screen, and share/ has the types that both sides use.
- The page uses Stet's data tables, dialogs, toasts, tooltips and combobox. It leaves out tabs, since a region's sections are links with addresses of their own, and uploads, since pasted rows are read in the browser and no file is kept. The calendar, a yearly holiday's dates and the picture of past years are grids of days with nothing to sort, so they aren't data tables, and list_keys moves along only one axis.

## Putting it online
Stet's pages are experimental, and `stet doc KNOWN.pages` lists their known bugs.

For a hosting service, run `stet release --verify --target x86_64-linux-gnu` and then `stet deploy docker`, which adds a Dockerfile and out/backup. Ship everything in out/, and give it these settings. `stet doc DEPLOY BACKUPS` has the rest.
- HOST=0.0.0.0 serves other machines, and PORT is 8080 by default. HOSTS lists the names that people call it by, separated by commas, such as notes.example.com or a router's nas.lan or nas.fritz.box. The server refuses any other, apart from an address or a local name such as localhost.
- STET_BEHIND_PROXY=https says that a proxy in front of it handles TLS. With no proxy, as on a local network, set it to `none`. Passwords and cookies then travel unencrypted.
- DATA is the folder that it saves in, which has to be on a disk that lasts. After the first start, set DATA_THERE=1, so that it won't start empty if that disk is missing. Back it up with `out/backup --from FOLDER --to NEW_FOLDER`, and never with cp.
- ADMIN_EMAIL and ADMIN_PASSWORD add an admin. Use an address that's yours, since its mail can reset the password. If no admin can sign in, a new address adds another.
- SMTP is the mail relay's HOST:PORT, and SMTP_LOGIN is user:password@HOST if it needs a login. MAIL_FROM is the sender's address, and SITE_URL is where a mail's links lead.

This build opens the data of those from before yearly holidays, but going back to one takes a backup, so make one first.

Earlier builds told apart some names that this one doesn't, such as "¡Reyes!" and "Reyes", or two that differ by an invisible character. If your data has two open entries for what's now the same thing, or two regions with what's now the same name, this build won't start, and its log gives their ids. Nothing is changed, so run the earlier build, have a lead reject or retract one entry at /entries/ID or rename one region at /regions/ID/settings, and deploy again.
