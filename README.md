# The Calendar of Odd Days

This is a web app for an energy desk, whose weather analysts need to know when demand changed for reasons other than weather. They enter each region's holidays, school breaks and one-time disruptions, and a desk lead confirms them. The app then labels every date, including the bridge days between a holiday and a weekend. Pick a coming day, and it gives the past days with the same labels, nearest in the year first, and says why each of the others was left out.

## Your first comparison
Start the server from this folder.

    ADMIN_EMAIL=you@example.com ADMIN_PASSWORD=a-long-password stet run

1. Open http://127.0.0.1:8080, and sign in with that address and password.
2. Press "Add a region". Name it Bavaria, and leave its weekend as Saturday and Sunday. Choose the time zone Europe/Berlin, set "Records begin" to 1 January 2022, and press "Add region".
3. Press "Paste a list", and paste in all of sample/entries.csv. It has Bavaria's holidays from 2022 to 2027, with made-up school breaks and disruptions. Tick "Confirm it now", and press "Enter 107 rows".
4. Press "Compare", and set the date to 7 May 2027.

That's the Friday after Ascension Day, so it's labeled "Working day" and "Bridge day". It has nine comparison days, which are the earlier bridge days that had no school break or disruption. In US English they read:

| Date | In the year |
|-|-|
| Fri, May 10, 2024 | 3 days later |
| Fri, May 2, 2025 | 5 days earlier |
| Fri, May 15, 2026 | 8 days later |
| Fri, May 27, 2022 | 20 days later |
| Fri, May 30, 2025 | 23 days later |
| Fri, Jan 7, 2022 | 120 days earlier |
| Mon, Oct 2, 2023 | 148 days later |
| Fri, Oct 4, 2024 | 150 days later |
| Mon, Oct 31, 2022 | 177 days later |

Every other past day is under "Left out", with its reason. Press "Only disrupted 1" there to see the bridge day of 19 May 2023, which was "Disrupted by Rail strike (made up)". You'll get the same answer once 7 May 2027 has passed, since a day is only ever compared with earlier ones.

## Using it with a desk
Invite your colleagues from People. `stet run` prints each invitation's link instead of mailing it. Admins give out roles, and can demote or disable each other.

What an analyst enters waits in Review, and counts for nothing until a lead confirms it. A lead can skip Review by ticking "Confirm it now", in Add an entry or Paste a list.

To enter a holiday once for all its years, tick "It comes every year" in Add an entry. It can be a fixed date, a weekday of a month or a count of days from Easter. A fixed date can also give a day off when it falls on the weekend.

NOTES.md has the rest of the rules.

## What's proved, and what's only tested
A proof covers every input, and a test covers only those that it tries. To check both, run `stet prove --thorough` and then `stet test --thorough --scripts`. They need Node 22.15 or later, Python 3 and Chromium.

### The brief's rules
These are proved of the server.
- **A comparison day has exactly the chosen day's labels in the same region, and no confirmed disruption.** It's also in the past (src/comparison.stet, src/results.stet).
- **Unconfirmed entries never affect results.** Labels and comparisons come from all of the region's confirmed entries, and from no others (src/access.stet).
- **Two analysts who enter the same holiday for the same date and region produce one entry.** A correction can't make a second one either, and the store also checks that on every change (src/entering.stet, src/correcting.stet).
- **Every date has the right labels.** It's a working day, a weekend day, a bridge day, a holiday or in a school break exactly when the region's weekend, confirmed entries and days off make it one (src/almanac.stet).
- **Days come nearest in the year first, with reasons for those left out.** Every day that's searched is listed once. Of two that are equally near, the more recent comes first (src/comparison.stet).

Those rules rest on four things that are only tested.
- **Which spellings count as one name** decides both which holidays match and which entries are duplicates. The tests try every character in Unicode (share/name_keys.tests).
- **Today's date in a region** decides which days are past. It's tried at midnight in four time zones.
- **Nothing about the page is proved,** including how it reads pasted rows, and that it sends what it showed. Its tests read back the screens, delay and lose replies, and restart the server.
- **The wording** of labels, reasons, refusals and messages isn't proved either.

All the proofs are about calls that return, and they trust Stet's store. A query that's added later needs a claim of its own.

### More about results
- The server is proved to send the comparison for the region and day that were asked about, with the right counts. The download has all of it, each page has an unbroken run of it, and each day in the picture of past years is at its right distance. Which days a page or the picture has is only tested, and so are the notices above the lists.
- The calendar is proved to have every date from 1970 to 2099. Each day there, or among the coming odd days, has just its own labels and disruptions. It's only tested which days are listed as coming up, and that no date shows a label twice.
- A yearly holiday is proved to give its pattern's date in each of its years that isn't left out or retracted, and no other dates. That its Easter Sunday is the real one is only tested, for both churches and all 130 years.
- Any day off is proved to fall on what would otherwise be a working day, within seven days of a confirmed holiday that's owed one. The search for the next or nearest free day is proved too. It's only tested that each day off that's due is given, on that day and under the right name, and which of two holidays chooses first.
- Review's cautions and the bridge days that it foresees are only tested. So is the rule that a pile of unconfirmed entries can't make a result run out of memory.

### More about entries
- It's proved that a single entry with a name and valid dates is accepted in any region, and so is a list of up to 500. Each then has a waiting or confirmed entry with your name on it. Entering keeps your note, and saying the same again changes nothing, though it's only tested that the note comes from your request.
- It's proved which years a new yearly holiday leaves out, and whether it joins another or is refused. Which entry a refusal names is only tested.
- It's proved that a correction saves what was typed, apart from any years that it leaves out, and changes no other entry. Those years are only tested, and so is accepting a good correction and refusing an out-of-date one.
- It's proved that a lead can confirm, reject or retract an entry exactly when it has the right status and still says what they saw, and that no other entry changes. Likewise, you can withdraw exactly when it's waiting, has your name on it and still says what you saw. Retracting years takes away just those years, and the entry goes with the last.
- It's proved that only a lead or an admin can use "Confirm it now". It confirms what they typed and nothing else, and never a yearly holiday that gives more than they typed. A list's counts are only tested, and so is the rule that a refused list or batch saves nothing.
- It's proved that only a lead or an admin changes a region or decides an entry. Nobody can delete an entry, reopen a closed one, bring back a retracted year, change what a confirmed one says or act on one in someone else's name. Each change that this build makes adds a true line to a history that's never rewritten, and a rejection or a retraction has a reason (src/rules.stet).
- It's only tested that strangers and people who have left see nothing, and who may invite, disable or give roles. That only a lead sets someone else's name is checked on every change.
- What happens when people act at the same time is only tested. src/orders.tests tries all 5,040 orders of seven calls about one entry. Five more tests run races on the simulated server, and stet calls those partly tested, since it has time for only a few orders.

## Known limits
- A pasted row is one line, so a list is refused if a spreadsheet's cell has a line break in it.
- A minus sign can't be told from a hyphen, and both are ignored in a name. So "Eid -1" and "Eid 1" are one name, though "Eid +1" is another. Use words, such as "Eve of Eid", if you need both.
- If a colleague makes an entry yearly, or single, while you're correcting its date or pattern, "Keep mine" or "Use theirs" can leave a form that's refused with "Only a holiday can be yearly". Untick "It comes every year" to get out of it. Nothing is lost.
- On Compare, "Choose a date from 1970 to 2099." stays under a good day that's chosen from Coming up or by a link. The right day is compared, and the message goes when you next type a good date or press an arrow.
- The Name field is slow in a region with 50,000 entries, and a comparison runs out of memory with 500 confirmed disruptions that each last all 130 years.
- The calendar and the list of entries download all of a region's entries, and stop loading somewhere between 200,000 and 350,000. Thousands of different notes on waiting entries would do the same to Review.

## Finding your way
- src/ is the server. Start with state.stet for the data, and with access.stet and rules.stet for who may do what. Entries are changed in entering.stet, entering_lists.stet, correcting.stet and deciding.stet, and twins.stet and duplicates.stet work out what joins what. The labels and the search are in almanac.stet, days_off.stet and comparison.stet.
- site/ is the page, with a file for each screen.
- share/ has what both sides use, such as an entry's types and the keys that tell names apart.
- Each .tests file has one subject. The helpers that they share are in src/helpers.tests and share/examples.tests.

The page uses Stet's data tables, dialogs, toasts, tooltips and combobox. It leaves out tabs, since a region's sections are links with addresses of their own, and uploads, since pasted rows are read in the browser and no file is kept. The calendar, a yearly holiday's dates and the picture of past years are grids of days with nothing to sort, so they aren't data tables, and list_keys moves along only one axis.

## Putting it online
Stet's pages are experimental, and `stet doc KNOWN.pages` lists their known bugs.

For a hosting service, run `stet release --verify --target x86_64-linux-gnu` and then `stet deploy docker`, which adds a Dockerfile and out/backup. Ship everything in out/, and give it these settings. `stet doc DEPLOY BACKUPS` has the rest.
- HOST=0.0.0.0 serves other machines, and PORT is 8080 by default. HOSTS lists the names that people call it by, separated by commas, such as notes.example.com or a router's nas.lan or nas.fritz.box. The server refuses any other, apart from an address or a local name such as localhost.
- STET_BEHIND_PROXY=https says that a proxy in front of it handles TLS. With no proxy, as on a local network, set it to `none`. Passwords and cookies then travel unencrypted.
- DATA is the folder that it saves in, which has to be on a disk that lasts. After the first start, set DATA_THERE=1, so that it won't start empty if that disk is missing. Back it up with `out/backup --from FOLDER --to NEW_FOLDER`, and never with cp.
- ADMIN_EMAIL and ADMIN_PASSWORD add an admin. Use an address that's yours, since its mail can reset the password. If no admin can sign in, a new address adds another.
- SMTP is the mail relay's HOST:PORT, and SMTP_LOGIN is user:password@HOST if it needs a login. MAIL_FROM is the sender's address, and SITE_URL is where a mail's links lead.

### Upgrading
Make a backup first, since going back to an earlier build may need it.

If the new build won't start, and its log gives the ids of two entries or two regions, it counts their names as the same. Nothing has been changed. Run the earlier build, have a lead reject or retract one entry at /entries/ID or rename one region at /regions/ID/settings, and deploy again.
