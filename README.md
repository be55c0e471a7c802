# The Calendar of Odd Days

An energy desk's shared almanac of holidays, school breaks and one-time disruptions. Analysts enter them, a desk lead confirms them, and the app labels every date, including the bridge days between a holiday and a weekend. Pick a coming day, and it gives the past days with the same labels, nearest in the year first, and says why each of the others was left out.

NOTES.md has the rules, and the questions that the brief left open.

## Starting it
    ADMIN_EMAIL=you@example.com ADMIN_PASSWORD=a-long-password stet run

Open http://127.0.0.1:8080 and sign in. Add a region, and invite the desk from People. `stet run` prints each invitation's link instead of mailing it. Admins give out roles, and can demote or disable each other.

To try it with some data, add a region whose records begin on 2022-01-01, put sample/entries.csv into Entries → Paste a list, and confirm the rows in Review. They're Bavaria's holidays, with made-up school breaks and disruptions.

The checks are `stet prove --thorough` and `stet test --thorough --scripts`, which need Node 22.15 or later, Python 3 and Chromium.

## What's proved, and what's only tested
| Proved | Only tested |
|-|-|
| Every comparison day has exactly the chosen day's labels and no confirmed disruption. Every day that's searched is either offered, or left out with at least one reason, and each reason is true (src/comparison.stet). | Working out today's date in the region, putting the reasons into words, and paging the lists. |
| Comparison days are sorted by their distance in the year. | Measuring that distance, the order of ties, and the order of the days left out. The whole search is compared with a plain version. |
| Every date has a label, and is a working day, a weekend day, a bridge day, a holiday or in a school break exactly when the region's weekend and almanac make it one (src/almanac.stet). | Copying an entry's dates and name into the almanac. |
| A region's almanac has all of its confirmed entries and no others, so an unconfirmed one leaves it as it was. | That each screen's labels and results come from that almanac alone. |
| Entering something that's already waiting or confirmed adds no entry, and leaves your name on the one that's there (src/entry_changes.stet). | Which spellings count as one name. That a correction can't make a duplicate is checked on every change, by the store. |
| No mutation lets anyone but a lead or an admin change a region, or confirm, reject or retract an entry. None deletes an entry, reopens a closed one, changes what a confirmed one says, rewrites its history, or acts on it in someone else's name (src/rules.stet). | That a decision from an out-of-date screen is refused, and that strangers and people who have left see nothing. |

Nothing about the page is proved. Its tests read back the lists, counts and pictures, and others have several people act at once, lose replies and crash the server.

## Finding your way
- src/ is the server. Start with state.stet for the data, rules.stet and access.stet for who may do what, and almanac.stet and comparison.stet for the labels and the search.
- site/ is the page, with a file for each screen, and share/ has the types that both sides use.
- The page uses Stet's data tables, dialogs, toasts, tooltips and combobox. It leaves out tabs, since a region's sections are links with addresses of their own, and uploads, since pasted rows are read in the browser and no file is kept. The calendar and the picture of past years are grids of days with nothing to sort, so they aren't data tables, and list_keys moves along only one axis.

## Putting it online
Stet's pages are experimental, and `stet doc KNOWN.pages` lists their known bugs.

For a hosting service, run `stet release --verify --target x86_64-linux-gnu` and then `stet deploy docker`, which adds a Dockerfile and out/backup. Ship everything in out/, and give it these settings. `stet doc DEPLOY BACKUPS` has the rest.
- HOST=0.0.0.0 serves other machines, and PORT is 8080 by default. HOSTS lists the names that people call it by, separated by commas, such as notes.example.com or a router's nas.lan or nas.fritz.box. The server refuses any other, apart from an address or a local name such as localhost.
- STET_BEHIND_PROXY=https says that a proxy in front of it handles TLS. With no proxy, as on a local network, set it to `none`. Passwords and cookies then travel unencrypted.
- DATA is the folder that it saves in, which has to be on a disk that lasts. After the first start, set DATA_THERE=1, so that it won't start empty if that disk is missing. Back it up with `out/backup --from FOLDER --to NEW_FOLDER`, and never with cp.
- ADMIN_EMAIL and ADMIN_PASSWORD add an admin. Use an address that's yours, since its mail can reset the password. If no admin can sign in, a new address adds another.
- SMTP is the mail relay's HOST:PORT, and SMTP_LOGIN is user:password@HOST if it needs a login. MAIL_FROM is the sender's address, and SITE_URL is where a mail's links lead.

Earlier builds kept two entries for names such as "¡Reyes!" and "Reyes". If your data has such a pair that's still open, this build won't start, and its log gives their ids. Nothing is changed, so run the earlier build, have a lead reject or retract one of them at /entries/ID, and deploy again.
