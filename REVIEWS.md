# Reviews

Each review is as it was written. The first one's bug 4 and the second one's bug 3 are among README.md's known limits, and the other bugs are fixed. The owner has decided all of their questions, and NOTES.md has the answers.

## 9 January 2027, at e798af1
This found four bugs. The first two can give an analyst a wrong comparison day, though both take unusual text.

### What was tried
- On the built server, 9,000 random steps in 150 regions were compared with a separate model written from NOTES.md. They entered, confirmed, rejected and retracted single and yearly entries, with every weekend. What joined or was refused, the labels, the days off, the foreseen bridge days and the comparison days all agreed, and the entries and comparisons were the same after `kill -9`.
- Strangers, a disabled analyst and a lead who acts on an admin were refused. In 100 races of six calls, each holiday made one entry and was confirmed once.
- The first and last days of the almanac, 29 February, odd time zones and odd addresses. A comparison over 37 years took 0.3 s with 5,000 disruptions, and 6 s with 50,000. Review took 1.5 s with 1,000 yearly holidays in a region.
- On the page: "Confirm it now" with a lost, late or repeated call and a restart; decisions and corrections while a colleague changes the entry; half-filled forms after a reload; odd pasted text; four other languages; and a phone's width.
- Not tried: opening an earlier build's data, a real mail relay, and the 200,000 entries at which NOTES.md says that screens stop loading.

### Bugs, worst first
Each starts with an empty region whose weekend is Saturday and Sunday, and whose records begin on 1 January 2022.

**1. Holidays whose names differ by a plus or a minus sign are taken for one.**
- Input: confirm the holidays "Eid -1" on 2025-06-05 and "Eid +1" on 2027-05-18, for the day before the feast and the day after it. Compare 18 May 2027.
- Right answer: no comparison day, with 5 June 2025 left out as another holiday. SPEC.md asks for exactly the same labels, and NOTES.md says that symbols count in a name. A plus sign is a symbol, and isn't punctuation.
- What it did: it offered Thursday 5 June 2025. Review didn't caution that "Eid +1" is a new name. `+ − < > = $ ~ ^ |` are all ignored, while `± × ° €` count. So "Storm <5°" and "Storm >5°" on one date also became one entry.

**2. Two stray quotation marks in a pasted list swallow the rows between them, and the list is accepted.**
- Input: paste these rows, which use ditto marks, tick "Confirm it now" and enter them. Compare 24 January 2028.

      disruption, Rail strike, 2024-01-10
      disruption, ", 2024-01-24
      disruption, ", 2024-03-07

- Right answer: the list is refused, as it is with one such mark. NOTES.md says that if any row is wrong, none is entered.
- What it did: it reported no problem, and confirmed two entries. The second is on 7 March, and is named ", 2024-01-24 disruption,". Nothing was entered for 24 January 2024, and it was offered as a comparison day. The only signs were that name in the preview, and "Enter 2 rows" on the button.
- The rows `disruption, "Ciaran, 2023-11-02`, `disruption, Strike, 2023-11-16` and `disruption, Snowfall 12", 2023-12-02` likewise became one entry, so the good row in the middle was lost too.

**3. Review wrongly says that a single day off won't match another year's.**
- Input: confirm a yearly "Christmas Day", 25 December from 2023, with the next free day off. Enter the single holiday "Christmas Day (observed)" on 2022-12-26, and open Review.
- Right answer: no caution about its name, since it's just the name that matches the yearly holiday's days off.
- What it did: it said "No confirmed holiday here has this name, so it won't match another year's." Once confirmed, it was the comparison day for 27 December 2027. A lead who believes the caution will reject or rename a correct entry.

**4. "Keep mine" can leave a correction that can't be saved as it's shown.**
- Input: a single holiday on 2027-05-06 is waiting. A lead opens Correct, and types 2027-05-08. Meanwhile its author corrects it to a yearly holiday. The lead presses Save, "Keep mine" and Save.
- Right answer: the form shows the lead's date, or saves what it does show.
- What it did: the form showed the yearly holiday and no Date field, and was refused with "Only a holiday can be yearly, and it then has no date of its own." Unticking "It comes every year" gets out of it, and nothing is lost. With the two changes swapped, "Use theirs" is refused in the same way.

### For the owner to decide
The app does each of these as its notes or its code intend, but each was tried and could hurt an analyst.

- **Should a year that's left out still get its day off?** Paste and confirm the sample, and then confirm a yearly Christmas Day with the next free day off. 27 December 2032 is its day off, but 27 December 2022 and 2027 stay working days. The form says which years are left out, but not that their days off go too.
- **Should one yearly holiday silence the notice about an empty year?** With only the sample, comparing 15 June 2028 warns that no holiday has been confirmed for 2028. After that yearly Christmas Day it doesn't, though the day is Corpus Christi and is still shown as a working day.
- **Should "Confirm it now" give Review's cautions?** With a yearly "Christmas Day" confirmed, a lead pasted `holiday,Christmas,2028-12-25` with the box ticked. Nothing pointed out the other name, and that day was left with no comparison days. NOTES.md relies on the form and Review to point it out, and this way passes neither.
- **Should the download mention waiting disruptions?** With a storm on 14 April 2026 waiting, the download for 14 April 2027 begins with that day, marked as fit. You've decided this already, and it's listed only because the file gives no hint.

## 9 January 2027, a second review, at 613e954
This looked where the first didn't, and found three bugs, all in choosing the day on the Compare screen. None loses data. The code hasn't changed since the first review, so its four still stand.

### What was tried
- The built server in Chromium, with real keys and clicks and a delayed network: half-typed dates, double clicks, Review's list moving under the pointer, Back between regions, a second account in one browser, far time zones, the download, and a paste of 20,000 rows.
- Data from two earlier builds (f949870 and 515461e) opened with the same entries, histories, comparisons and people. Going back was refused, and so were names that have become duplicates, as README.md says. A log that was cut short or damaged was refused, and so was a second server on the same folder.
- Invitations and resets through a local mail relay, with bad addresses among good ones, and an outage followed by `kill -9`. Inviting, deleting and disabling people of each rank.
- With 200,000 waiting entries, the server gave the list, Review and a comparison in 0.2 s each. With 50,000 in a region, typing three letters of a name took 6 s. A comparison ran out of memory with 500 confirmed disruptions that each last all 130 years. No desk would have either.
- Not tried: a relay with TLS or a login, out/backup, and any browser but Chromium.

### Bugs, worst first
Each starts on Compare for 14 April 2027, in US English, in a region that has the sample confirmed.

**1. On a slow connection, typing a date compares a different day.**
- Input: delay replies by 200 ms, as in Chromium's network throttling. Click the month in "Day to compare", and type `10032028` with 150 ms between the keys.
- Right answer: the comparison for Tuesday 3 October 2028, which is what was typed. The same keys give that with no delay.
- What it did: the field changed while it was being typed in, and ended as 10/31/0028. The screen gave the comparison days for Sunday 31 October 2027, with no message. After Tab, the field read 10/31/2027, as if that had been typed. The heading does name the day that was compared.
- It went wrong whenever the delay was longer than the gap between keys, with delays from 150 to 500 ms. Sometimes it kept the day and lost only the year, giving 3 October 2027.

**2. On a slow connection, "The day after" loses presses.**
- Input: delay replies by 300 ms, and press "The day after" seven times, 200 ms apart.
- Right answer: 21 April 2027, as it is with no delay.
- What it did: it stopped at 18 April.

**3. A good date is shown with "Choose a date from 1970 to 2099."**
- Input: with no delay, type `12252127` in "Day to compare", and leave the field. Then press "May 7 · Bridge day" under Coming up.
- Right answer: 7 May 2027 with no complaint.
- What it did: it compared 7 May 2027, and kept that message in red under the field.

### For the owner to decide
The app does each of these as its notes or its code intend, but each was tried and could hurt an analyst. The region's weekend is Saturday and Sunday.

- **Should a lead be told when an entry would move a day off?** Confirm a yearly Christmas Day with the next free day off. Then enter that day off by hand under another name, as "Christmas Day (substitute day)" on 2027-12-27. Once that's confirmed, Tuesday the 28th becomes "Christmas Day (observed)", though people work then. The form didn't say that the 27th was a holiday already, and Review said only that the name is new.
- **Should a single holiday be lost with the yearly one that it joined?** Ann enters Liberation Day for every 5 May, which is wrong, and Bo enters it for 2025 alone, which is right. Nothing records which date Bo typed. When Ann withdraws, Review shows "5 May, 2022 to 2099" as "Entered by bo". When a lead rejects that, Bo's holiday goes too, and 5 May 2025 is offered as a working day.
- **Should a pasted row be refused if its name is a date?** `disruption, 2024-01-24, 2024-01-29` lacks its name, but is accepted as one day, 29 January, named "2024-01-24". The 24th was then offered as a comparison day. Only the preview shows it.
