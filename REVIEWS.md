# Reviews

The four bugs below have since been fixed, and an earlier last day is now asked about. The owner has settled the other questions as built.

## 2027-01-09, after merging was added (00934f1)

I read the code, and drove the built page in Chromium with real keys and clicks. I tried odd and repeated CSV files, merges with notes and remembered rows, amendments, a split, double clicks, two tabs, full storage, damaged backups and 30,000 periods. On 1,200 generated histories under generated rules and amendments, the downloaded totals and vesting matched my own count of each day, both before and after a merge.

Each case below has the usual rules, and is counted to 2027-01-09.

### Bugs, worst first

**1. After a save has failed, Undo erases what another tab has saved since.**

- Input: Ann works at 100% at the Library from 2020-01-01, and the register is open in two tabs. In the first, import a return that's too large to save. Mine had 35,000 rows: 3,500 members, each with ten years like `M-1,Person 1,work,Library,2010-01-01,2010-12-31,100,,Return 2010`. The page warns that it couldn't save. In the second tab, give Ann work at 100% at the School from 2010-01-01 to 2019-12-31. That's saved, and after a reload she has 6,218 days. Go back to the first tab, and press Undo or Ctrl+Z.
- Right: Ann keeps the School period. README.md says that Undo "is forgotten … when another tab makes a change".
- Seen: Undo is still offered. It takes the School period out of the saved register and out of both tabs, and Ann has 2,566 days. The warning goes, and neither tab says that anything was lost. Redo doesn't bring the period back, and the second tab has no Undo.
- Any failed save will do: a one-row import into storage that was already full did the same. Until that Undo, the first tab doesn't show the other's changes. Nor does it save its own, even once there's room, though it goes on warning.

**2. A new amendment drops a rule that the clerk typed, when its first day is changed.**

- Input: vesting is after 5 years, and an amendment from 2026-07-01 makes it 3. Ann works at 100% from 2024-01-01. Press Add amendment, type the first day 09/01/2026, and change "A member is vested after" from 3 to 5. The preview marks Ann "No longer vested". Now click the month and type `10`, to make it 10/01/2026. Save.
- Right: the rule stays 5, and Ann is expected to vest on Dec 29, 2028. README.md says that it's "the rules that the clerk hasn't changed" that follow the first day. Both days are under the same set of rules, too.
- Seen: the field goes back to 3 with no message, and the preview follows it. The amendment is saved as "Changes nothing", and Ann is vested from Dec 30, 2026.
- It also happens if whole dates are picked: 2025-01-01, then 2015-01-01, then 2025-01-01 again, with the 3 years in force from 2020. A typed value that no other set has, such as 4, was kept.

**3. A double click on Reopen deletes a second finding's note.**

- Input: for all of 2020, the Library reports Ann at 60% and at 80%, and the School at 100%. Give a note to each of her two findings, the conflict and the overbooking. On the Worklist's Explained tab, double-click the first Reopen. My clicks were 150 ms apart.
- Right: one finding is reopened, and the other keeps its note. That's what happens when a member's two findings begin on different days, and a double click on Remove takes just one period or employer.
- Seen: both are reopened, and both notes are gone. The page says "Put back on the worklist" once, and one Undo brings back only one note.

### For the owner to decide

README.md names or allows each of these. I tried them, and each can leave someone's service wrong with nothing open on the worklist. Unless it says otherwise, Ann has a job at 100% at the Library from 2019-01-01, with no last day.

1. **Only the latest disputed last day is asked about.** One return ends her job on 2020-06-30, and another has a rehire for all of 2023. The question about 2020 gives way to one about 2023. Once that's accepted the worklist is empty, and she's vested with 1,826 days, of which 914 are between her leaving and her rehire. Should the earlier end be asked about next?
2. **A last day at another percent is never asked about.** A return gives 80% from 2019-01-01 to 2020-06-30. Choosing it as right leaves her working at 100% from the next day on, with 2,931 days and no warning.
3. **Nor are two different last days.** Reports from 2019-01-01 to 2026-12-31, and to 2020-06-30, give 2,922 days and no finding.
4. **A merge can clear an unanswered last day.** The Library also reports her job as ending on 2020-06-30, and the Libary has her at 100% from the next day. The merge's preview says "Nobody's service or vesting would change", and then both her findings are gone. A choice between reports is refused for doing that. Should the preview name the findings that would go?
5. **Removing a misspelled employer forgets the clerk's correction.** With her job at 60%, import the same job under "Libary" from 2024-01-01, and remove that period and then the Libary. The same return files it again, and adds 442 days of benefit service. The preview does name the new employer.
6. **Names that look the same can be two employers.** "City Library" with two spaces, or with a no-break space, is a new employer, so a job at 60% earns whole days. The preview, the Employers screen and the merge form all show both as "City Library".
7. **An import takes some doubtful rows as they come.** A percent of `0.6` is 0.6%. Two posts at 40% with the same employer and dates are filed as one, and the second is called "already on record". If the column is headed "full name" and not "name", Bob's row goes on Ann's record when it has her number. A file whose last cell was cut from `100` to `10` is filed at 10%.
8. **An old return adds a renumbered member again,** with the same name and service, so the list has her twice.

Large imports are slow with many employers, and the page waits meanwhile. With 30,000 rows, the preview and the save each took about 4 s for 20 employers. For 400 they each took 10 to 12 s, or 20 to 38 s if the names had an accent.

## 2027-01-09, a second look at the same code (ab31aeb)

I drove the built page in Chromium, where the last review hadn't: shortcuts and Back with a form open, bad dates and numbers in the forms, the Rules screen in two tabs, odd member numbers, ragged CSV files, the years 1900 and 2199, other locales and time zones, the print layout, double taps on a phone, and one member with 2,000 periods. On 300 generated histories under generated rules and amendments, each milestone's date matched my own count of each day, as recorded and at full time. So did the sums of the stretches' table. I didn't try the three bugs above again, and no code has changed since.

Each case below has the usual rules, and is counted to 2027-01-09.

### One bug

**Ctrl+Z in the Rules form takes back a saved period unseen, and Adopt rules then loses it for good.**

- Input: Ann works at 100% at the Library from 2019-01-01. Add work at 100% at the School from 2010-01-01 to 2018-12-31, which gives her 6,218 days. Open Rules, and press Remove on the milestone "Early retirement". Press Ctrl+Z to get the milestone back. Then press Adopt rules.
- Right: Ann keeps the School period, or the page says that it has gone. The clerk was taking back an edit to the form, and in that form's text fields the same keys leave the register alone.
- Seen: the milestone stays removed, and not a word on the screen changes, so the keys seem to have done nothing. But the School period is out of the saved register, and Ann has 2,931 days, with no finding. Once the rules are adopted, neither Undo nor Redo brings it back.
- It's the same after changing a choice such as "Transfers count toward". If the last change was an import, the whole return goes. In the period's dialog, Ctrl+Z did no harm.

### For the owner to decide

README.md names or allows the first five, and doesn't mention the last. In each, nothing is open on the worklist.

1. **A leave with no last day outlasts the return to work.** Ann works at 100% at the Library from 2019-01-01, and has parental leave from 2020-01-01 with no last day. A later return has her at 100% there from 2021-01-01. She's still "On leave", with 730 and 365 days, and never vests. Should work that begins during an open leave be asked about?
2. **Single days earn five times the eligibility of the same job as a percent.** Every Monday from 2021-01-04, each reported as a day at 100%, gives 2,192 days for 314 worked, since each gap is bridged. She's vested from Jan 5, 2026. Reported as 20%, it gives 439.4 days, and vesting in 2045.
3. **A weekend between two reports starts a leave's limit again.** With the job in case 1, medical leave from 2022-07-04 to 2023-06-30 leaves her 2,749 days of eligibility. Reported as up to Friday 2022-12-30 and from Monday 2023-01-02, it leaves all 2,931, and she vests six months sooner.
4. **An old note hides a new finding about another employer.** The Library and the School each report 100% for all of 2020. Note "School row is a mistake", and remove that period. Then import 100% at the Hospital for 2020. That overbooking arrives already explained, by the note about the School.
5. **An import can file leave or a transfer as work.** A row of the kind `work` with the reason `personal` earns full credit, though a reason with no kind is refused. And if the column is headed "type" and not "kind", it's ignored. A transfer at 40% from 2010-01-01 to 2018-12-31 was then filed as a job, and gave 0 days in place of 3,287 and 1,314.8. The preview did list its fund as a new employer.
6. **The CSV of everyone's service alters some member numbers.** `001043`, `12-345` and `2019/044` are each written with a `'` in front, and `1042` isn't. That stops a spreadsheet from changing them, but a program that matches on the number won't find those members.

On a printed record 720 pixels wide, the date under "Next milestone" runs over the edge of its box.
