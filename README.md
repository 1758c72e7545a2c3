# Pension Service Record

A register for pension clerks, which turns overlapping jobs, part-time spells, unpaid leave and transfers into credited service under a fund's own rules. It runs in the browser with no server, and all that's entered stays there. It's written in Stet, whose pages are experimental, and has been tried only in Chromium.

    stet run --watch    # serves it at http://127.0.0.1:8080, and needs Node 22.15 or later

It opens on an invented fund. Look round that, and then press **Start my own register**.

- **Members** lists everyone's service. Open a record to add, correct or split periods, see why each stretch earns what it does, and see when each milestone falls, at today's hours or at others. **Import a return** reads an employer's CSV file.
- **Worklist** gathers gaps and reports that contradict each other. Choose the report that's right, accept a last day, or explain the finding in a note.
- **Employers** lists who reports to the fund. Rename one, or merge two that are really one.
- **Rules** has the fund's rules for part time, leave, transfers, breaks and milestones, and the amendments that change them from a given day. It shows whom a change would affect before it's saved.
- **Counted to**, in the top bar, gives every total as of another day. Beside it are Undo, and a menu with backups and a CSV of everyone's service.

## The rules that it keeps

These are proved, for every history and every choice of rules, with any number of amendments. Each day goes by the rules in force on it, and a gap by those on its first day. The proofs don't rule out a panic, which stops a count or a change with an error.

A *stretch* is a run of days that earn the same credit for the same reason. A *gap* is a run of days with nothing on record, after the member's first period, and a *break* is a gap that's long enough to put unvested service at risk. A *finding* is an item on the worklist.

The rules take each employer or fund as it was filed. So a job that's filed under two spellings counts as two jobs, until those employers are merged.

**Counting** (service/)

- **No calendar day earns more than one day of credit.** Each day since the record began is in just one stretch, which has just what the periods report for that day. No stretch earns more than a day for each of its days, and neither total is more than the days since the record began.
- **Splitting a period in two never changes the total,** or any stretch, forfeiture or finding. Nor does the order in which periods were entered.
- **Eligibility is kept apart from benefit service.** Each total is the sum of its own credit since the last forfeiture. A gap never adds to the benefit, benefit service is never more than eligibility, and the rule for overlapping jobs has no bearing on a day's eligibility.
- **A day earns just what its jobs and transfers add up to.** For eligibility, the jobs' shares are added up, and make a whole day if they reach the fund's threshold. A transfer that counts makes a whole day by itself. The benefit is the sum of the shares or the largest, as the fund chooses, up to a day. An employer or fund that reports a day more than once is counted once, at its lowest share. A job that isn't on leave always earns at least that.
- **Leave and transfers count as the fund's rules say.** Leave suspends only the job that it's from, and the least generous reason counts. A day of leave is past its limit just when the unbroken spell so far is longer than the limit in force that day.
- **A gap is judged whole.** It's bridged just when it's short enough and the member is back. It forfeits just when it's a break, the member isn't vested, and the fund's rule says so. So vested service is never forfeited, and nor is any service by a shorter gap.
- **A member vests on the first day by whose end their eligibility meets the vesting period then in force,** but never during a gap.
- **Both totals and the day of vesting are just what a count of each day gives,** wherever the stretches are cut (service/tally.stet).
- **Counted to any day before an amendment begins,** the totals, each stretch and who is vested are the same with it as without it.
- **Once a member is vested, no amendment that begins later, and no break, takes their vesting or the service that they've earned.** The day of vesting stays, and neither total falls as time goes on. Changing their periods, merging employers or correcting earlier rules can still undo it.
- **An amendment that repeats the rules before it changes no total, nor the day of vesting.** That it moves no other milestone is only tested.

**The worklist** (service/findings.stet)

- **It has every gap between two periods that's longer than the fund's limit,** and no other. The time since a member's last period isn't listed, even if it has forfeited their service.
- **It asks about every day for which one employer or fund gives two shares, or two reasons for leave.**
- **A job or leave that's reported as ending and as still going on is found, if both reports have the same percent or reason.** An end is asked about whenever only reports with no last day run on past it, whatever begins later, but not if a like report takes over from it on the next day. Nor is it if none ran on, or some later day has fewer than did. See "A last day that's in dispute".
- **A note explains a finding just while** its figures are the same, and it has no day that the note didn't cover. Writing or withdrawing one takes no note from any other finding, even the other half of a gap that has been cut in two.

**Changes** (`apply` in records/changes.stet, which makes every change but Undo and Redo)

- **Choosing a report takes the disputed days out of the reports that contradict it,** and changes no other day or report. Each of those days keeps the chosen report.
- **No choice between reports takes an unanswered last day off the worklist while that job or leave is still reported after it.** That's checked on every choice, and one that would is refused. The review's other choices are never refused, unless the record or the rules have changed since. An import or a merge isn't checked for this, and can take such a last day off.
- **Accepting a last day changes no earlier day's reports, and no other job or leave.** Each later day loses one report of that job or leave for each that ran on past the last day. It's refused just when it's no longer on the worklist, or an earlier last day of that job or leave is open. Splitting a period first makes no difference to the totals afterwards.
- **Answering one last day, by accepting it or with a note, never takes an earlier, unanswered one off the worklist.** That the review names the earliest is only tested.
- **Choosing a report or accepting a last day withdraws that finding's note,** so it's open if it ever comes back. Other findings keep their notes.
- **A change to one member's record leaves every other member's alone.** A correction replaces just its own period, a note changes no period, and a split changes no day's reports. An import never alters or removes a period, a note or a member's details. Changing the rules, or adding, renaming or removing an employer, changes nobody's details, periods or notes.
- **An import never files a row that's remembered, and remembers each that it files.** No other change remembers or forgets one, except that removing a member or an employer forgets just theirs, a merge moves the merged employer's to the kept one, and replacing the register replaces them all. That a row which is found on record is remembered too is only tested.
- **A merge leaves each member just the periods that they'd have if the merged employer's had been entered under the kept one,** and so just those totals and findings. It removes that employer and no other, and changes no rule and nobody's details. A member who had no period with it keeps their periods and notes. It's refused if either employer has gone or has another name, and never if they're two employers and both are as they were chosen.
- **A merge keeps the note of a finding that changes only in its employer's name,** or that also loses some days. Any other finding is open, unless a note on the record already covers it. That a note keeps its words is only tested.
- **Adding, correcting, redating or removing an amendment alters no other set of rules,** and nothing that has no date. Correcting the original rules alters no amendment. A change to an amendment is never refused if its day is free and in range, and it's still as the clerk saw it.
- **A change to a period, a note, an amendment, a member's details or an employer's name is refused if that has changed since the clerk saw it,** as in another tab. That each form passes on what it showed, and that a tab has the other's latest changes, are only tested. Removing a member or replacing the register isn't checked in this way.
- **No period names an employer that isn't on the register,** and a change that's refused leaves the register as it was.

The proofs stop at the ledger, the findings and `apply`. The rest is only tested:

- The dates of the other milestones, the period that the Vesting milestone gives, and that no rule about the benefit changes a whole history's eligibility. The dates and both totals are compared with a separate count that's made a day at a time, on generated histories. Its threshold, vesting period, gaps and each kind of leave's limit are generated too, with up to four amendments.
- Findings of overbooked jobs, overlapping transfers and leave with no job, that a contradiction is one finding for as long as it lasts, and which reports a review shows. These are compared with a separate search of each day.
- That it's a rehire's own report that stays when a last day is accepted. That's tried on generated records, and on small ones with four like reports.
- That a form or an import files what was written, which rows are the same or are on record, with or without a split, and which entries are refused. That every row is filed, on record or named as left out, and that a return which is sent again changes no period, are tried on generated runs of imports and corrections. That a name in other capitals is the same employer or fund, and whom a former or merged name means, are only tested too.
- That a merge is refused once a third employer has been merged into either, or either has been renamed and renamed back.
- Saving, backups, the download of an unreadable register, Undo and the use of two tabs at once. That each Undo and Redo names its change, and that none erases another tab's save, are tried on generated runs, the second with saves that fail.
- That a new amendment starts as a copy and keeps each rule that was typed or chosen, and what the list says that each one changes.
- The lists of members, the preview of a rule or a merge, the CSV and all that the page shows. Page tests read back its figures, sentences and drawings.

Dates, shares and the numbers in the rules are kept in range, and amendments in order with one to a day, by their types. Those are checked at run time wherever that isn't proved.

To check it all, run `stet prove --thorough` and `stet test --thorough --scripts`.

## Amending the rules

An amendment is a whole set of the rules for part time, overlaps, transfers, leave, gaps, breaks and vesting. It's in force from its first day until the next begins, and only one can begin on a day. The fund's name, the other milestones and the worklist's limits have no date. An older register has no amendments, and counts as it did.

- A new amendment starts as a copy of the set in force on its first day. If that day is changed before it's saved, each rule that the clerk has typed or chosen keeps that value, and the others follow the day. One that's redated later keeps its own. Changing one set never alters another, so a correction that should last has to be made in each later set too.
- **Correcting a set reaches back over its days,** and so can redating or removing one. That can undo someone's vesting, and the preview says when it would. The original rules can't be removed.
- Each day of work, leave or transferred service earns by the rules in force on it, and its stretch ends where an amendment begins. A spell of leave goes on counting its days across an amendment, and each day is held to the limit in force on it.
- A gap stays one stretch. The rules on its first day decide whether it's bridged, is a break, and forfeits.
- **A member vests on the first day by whose end their eligibility meets the vesting period then in force,** but never during a gap. So a longer period unvests nobody, and a shorter one reaches someone who's away only when they're back. The Vesting milestone gives the period that applied, or if it's out of reach, the one in force on the day counted to.
- Projections use future amendments. So the preview of any change to the rules also gives each milestone whose date would move, with both dates. A milestone that's being added or removed has only one, and isn't listed. Members whose dates alone would move come last.
- An amendment that repeats the rules before it moves no milestone's date, but still ends a stretch.

## A last day that's in dispute

The worklist asks when one of an employer's reports ends, with none like it taking over the next day, while another like it goes on with no last day. Alike means work at the same percent, or leave for the same reason. Each such end is a finding with its own note, so long as every like report that runs on past it has no last day. So a rehire doesn't hide a leaving date, and yearly returns raise only their latest end.

No credit changes until the clerk accepts the last day, which ends the like reports that ran on past it. One that began later, as for a rehire, stays. Or the clerk leaves a note, and a different last day brings the finding back.

- **A last day can't be accepted while an earlier one is open among like reports.** Its review warns of that, and names the earliest. If the earlier one has a note, accepting the later one keeps the credit for the days between them.
- Accepting a last day keeps both reports. If a like job then begins on the very next day, with no last day, the question comes back. A note answers it, and accepting again would remove that job.
- **Reports at different percents, or that both have a last day, don't raise this finding.**
- Choosing a report at another percent, or for another reason, can cut a hole in the one that goes on. What follows then looks like a rehire, and the last day would no longer be asked about. So the review warns of that choice, and it's refused until that day is accepted or has a note.
- Like reports that meet are taken as one, since that's just how a split period looks. So accepting also removes a report that took over from one that ran on, and its reference with it. And each report takes over from only one: if two end on a day and one begins on the next, with no last day, that's asked about.
- For the same reason, it makes no difference which of two overlapping like reports has the last day, since a split can make the two records the same. So if a report with a last day runs on past an end, and one with none begins before it's over, that end is still asked about. Accepting it cuts the later report short, as the review says first.

## Importing a return

One bad row keeps the whole file out. That includes a known number with another name, a reason with no kind, a percent with more than two decimals, and leave whose percent is neither blank nor 100. A row with no kind and no reason is work. If none is bad, every row is filed, is already on record, or is named in the preview as left out. The parts of a split period are still one report on record, while they meet and are alike.

**An import ignores columns that it doesn't know,** with no warning. It reads number, name, kind, employer, first_day, last_day, percent, reason and reference, in any case, and with a space for the underscore. So under a heading of "type" in place of "kind", a transfer is filed as work, and under "full name" no name is checked.

**Importing a return again never undoes what the clerk did to a period.** An import remembers each row that it files or finds on record. A remembered row that's no longer on record is left out, even if it begins before a date of birth that was entered since. The clerk can still type it in.

- Rows are the same if they'd give one member the same period, whatever the reference.
- They're kept in the register, and so in its backups. Undoing an import forgets what it newly remembered, and removing a member or an employer forgets their rows. Merging an employer doesn't.
- **An older register remembers nothing until its returns are imported again.** That import still files a row whose period had already been changed or removed, so check its preview.
- A member's rows follow them to a new number. A return that still has the old number adds a new member, as its preview says.

## Merging two employers

**Merge**, on the Employers screen, moves every period of work or leave with that employer to the one that's kept, and then removes it. Overlapping reports are then one job, counted and questioned by the usual rules. Transfers and their funds aren't touched. The form says how many periods would move and what would change, and the merge is one step of Undo.

- **A merge loses no period, adds none, and changes nothing in one but its employer.** So everyone's totals and findings are just what they'd be if those periods had been entered under the kept employer. Two reports that have become the same both stay.
- **A member who had no period with the merged employer keeps their totals, findings and notes.**
- Every name that meant the merged employer means the kept one, as a former name does.
- **Its remembered rows become the kept employer's,** though removing an employer forgets them. Otherwise an old return would file again what the clerk had corrected or removed.
- A note stays with a finding that changes only in its employer's name, or that also loses some days. If two findings become one and each had a note that covers it, it has both, with " / " between them. A note whose finding had already gone isn't carried over.
- It's refused if another tab has renamed, removed or merged either employer since it was chosen. That includes merging a third employer into one of them.

## Other rules that you'd notice

- A year of service is 365 credited days. So leap days count, and 30 calendar years are 30 years and about 7 days.
- One employer's overlapping reports are one job, and the lowest counts. Enter two posts with one employer as one period with their total.
- In a return, or typed for a period, a name means the employer on the register that had it last, and the page says so, as in "Library is now City Library." A former name can still be given to another employer on the Employers screen. From then on it means that one, even in an old return. A name that was given up before the register kept them isn't known, until the employer is renamed to it and back.
- Every preview is counted to the day in the top bar, and says so if that's before today.
- A period includes its first and last days. Dates are in the years 1900 to 2199, and shares have up to two decimals. Credit is exact, and is rounded down only where it's shown as years and days.
- Leave suspends only the job that it's from, and is never a gap. Its limit is the member's, and is shared across employers: it runs over an unbroken spell with one reason, however many reports that's in. Leave with no job behind it earns nothing but still uses the limit up, and if two reasons are reported, the less generous counts.
- A transfer that counts gives whole days of eligibility. Its percentage is what it bought toward the benefit. A fund that's typed in another case takes the spelling that's on the member's record.
- Any leave or transfer on record prevents a break, even if it earns nothing, and a short gap before it is bridged.
- A short gap is bridged only once the member is back. A break forfeits service as soon as it's long enough, whether or not they come back.
- The worklist covers the whole record, whatever day is counted to. A note changes no credit, and its finding comes back if it grows or its figures change.
- The CSV of everyone's service puts `'` before a member number that a spreadsheet would alter, such as `001043`, `12-345` or `2019/044`, but not `1042`. It does the same for such a name, or one that would run as a formula. A program that matches on the number has to take that off.
- A projection looks 60 years ahead, and assumes that periods with no last day go on.
- A double click on a row's button acts on that row alone.
- Every Undo and Redo says which change it took back or made again. While the Rules form has changes that aren't adopted, their keys do nothing to the register, though their buttons still work.
- Undo goes back 30 steps, and is forgotten at a reload or when another tab makes a change. A browser has room for about 5 MB, which is some 30,000 imported periods with their remembered rows. It may clear that, so download backups.
- If a save fails, the tab warns and keeps the change. Once another tab has saved, the one that failed has no Undo or Redo, and saves nothing until it's reloaded. Changes can still be made there, and a backup from it has them all.
- If the saved register can't be read, the page warns and opens the sample. While the browser holds that text, the Files menu offers it just as it was saved. If that has happened more than once, each earlier text has an item too.

## The code

In site/src, service/ has the counting and its proofs, records/ has the register and the changes to it, store.stet has the page's state, and ui/ has the screens. Begin with service/runs.stet, which cuts a history in a way that doesn't depend on how it was entered.

`stet release` writes the site to site/dist. Serve it at the top of its site, with index.html for any address that isn't a file.

It uses Stet's look, data tables, dialogs, toasts, tabs, menus, tooltips, shortcuts, combobox, uploads and icons. There's no part for charts, so the timeline and the milestones' chart are drawn here. Four parts were left:

- extra/zoomable would enlarge the timeline's labels along with its dates. Buttons step through the stretches that are too short to click.
- The combobox's SearchableSelect is for more options than can be scrolled through, so the employer to keep in a merge is a plain select.
- extra/panes would put a record in boxes that scroll, and it has to print as one statement.
- extra/sortable has little to do, since periods and amendments are shown by date and the milestones' order affects nothing.
