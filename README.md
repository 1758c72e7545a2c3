# Pension Service Record

This page is for pension clerks, who have to establish how long each member has served. It turns overlapping jobs, part-time spells, unpaid leave and transfers into credited service under a fund's own rules. It runs in the browser with no server, and all that you enter stays there.

To start it, you need Stet and Node 22.15 or later. Run this, and open http://127.0.0.1:8080.

    stet run --watch

It opens on an invented fund, and has four screens. **Members** lists everyone's service, and each member's record explains it and projects their milestones. **Worklist** gathers gaps and contradictions. **Employers** lists who reports to the fund, and **Rules** has the fund's rules. The top bar has **Counted to**, which gives every total as of another day, along with Undo and the Files menu, for backups and a CSV of everyone's service.

## An example

Save these lines as return.csv. The Library reports that Ann has worked at 80% since 2019, with half a year of parental leave, but it also reports her at 60% for 2024.

```csv
number,name,kind,employer,first_day,last_day,percent,reason,reference
A-1,Ann Lee,work,Library,2019-01-01,,80,,Contract
A-1,Ann Lee,leave,Library,2021-01-01,2021-06-30,,parental,
A-1,Ann Lee,work,Library,2024-01-01,2024-12-31,60,,Payroll 2024
```

1. Press **Start my own register**, and set **Counted to** to December 31, 2026.
2. Press **Import a return**, and choose the file. The preview says "3 periods to add", "1 new member" and "New employers: Library". Press **Import periods**.
3. Open **Ann Lee**. She has "2,922 days" of eligibility, which is all eight years. She has "2,119.6 days" of benefit service, since that goes by her hours and leaves out her leave.
4. Her record also says "Library reports 60% and 80% for the same days." Until that's answered, the lower report counts.
5. Suppose that 80% is right. Press **Review**, choose **Work at 80%**, and press **Settle**. The finding goes, and her benefit service is now "2,192.8 days".

## Words used here

- **Eligibility** is the service that decides whether a pension is due, and **benefit service** decides its size. A member is **vested** once they have enough eligibility.
- A **period**, or **report**, is one entry of work, leave or transferred service. **Like reports** are one employer's reports of work at the same percent, or of leave for the same reason.
- A **return** is an employer's CSV file of periods. A **remembered row** is one that an import has already filed or found on record.
- A **stretch** is a run of days that earn the same credit for the same reason.
- A **gap** is a run of days with nothing on record, after the member's first period. A short gap is **bridged**, and counts toward eligibility. A long one is a **break**, and can forfeit earlier service.
- A **finding** is an item on the worklist. It's **open** until it's settled or has a note.
- An **amendment** is a whole set of the rules for part time, overlaps, transfers, leave, gaps, breaks and vesting, in force from its first day until the next begins.

## What's proved, and what's only tested

| | Proved | Only tested |
|-|-|-|
| Counting | Both totals, each stretch and the day of vesting | The dates of the other milestones |
| The worklist | Gaps, conflicting reports and disputed last days | The other findings |
| Changes | What each alters, and what it leaves alone | Reading forms and returns, and matching names |
| The page | Nothing | All that it shows, saving, backups, Undo and two tabs at once |

The rules below are listed in the same way, and whatever isn't listed as proved is only tested. A proved rule holds for every history and every choice of rules and amendments, though the proofs don't rule out a panic, which stops a count or a change with an error. Types keep dates, shares and the rules' numbers in range, and amendments in order with one to a day, and they're checked at run time wherever that isn't proved.

Besides worked cases, the tests compare totals, dates, findings, imports, merges, Undo and two tabs with slow, separate models on generated input. Page tests read back figures, sentences and drawings, including the example above.

## The rules

### Counting service

**Proved**

- No calendar day earns more than one day of credit. Each day since the record began is in just one stretch, which has just what the periods report for it.
- Splitting a period changes no day's reports, and no total, stretch, forfeiture or finding. Nor does the order of the periods.
- Both totals are just what a count of each day gives. Each is the sum of its own credit since the last forfeiture, and benefit service is never more than eligibility.
- For eligibility, a day's jobs are added up, and make a whole day if they reach the fund's threshold. For the benefit, they're added up or the largest counts, as the fund chooses. That choice has no bearing on a day's eligibility.
- An employer or fund that reports a day more than once is counted once, at its lowest share. A job that isn't on leave always earns at least that. So enter two posts with one employer as one period with their total.
- A transfer that counts gives whole days of eligibility, and its percent is what it bought toward the benefit.
- Leave suspends only the job that it's from, and counts as the fund's rules say. Of two reasons, the less generous counts, and leave with no job behind it earns nothing.
- A day of leave is past its limit just when the unbroken spell with that reason is longer than the limit in force that day. A spell runs on across reports, employers and amendments, and through leave with no job.
- A gap is one stretch, and the rules on its first day judge all of it. It's bridged just when it's short enough and the member is back, and it never adds to the benefit. Any leave or transfer counts as being back, and so prevents a break, even if it earns nothing.
- A gap forfeits service just when it's a break, the member isn't vested, and the fund's rule says so. It does that as soon as it's long enough, whether or not they come back.
- A member vests on the first day by whose end their eligibility meets the vesting period then in force, but never during a gap. So a shorter period reaches someone who's away only when they're back.
- Once a member is vested, that day stays and neither total falls as time goes on, whatever breaks or later amendments come. Changing their periods, merging employers or correcting earlier rules can still undo it.

**Only tested**

- A period includes its first and last days. A year of service is 365 credited days, so 30 calendar years are 30 years and about 7 days. Credit is exact, and is rounded down only where it's shown as years and days.
- No rule about the benefit changes a whole history's eligibility.
- Milestones are projected up to 60 years ahead, at the recorded hours or at others. A projection uses future amendments, and assumes that periods with no last day go on.
- The Vesting milestone gives the vesting period that applied or, if it's out of reach, the one in force on the day counted to.

### Changing the fund's rules

The fund's name, the milestones after vesting and the worklist's limits have no date. The original rules can't be removed.

**Proved**

- Each day on record earns by the rules in force on it. Counted to any day before an amendment begins, the totals, stretches and vesting are the same without it.
- An amendment that repeats the rules before it changes no total, nor the day of vesting.
- Adding, correcting, redating or removing an amendment alters no other set of rules, and nothing that has no date. Correcting the original rules alters no amendment. So a correction that should last has to be made in each later set too.
- A change to an amendment is never refused if its day is free and in range, and it's still as you saw it.

**Only tested**

- A stretch of work, leave or transferred service ends wherever an amendment begins. One that repeats the rules before it moves no milestone.
- A new amendment starts as a copy of the set in force on its first day. If you change that day before saving, each rule that you've typed or chosen stays, and the others follow the day. One that's redated later keeps its own rules.
- Correcting a set reaches back over its days, and so can redating or removing one. The preview shows whom that affects, and who would lose their vesting. It gives both dates for each milestone that would move, but none for one that's being added or removed. Members whose dates alone would move come last.

### The worklist

**Proved**

- The worklist has every gap between two periods that's longer than the fund's limit, and no other. The time since a member's last period isn't listed, even if it has forfeited their service.
- It asks about every day for which one employer or fund gives two shares, or two reasons for leave.
- Choosing a report takes the disputed days out of the reports that contradict it, and changes no other day or report. Each of those days keeps the chosen report.
- A note changes no period, and so no credit. It explains a finding just while the figures are the same and the finding has no day that the note didn't cover. Writing or withdrawing one takes no note from another finding, even the other half of a gap that has been cut in two.
- Choosing a report or accepting a last day withdraws just that finding's note, so it's open if it ever comes back.

**Only tested**

- The worklist also asks about overbooked jobs, overlapping transfers and leave with no job. It covers the whole record, whatever day is counted to.
- A contradiction is one finding for as long as it lasts, and its review shows the reports behind it.

### A disputed last day

A last day is disputed when one report ends a job or leave, while a like report goes on with no last day. Each such day is a finding of its own, which you can accept or explain in a note. No credit changes until you accept it.

**Proved**

- An end is asked about just when the next day has fewer like reports but still has some, and no later day has fewer than that. So it's asked about whenever only reports with no last day run on past it and no like report takes over, even if a rehire comes later. Yearly returns that meet or overlap raise only their latest end.
- Accepting a last day changes no earlier day's reports, and no other job or leave. Each later day loses one like report for each that ran on. Splitting a period first makes no difference to the totals afterwards.
- Accepting is refused just when the finding has gone, or an earlier last day among like reports is open. Answering one last day never takes an earlier, open one off the worklist.
- Choosing a report can cut a hole in the one that goes on, so that the rest looks like a rehire. Each choice is checked, and is refused if it would hide an open last day while that job or leave is still reported after it. The review's other choices are never refused, unless the record or the rules have changed since.

**Only tested**

- The review warns of both those refusals first, and names the earliest open last day. If that has a note, accepting a later one keeps the credit for the days between them.
- Accepting ends the reports that ran on, and one that began later, as for a rehire, stays. Where several could be the one that ran on, their dates and references decide.
- Like reports that meet are taken as one, since that's how a split period looks. So accepting also removes a report that took over from one that ran on, with its reference. Each takes over from only one, so if two end on a day and one goes on from the next, that's asked about.
- Accepting keeps both reports. So if a like job then begins on the very next day with no last day, the question comes back. Answer it with a note, since accepting again would remove that job.
- It makes no difference which of two overlapping like reports has the last day, since a split can swap them. So if a report with a last day runs on past an end, and one with none begins before it's over, that end is still asked about. Accepting it cuts the later report short, as the review says first.

### Importing a return

A return's columns are the ones in the example. Their names can be in capitals, and have a space for the underscore. A row with no kind and no reason is work.

**Proved**

- An import never alters or removes a period, a note or a member's details.
- It remembers each row that it files, and never files a remembered row.
- No other change remembers or forgets a row, with three exceptions. Removing a member or an employer forgets just their rows, a merge moves the merged employer's to the kept one, and replacing the register replaces them all. A member's rows follow them to a new number.

**Only tested**

- One bad row keeps the whole file out. That includes a known number with another name, a reason with no kind, a percent with more than two decimals, and leave whose percent is neither blank nor 100.
- Otherwise each row is filed as written, is already on record, or is named in the preview as left out. A row that's found on record is remembered too. The parts of a split period are still one report on record, while they meet and are alike.
- Rows are the same if they'd give one member the same period, whatever the reference.
- Sending a return again never undoes what you did to a period. A remembered row that's no longer on record is left out, even if it begins before a date of birth that was entered since. You can still type it in.
- Remembered rows are kept in the register and its backups. Undoing an import forgets what it newly remembered.

### Employers, and merging two of them

Each employer or fund is taken as it was filed, so a job under two spellings counts as two jobs until you press **Merge** on the Employers screen.

**Proved**

- No period names an employer that isn't on the register.
- A merge leaves each member just the periods, and so the totals and findings, that they'd have if all had been entered under the kept employer. Two reports that become the same both stay, and transfers aren't touched. It removes the merged employer and no other, and changes no rule and nobody's details.
- A member who had no period with the merged employer keeps their periods and notes. For the others, a finding keeps its note if only its employer's name changes, or it also loses some days. Any other finding is open, unless a note on the record already covers it. A note whose finding had gone isn't carried over.
- A merge is refused if either employer has gone or has another name, and never if they're two employers and both are as you chose them.

**Only tested**

- A merge is also refused if, since you chose them, a third employer has been merged into either, or either has been renamed and renamed back.
- The form says how many periods would move and what would change, and the merge is one step of Undo.
- A note keeps its words through a merge. If two findings become one, it has both their notes, with " / " between them.
- A name in other capitals is the same employer or fund, and a fund takes the spelling that's on the member's record.
- In a return or a period's form, a name means the employer on the register that had it last, or the one that it was merged into. The page says so, as in "Library is now City Library." If you give a former name to another employer, it means that one from then on, even in an old return.

### Changes, saving and Undo

**Proved,** of every change but Undo and Redo

- A change that's refused leaves the register as it was.
- A change to one member's record leaves every other member's alone, and a correction replaces just its own period. Changing the rules, or adding, renaming or removing an employer, changes nobody's details, periods or notes.
- A change to a period, a note, an amendment, a member's details or an employer's name is refused if that has changed since you saw it, as in another tab. Removing a member or replacing the register isn't checked in this way.

**Only tested**

- Each form passes on what it showed you, and each tab has the others' latest changes.
- Every preview is counted to the day in the top bar, and says so if that's before today.
- A double click on a row's button acts on that row alone.
- Undo goes back 30 steps, and is forgotten at a reload or when another tab makes a change. Each Undo and Redo names its change. While the Rules form has changes that aren't adopted, their keys do nothing to the register, though their buttons still work.
- If a save fails, the tab warns and keeps the change. Once another tab has saved, the one that failed has no Undo or Redo, and saves nothing until it's reloaded. You can still make changes there, and a backup from it has them all.
- If the saved register can't be read, the page warns and opens the sample. The Files menu offers each such text just as it was saved, while the browser holds it.
- The CSV of everyone's service puts `'` before a number or a name that a spreadsheet would alter or run as a formula, such as `001043`, `12-345` or `2019/044`, but not `1042`. A program that matches on the number has to take that off.

## Limits

Each of these can leave someone's service wrong with nothing open on the worklist.

- A last day isn't disputed between reports at different percents, or that both have a last day. An import or a merge can also take an open last day off the worklist, and no preview says so.
- Leave with no last day goes on, even if a later report has the member back at work.
- Any interruption starts a leave's limit again, even a weekend between two reports.
- A job that's reported as single days has each gap bridged. So every Monday at 100% earns five times the eligibility of the same job at 20%.
- A note on an overbooking also explains a later one with the same days and total, even with another employer.
- Names that differ only in their inner spaces, such as a double or a no-break space, look the same but are two employers.
- An import ignores a column that it doesn't know, with no warning. Under "type" in place of "kind", a transfer is filed as work, and under "full name", no name is checked.
- An import takes a doubtful row as it comes. A percent of `0.6` is 0.6%, a file that's cut off at the `10` of `100` gives 10%, and a row of work ignores its reason. Of two posts with the same employer, dates and percent, the second is "already on record".
- A return that has a member's old number adds a new member, as its preview says.
- A register from an older version has no amendments, and counts as it did. But it remembers no rows until its returns are imported again, so check that preview for periods that you had changed or removed. Nor does it know a former name until the employer is renamed to it and back.

The others are about size and the browser.

- Dates are in the years 1900 to 2199, and percents have up to two decimals.
- A browser has room for about 5 MB, which is some 30,000 imported periods. It may clear that, so download backups.
- Large imports are slow with many employers, and the page waits meanwhile. With 30,000 rows, the preview and the save each took about 4 seconds for 20 employers. For 400 they took 10 to 12, or 20 to 38 if the names had an accent.
- On a printed record 720 pixels wide, the date under "Next milestone" runs over the edge of its box.
- Stet's pages are experimental, and this one has been tried only in Chromium.

## The code

The code is in site/src, and each file's tests are beside it.

| Where | What's there |
|-|-|
| service/ | The counting, the findings and their proofs. Begin with runs.stet, which cuts a history in a way that doesn't depend on how it was entered. last_days.stet has the rule for a disputed last day. |
| records/ | The register, and `apply` in changes.stet, which makes every change but Undo and Redo. |
| store.stet, store/ | The page's state: saving, Undo and the day that's counted to. |
| ui/ | The screens and forms. |
| pages.tests, records/funds.tests | The steps and registers that tests share. |

Some spec functions and slow models look like copies of the code that they check, such as `would_drop_an_end`, `as_if_kept`, service/tally.stet and `count_by_day`. Keep each apart from that code, or one slip would change both.

To check everything, run `stet prove --thorough` and `stet test --thorough --scripts`. `stet release` writes the site to site/dist. Serve that at the top of its site, with index.html for any address that isn't a file.

The page uses Stet's look, data tables, dialogs, toasts, tabs, menus, tooltips, shortcuts, combobox, uploads and icons. There's no part for charts, so they're drawn here. Four parts were left out:

- extra/zoomable would enlarge the timeline's labels along with its dates. Buttons step through the stretches that are too short to click.
- The combobox's SearchableSelect is for more options than can be scrolled through, so the employer to keep in a merge is a plain select.
- extra/panes would put a record in boxes that scroll, and it has to print as one statement.
- extra/sortable has little to do, since periods and amendments are shown by date and the milestones' order affects nothing.
