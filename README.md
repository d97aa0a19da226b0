# Seat Log

Seat Log is a web page for the person who buys a small firm's design software. That software is sold by the day, month or year, and it's easy to renew it out of habit. Here your staff tick the days that they used it, and you log what was bought. The page finds the cheapest passes that would have covered that use, charts the overspending, and gives advice before each cancellation deadline.

It has no server, and keeps the log in your browser. It's written in Stet, whose pages are experimental, and it has only been tried in Chromium.

## Running it

You need Stet, and Node 22.15 or later. Run this in the project's folder, and then open http://127.0.0.1:8080.

    stet run --watch

To put the page on a site, run `stet release`. Serve site/dist at the top of that site, with index.html for any path.

## An example

The first visit shows a made-up studio. These steps replace it with a log of one person, and give the same advice on any date.

1. Press **Start my own log**. Call the program Draftline, and give 40, 300 and 2400 as the prices of a day, a month and a year. Press **Start the log**.
2. Press **Add a person**, type Ann, and press **Save**.
3. Go to **Tick days**. Press the left arrow for the previous week, and then **All weekdays**. Do that four times in all, so that Ann has four weeks of daily use.
4. Go to **Purchases**, and press **Log a purchase**. The form offers a month at $300 that begins today and renews. Press **Save**.
5. Go to **Renewals**. Ann's card says **Switch to yearly**. Carrying on for 12 months would cost $3,600 and a year costs $2,400, so it could save $1,200.

The overview also says that money is owed, since nothing was bought for the 20 days that you ticked.

## The screens

- **Tick days** is the weekly sheet. Past weeks can be filled in too.
- **Purchases** lists what was bought. Log a subscription once, and its renewals are counted for you.
- **Overview** has the totals and a chart, which the pointer or the arrow keys read off. Each name leads to that person's timeline and cheapest plan, and to the notes in which you give their leave, projects and last working day.
- **Renewals** has a card for each piece of advice, and can put the deadlines in your calendar.
- **Prices** has the price list, and saves or restores a backup. A backup is the only way to move the log to another computer.

## What's proved, and what's only tested

Each subject below gives its rules in two lists. The numbered rules are **proved** for every log and every date, in calculations that finish without a panic. Rules 1, 2 and 9 are the three that SPEC.md asks for. The other rules are **only tested**.

The proofs stop at the values that the screens are given. So all that's drawn or written is only tested, including the figures that a table works out for its rows, a card's list of passes and the calendar file. The page tests read these back against firms that were worked out by hand. That no calculation panics is only tested too, on generated logs and at the ends of the century, apart from the end of one term and a purchase's committed terms, for which it's proved.

The rules use these words:

- A **term** is one day, month or year of a purchase, and a **seat** is a subscription that renews.
- A **deadline** is a renewal's date less its days of notice. Canceling on that day is in time.
- A term is **committed**, in full, if it was bought outright or its deadline has passed.
- A person's **days in the log** run from their "Logged since" date, or their first tick if that's earlier, up to today.
- **Spent** is the share of the committed terms' prices that falls on those days.
- **Owed** is the least that it would cost to cover the ticked days that have no purchase. **As bought** is what's spent and what's owed.
- An **expected day** is one on which the forecast expects use.
- A **compared year** is the year that a piece of advice is about. It begins at the first renewal that can still be stopped. With no seat, it begins tomorrow for someone on day passes, and otherwise when their cover ends.

### Looking back

Proved:

1. **Every compared plan covers every logged day of that person's use.** That's the cheapest mix, the plan as bought, and one plan for each kind of pass.
2. **The hindsight plan never costs more than was spent,** plus anything that's owed.
   - **Overspent** is what was spent, less the cheapest plan for just the ticked days that purchases cover. It's never below zero or above what was spent. Money for the days after today is shown as committed, whatever is ticked, and is no part of it.
   - **Ticking a day that no purchase covers, from "Logged since" on, never changes what's overspent.**
   - The rest of As bought less Cheapest is never below zero or above what's owed.
3. **The hindsight plan is the cheapest there is.** It may mix real purchases, at what was spent on them, with passes that start on any day. Those count at the full list price, so the overspending errs on the low side. Each plan with one kind of pass is the cheapest of that kind.
4. **Months and years follow the calendar,** and a price is shared equally over its days, to the cent.
5. **The firm's figures are the sums of each person's,** and each person's come from their own log. The chart starts at zero and ends at the totals.

Only tested:

- A day of use with nothing bought is pointed out. Where As bought less Cheapest exceeds Overspent, the page says that the rest comes from what's owed, under the totals and in that person's notice.
- Between its ends, a chart spreads each price over its days. It reads off what comes from what's owed, and shades only what's overspent.
- A backup or a wrong clock can bring a tick that's dated after today. It's pointed out, so that it can be taken back.

### Trends and forecasts

Proved:

6. **A forecast repeats the person's own latest weeks that count, in order.** A week that overlaps an Away or a Project never counts, so trends and forecasts skip it and reach further back. With under 4 weeks that count, there's no trend, and a forecast repeats nothing. Four that count before this week's Monday are always enough, whatever is ticked this week.
7. **No use is expected on a day when someone is away or has left.** Otherwise it's expected on each project day, and on the days that the repeated weeks give.
8. **"Growing", "Dying away" and "Stopped" always agree with the two counts beside them.**

Only tested:

- Weeks are counted back from this week's last tick. They're counted from this week's Monday if there's no such tick, or if that would leave fewer than 4.
- A trend compares the last 12 weeks that count with the 12 before, or the two halves of a shorter log. It's a change, and not "Steady", when they differ by a third of the busier count and by 3 to 6 days.
- A forecast repeats the last 24 weeks that count if use is steady, or the last 6 if it's changing.
- When it's too early, the page says that leave or a project is why, unless the log would be too short anyway.
- A person's badge is "Left", or else "Away", or else "On a project", while that's so today. Otherwise it's the trend.

### Advice

Proved:

9. **Committed money is never a possible saving,** and the advice offers no saving twice. A saving is what carrying on would cost, less the cheapest passes at the list price that are advised in its place. Both cover the expected days that are compared.
   - For a seat, carrying on is its next 12 monthly renewals, or one yearly one, at its own price. None is past its deadline.
   - For a leaver, those end with the last renewal that begins on or before the last working day, if any does. So a change never costs more than keeping that seat until they have left. When "Let it renew" rests on such a shortened year, the card gives the last day to cancel the first renewal after they leave.
   - For someone on day passes, it's a pass for each expected day that isn't paid for yet. Each is at what their latest day pass cost, or at the list price if that's lower. Of passes that tie for latest, it's the cheapest.
10. **Every seat gets just one piece of advice,** with its next deadline, which is never in the past. Advice is listed under the right person, with the nearest deadline first.
11. **A change to a seat is advised exactly when it saves at least 5%.** It's too early for a verdict until the person has 4 weeks that count, unless they will have left when the compared year begins.
12. **Someone with no seat gets advice just when there's something to change or to buy.**
    - They're on day passes if they have 4 weeks that count, the pass that runs out last is a day pass, that pass isn't from before the weeks that their forecast repeats, and any month or year ran out before those weeks. They're then advised of a change just when it saves at least 5%.
    - Anyone else gets a plan, with no saving, just when an expected day of their compared year isn't paid for. With under 4 weeks that count, that's a plan for their project days alone.
13. **Someone who follows all their advice has a pass for each expected day of each compared year,** given that a seat which is kept goes on renewing. Earlier days aren't checked, so nothing points out a gap before a subscription that has yet to begin.

Only tested:

- Of overlapping seats, the cheapest that's worth keeping is kept, and the others are dropped. If none is, the one that renews last is replaced. Generated tests check that the advice pays for just one of those that have begun, and never for more than one that's worth keeping would cost.
- A card names each Away and Project that overlaps its year, and a last working day that's in or before it. It says how many weeks were skipped in counting back 24, if any were.
- A card that advises buying passes opens to list them by date. One that advises a year in place of shorter passes says how long that takes to pay off.

### Warnings about the sheet

The page can't tell a forgotten sheet from no use, so it warns when the sheet looks forgotten. An occasional user can get a warning with a sheet that's complete, since two weeks with no use look the same.

Proved:

14. **Advice that offers a saving has a warning just when its person hasn't left, and one of these is so.** If both are, it's the first. A warning changes no verdict or figure.
    - They have no tick from 14 days ago up to today, and weren't away on any of those days. The warning gives their last tick, if they have one.
    - Two weeks in a row, among the last 6 that count, have no tick, even with a skipped week between them. The dates that the warning gives never take in a tick.

Only tested:

- Those dates give each stretch that the blank weeks are in, from tick to tick.
- The whole firm gets a warning when its log is over 14 days old, and nobody has a tick from 14 days ago up to today. That's left out if everyone has left, or was away on one of those days.

### Notes

On a person's screen you add, correct and remove dated notes, past or future. They may overlap, and both ends count.

- **Away** has a start and an end.
- **Project** has those, and at least one day of the week on which it needs the program.
- **Leaving** has the last working day, after which they have left. A person has one at most, so a second is refused.

A line under an Away says how many months or years of the person's seats it takes in, from when, and what pausing could save. A Project or a Leaving never has one.

Proved:

15. **A note never changes the hindsight plan,** or what was bought, owed, overspent or committed.
16. **Each renewal whose days all lie within an Away counts toward pausing, unless it's committed,** and nothing else does. It counts in full, at its own seat's price, and a seat is taken to go on renewing.
    - So a renewal drops out on the day after its deadline. Day passes add nothing, and nor does a subscription that's canceled or doesn't renew.
    - Notes are never joined, and nothing is counted twice. A month or year that lies within two counts under the one that's listed first.
    - The one line has the total for all their seats, and the first day of the earliest month or year that counts. It's left out just when nothing counts, or it all costs nothing.

Only tested:

- Notes are listed by their first day, and then in the order that they were last saved.
- The line gives the numbers of months and years that count. Committed months get no sentence of their own.
- The advice already allows for leave, so what pausing could save is no part of "You could still save", and isn't on the cards or in the calendar file.
- The sheet drops a leaver from the weeks that begin after their last working day, unless they have a tick in that week. Any day on it up to today can be ticked, whatever a note says, and no later one.

### Changing and saving the log

Proved:

17. **A tick changes only that person's day.** Saving or removing a note changes no tick, no purchase and nobody else's notes.
18. **Mark as canceled keeps every term that was committed on the date that you give, and no other.** The first term always stays, and canceling never brings a refund. It acts only on an answer to its question, and changes no other purchase.
19. **Time never frees committed money.** Only correcting or removing the purchase can, or marking it as canceled on an earlier date.
20. **Save never undoes a change that its form didn't show.** If the purchase or note has changed or gone since the form opened, Save is refused and the log stays as it was. Otherwise it replaces no purchase or note but that one. Delete makes no such check.

Only tested:

- Each form remembers what it showed, saves what was typed, and refuses only what it should. An open form for the prices or a person is refilled when another tab changes what it's about.
- Mark as canceled asks for the date on which you canceled with the vendor. It offers today, and refuses a later date, an empty one, or one before 2000. If it's left open overnight, it keeps the date that it shows.
- The rest of adding, correcting and removing people, purchases and notes agrees with a plain model, and the log always reads back afterward.
- Each change is saved, and other tabs follow it. Undo takes back the last 100 changes, until the page is reloaded or another tab changes the log.
- A saved log or a backup is checked each time that it's read. It's refused if a value is out of range, an id is repeated, or it has a note that the form would refuse. One from before there were notes opens with none.
- A saved log that's refused is kept, and for as long as it is, **Prices** offers its text as a file, exactly as it was stored. If that has happened more than once, each text is offered.
- Today's date follows the device's clock and time zone, and is read every 20 seconds.

## Limits

Purchases and past figures:

- **A log is for one program,** with weeks that begin on Monday and dates from 2000 to 2099. Changing its currency converts nothing.
- **There's one price list,** which is used for the past too.
- **A subscription has one price.** Editing it changes all its past terms, and so what was "actually paid". When it rises, end the subscription and log a new one.
- **A seat can't be handed on,** since changing "For" moves its whole past.
- **A canceled seat that's set to renew again has forgotten its notice,** so check the days that the form offers.
- **The hindsight plan can cost more than was paid when some days have no purchase,** since it has to cover them.
- **A tick from before "Logged since" moves the start of the log,** so filling in one old week makes all the blank weeks after it count as unused.
- **Partway along, a chart can show more overspent than at its end.**
- **A term's share of its price on the timeline** is only in a tooltip for the pointer.

Advice:

- **A forecast only knows recent weeks and your notes.** Six quiet weeks with no note give "Cancel it" for any use that isn't steady, even beside a "Growing" badge.
- **In a short log, "Stopped" can stand beside "Switch to yearly".**
- **Someone who is always on a project is always too early for advice,** however much they tick.
- **Ticks during a project don't add to its days,** so correct its note if it needs more.
- **One cheap day pass can hide a saving,** since carrying on is priced at the latest one.
- **Of two seats, the one that's kept may be the dearer later on.**
- **Reminders and "Next deadlines" don't say which of a person's seats they mean.**
- **A leaver's later deadline is only on their card.** The overview and the calendar file have just each seat's next one.
- **What pausing could save takes it that the seat is bought again afterward at the same price.**

Storage:

- **The log is in the browser's plain storage.** A browser that's killed can lose its last minute of changes, and of two tabs that save within a few milliseconds, one may lose its change.
- **A damaged text can't be discarded,** and a very large one stops a new log from being saved.
- **A backup with a misspelled field can be restored without it.**
- **A backup whose `next_id` was edited by hand to 2^56** can be restored, but adding a person, a purchase or a note to it fails, and changes nothing.

## Working on it

`stet test` runs the tests, which need Chromium, and `stet prove` proves the rules. The code is in site/src.

- **rules/** has the calculations and their claims. Start at report.stet, which puts them together. The brief's three rules are stated in specs/report.stet.
- **screens/** has a file for each address, and **parts/** has the views that they're made of. state.stet holds the saved log, and words.stet and advice_words.stet put figures into sentences.
- **Tests are beside the file that they're about.** The page tests share the firms in firm.tests, and read the page through page.tests.

The page uses the starter's look, extra/data_table, extra/undo, uploads, icons and avatar, and the dialog, toasts, tooltips and shortcuts widgets. The charts are drawn by hand, as there's no part for them. It leaves out these:

- extra/data_table for the weekly sheet, which is a form of checkboxes with nothing to sort. On a phone, a person's seven days have to stay side by side, where the table would stack them or scroll.
- extra/data_table for a person's notes too, which are a sentence each and have no columns.
- widgets/tabs, since each screen has an address, and widgets/menus, since a plain select does for the few short lists.
