# Seat Log

A small firm buys design software by the day, month or year, and renews out of habit. This page logs who used the program on which days. It finds the cheapest passes that would have covered that use, charts the overspending, and gives advice before each cancellation deadline.

It has no server, and keeps the log in the browser. It's written in Stet, whose pages are experimental, and has only been tried in Chromium.

## Limits

- **A subscription has one price.** Editing it changes all its past terms, and so what was "actually paid". When it rises, end the subscription and log a new one.
- **The hindsight plan can cost more than was paid when some days have no purchase,** since it has to cover them. They count as owed.
- **A forecast only knows recent weeks and your notes.** Six quiet weeks with no note give "Cancel it" for any use that isn't steady, even beside a "Growing" badge. The page can't tell a forgotten sheet from no use, so it warns of two weeks in a row with no tick.
- **An occasional user can get that warning** with a sheet that's complete, since two weeks with no use look the same.
- **Weeks of leave or of a project never count,** so someone who is always on a project is always too early for advice, however much they tick.
- **One cheap day pass can hide a saving,** since carrying on is priced at the latest one.
- **A leaver's later deadline is only on their card.** The overview and the calendar file have just each seat's next one.
- **What pausing could save takes it that the seat is bought again afterward at the same price.**
- **A tick from before "Logged since" moves the start of the log,** so filling in one old week makes all the blank weeks after it count as unused.
- **The log is in the browser's plain storage.** A browser that's killed can lose its last minute of changes, and of two tabs that save within a few milliseconds, one may lose its change.
- **A term's share of its price on the timeline** is only in a tooltip for the pointer.
- **A backup whose `next_id` was edited by hand to 2^56** can be restored, but adding a person, a purchase or a note to it fails, and changes nothing.

## Using it

The first visit shows a made-up studio. Press **Start my own log**, enter the prices and add your people.

- **Tick days** is the weekly sheet. Past weeks can be filled in too.
- **Purchases** is what was bought. Log a subscription once, and its renewals are counted for you.
- **Overview** has the totals and the chart, which the pointer or the arrow keys read off. Each name leads to that person's timeline, cheapest plan and notes.
- **Renewals** has the advice, and can put the deadlines in your calendar.
- **Prices** has the price list, and saves or restores a backup. A backup is the only way to move the log to another computer.

Undo takes back the last 100 changes, until the page is reloaded or another tab changes the log. An open form for the prices or a person is refilled when another tab changes what it's about.

    stet run --watch    # serves it at http://127.0.0.1:8080
    stet test           # needs Node 22.15 or later, and Chromium
    stet prove
    stet release        # writes site/dist, to serve at the top of a site, with index.html for any path

## Notes

On a person's screen you add, correct and remove dated notes, past or future. They may overlap, and both ends count.

- **Away** has a start and an end.
- **Project** has those, and at least one day of the week on which it needs the program.
- **Leaving** has the last working day, after which they have left. A person has one at most, so a second is refused.

A note changes the advice, and never what was bought, owed, overspent or committed, or the hindsight plan.

- **Days to come.** No use is expected while someone is away or has left. Otherwise it's expected on each project day, and on the days that the repeated weeks give.
- **Past weeks.** Trends and forecasts skip each week that overlaps an Away or a Project, and reach further back instead. They count back from this week's last tick, or from this week's Monday if there's no such tick or that would leave fewer than 4 weeks. The weeks that are taken repeat in order.
- **With under 4 weeks that count,** it's too early for advice. The page says that leave or a project is why, unless the log would be too short anyway. There are two exceptions. A subscription gets its verdict if its compared year begins when the person has left. Someone with no subscription gets a plan for their project days alone, with no saving.
- **The warning** that a person hasn't ticked is left out if they have left, or were away on any day from 14 days ago up to today. The warning that nobody has ticked is left out when that's so of everyone.
- **The warning about blank weeks** is only left out if they have left. It's for two weeks in a row with no tick, among the last 6 that count, even with a skipped week between them. It gives each stretch that those weeks are in, from tick to tick. Someone who is due both warnings gets the one that they haven't ticked.
- **The sheet** drops a leaver from the weeks that begin after their last working day, unless they have a tick in that week. Any day on it up to today can be ticked, whatever a note says.
- **The badge** is "Left", or else "Away", or else "On a project", while that's so today. Otherwise it's the trend.
- **A card** names each Away and Project that overlaps its year, and a last working day that's in or before it. It says how many weeks were skipped in counting back 24, if any were. If it advises buying passes, it opens to list them by date.

### Pausing a seat for leave

A line under an Away note says how many months or years of the person's seat it takes in, from when, and what pausing could save. A Project or a Leaving never has one.

- **What counts** is each month or year of their subscriptions whose days all lie within the note, in full and at its own subscription's price. A subscription that renews is taken to go on renewing. Day passes don't count.
- **What's committed doesn't count** in the number, the date or the amount. So a renewal drops out on the day after its deadline, and a subscription that's canceled or doesn't renew adds nothing. Committed months get no sentence of their own either.
- **Several subscriptions** are added up in the one line, whose date is the first day of the earliest month or year that counts.
- **Notes are never joined.** A month or year that lies within two counts under the one that's listed first. They're listed by their first day, and then in the order that they were last saved.
- **There's no line** if nothing counts, or it all costs nothing.
- **The advice already allows for leave,** so the amount is no part of "You could still save", and isn't on the cards or in the calendar file.

## The rules it keeps

These are proved for every log and every date, for calculations that finish without a panic. The proofs stop at the values that the screens are given, and what's only tested is listed afterward. The code is in site/src/rules, and specs/report.stet there has the brief's three rules.

The rules use these words:

- A **term** is one day, month or year of a purchase. It's **committed** if it was bought outright, or its deadline for canceling has passed.
- **Spent** is the share of the committed terms' prices that falls on the days in the log, up to today.
- **Owed** is the least that it would cost to cover the ticked days that have no purchase.
- An **expected day** is one on which the forecast expects use.
- A **compared year** is the year that a piece of advice is about. It begins at the first renewal that can still be stopped. With no subscription, it begins tomorrow for someone on day passes, and otherwise when their cover ends.

### Looking back

1. **Every compared plan covers every logged day of that person's use.** That's the cheapest mix, the plan as bought, and one plan for each kind of pass.
2. **The hindsight plan never costs more than was spent,** plus anything that's owed.
   - **Overspent** is what was spent, less the cheapest plan for just the ticked days that purchases cover. It's never below zero or above what was spent. Money that's committed for the days after today is no part of it.
   - **Ticking a day that no purchase covers, from "Logged since" on, never changes what's overspent.**
   - The rest of As bought less Cheapest is never below zero or above what's owed.
3. **The hindsight plan is the cheapest there is.** It may mix real purchases, at what was spent on them, with passes at the full list price that start on any day. Each plan with one kind of pass is the cheapest of that kind.
4. **Months and years follow the calendar,** and a price is shared equally over its days, to the cent.
5. **The firm's figures are the sums of each person's,** and each person's come from their own log. The chart starts at zero and ends at the totals.

### Advice

6. **Committed money is never a possible saving,** and the advice offers no saving twice. A saving is what carrying on would cost, less the passes that are advised in its place. Both cover the expected days that are compared.
   - For a subscription, carrying on is its next 12 monthly renewals, or one yearly one, at its own price. None is past its deadline.
   - For a leaver, those end with the last renewal that begins on or before the last working day, if any does. So a change never costs more than keeping that seat until they have left. When "Let it renew" rests on such a shortened year, the card gives the last day to cancel the first renewal after they leave.
   - For someone on day passes, it's a pass for each expected day that isn't paid for yet. Each is at what their latest day pass cost, or at the list price if that's lower. Of passes that tie for latest, it's the cheapest. The passes that are advised instead are at the list price.
7. **Every subscription that renews gets just one piece of advice,** with its next deadline, which is never in the past. Advice is listed under the right person, with the nearest deadline first.
8. **A change to a subscription is advised exactly when it saves at least 5%,** with the cheapest passes at the list price. There's no verdict until the person has 4 weeks that count, unless they will have left when the compared year begins.
9. **Someone with no subscription gets advice just when there's something to change or to buy.**
   - They're on day passes if they have 4 weeks that count, the pass that runs out last is a day pass, that pass isn't from before the weeks that their forecast repeats, and any month or year ran out before those weeks. They're then advised of a change just when it saves at least 5%.
   - Anyone else gets a plan, with no saving, just when an expected day of their compared year isn't paid for.
10. **Someone who follows all their advice has a pass for each expected day of each compared year,** given that a seat which is kept goes on renewing. Earlier days aren't checked, so nothing points out a gap before a subscription that has yet to begin.
11. **A forecast repeats the person's own latest weeks, in order.** No trend or forecast uses a week that overlaps an Away or a Project. With under 4 weeks that count, a forecast repeats nothing. Four that count before this week's Monday are always enough, whatever is ticked this week.
12. **No use is expected on a day when someone is away or has left.** Apart from those, each project day is an expected day.
13. **"Growing", "Dying away" and "Stopped" always agree with the two counts beside them.** That a real change is never called "Steady" is only tested.
14. **Advice that offers a saving has a warning just when its person hasn't left, and one of these is so.** A warning changes no verdict or figure.
    - They have no tick from 14 days ago up to today, and weren't away on any of those days. The warning gives their last tick, if they have one.
    - Two weeks in a row, among the last 6 that count, have no tick. The dates that the warning gives never take in a tick. That they take in those weeks is only tested.

### Notes and pausing

15. **A note never changes the hindsight plan,** or what was bought, owed, overspent or committed.
16. **No month or year is counted under a note if it has a day outside that note or is committed, and none is counted twice.** Apart from those, each renewal that lies within an Away counts, at its subscription's price, under the first such note in the list. The line has their total and their earliest day, and is left out just when they cost nothing.

### Changing the log

17. **A tick changes only that person's day.** Saving or removing a note changes no tick, no purchase and nobody else's notes.
18. **Mark as canceled keeps every term that was committed on the date that you give, and no other.** The first term always stays. It acts only on an answer to its question, and changes no other purchase.
19. **Time never frees committed money.** Only correcting or removing the purchase can, or marking it as canceled on an earlier date.
20. **Save never undoes a change that its form didn't show.** If the purchase or note has changed or gone since the form opened, Save is refused and the log stays as it was. Otherwise it replaces no purchase or note but that one. Delete makes no such check.

### What's only tested

- All that's drawn or written. That includes the warnings, the chart between its ends, the figures that a table works out for its rows, how long a year takes to pay off, which badge is shown, which notes a card names, the sheet, a card's list of passes and the calendar file. The page tests read these back against firms that were worked out by hand.
- The order of a person's notes, the numbers of months and years in the line about pausing, and that its amount stays out of the advice, the totals and the calendar file.
- Which day of this week a trend or a forecast counts back from, how many weeks it looks at, how many it says were skipped, whether it blames leave or a project, and how large a change has to be to count.
- Which of several overlapping seats is kept, and that only one is. Generated tests check that the advice pays for just one of those that have begun, and never for more than one that's worth keeping would cost.
- That each form remembers what it showed, saves what was typed, and refuses only what it should. That includes the question that Mark as canceled asks.
- The rest of adding, correcting and removing people, purchases and notes, and that the log always reads back afterward. These are compared with a plain model.
- Saving, backups, damaged logs, Undo, and two tabs at once.
- That today's date follows the device's clock and time zone. It's read every 20 seconds.
- That no calculation panics, on generated logs and at the ends of the century. That's proved only for the end of one term and for a purchase's committed terms.

A saved log or a backup is checked each time that it's read. It's refused if a value is out of range, an id is repeated, or it has a note that the form would refuse. One from before there were notes opens with none. A saved log that's refused is kept, and for as long as it is, **Prices** offers its text as a file, exactly as it was stored. If that has happened more than once, each text is offered.

## What the brief left open

- **A day of use with nothing bought** would leave the real plan short of rule 1. So it's pointed out, and the cheapest way to cover it is added to "As bought" as money owed. That never counts as overspent. Where As bought less Cheapest exceeds Overspent, the page says that the rest comes from what's owed, under the totals and in that person's notice. A chart reads it off, and shades only what's overspent.
- **A real purchase counts only for its days in the log,** from the person's "Logged since" date or first tick up to today. The rest of a running term is shown as committed. The hindsight plan may keep a real purchase at that same share, but pays in full for any other pass, so the overspending errs on the low side. The sheet can't tick a day after today, but a backup or a wrong clock can bring one, and it's then pointed out so that it can be taken back. Until then every plan covers it, and the money for later days stays committed.
- **There's one price list,** which is used for the past too.
- **A deadline** is the renewal date less the days of notice, and canceling on that day is in time. After it, the whole renewal is committed. Canceling never brings a refund.
- **Mark as canceled** asks for the date on which you canceled with the vendor. It offers today, and refuses a later date, an empty one, or one before 2000. If it's left open overnight, it keeps the date that it shows.
- **A trend** compares the last 12 weeks that count with the 12 before, or the two halves of a shorter log. It takes a gap of a third of the busier count, and of 3 to 6 days, to be called a change. There's no trend until 4 whole weeks count.
- **Advice** repeats the last 24 weeks that count if use is steady, or the last 6 if it's changing, over the year from the first renewal that can still be stopped. It only suggests a change that saves at least 5%.
- **Of overlapping seats,** the cheapest that's worth keeping is kept, and the others are dropped. If none is, the one that renews last is replaced.
- **A log is for one program,** with weeks that begin on Monday and dates from 2000 to 2099. Changing its currency converts nothing.

## Stet's parts

The page uses the starter's look, extra/data_table, extra/undo, uploads, icons and avatar, and the dialog, toasts, tooltips and shortcuts widgets. It leaves out these:

- extra/data_table for the weekly sheet, which is a form of checkboxes with nothing to sort. On a phone, a person's seven days have to stay side by side, where the table would stack them or scroll.
- extra/data_table for a person's notes too, which are a sentence each and have no columns.
- widgets/tabs, since each screen has an address, and widgets/menus, since a plain select does for the few short lists.

The charts are drawn by hand, as there's no part for them.
