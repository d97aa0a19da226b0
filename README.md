# Seat Log

A small firm buys design software by the day, month or year, and renews out of habit. This page logs who used the program on which days. It finds the cheapest passes that would have covered that use, charts the overspending, and gives advice before each cancellation deadline.

It has no server, and keeps the log in the browser. It's written in Stet, whose pages are experimental, and has only been tried in Chromium.

## Using it

The first visit shows a made-up studio. Press **Start my own log**, enter the prices and add your people.

- **Tick days** is the weekly sheet. Past weeks can be filled in too.
- **Purchases** is what was bought. Log a subscription once, and its renewals are counted for you.
- **Overview** has the totals and the chart. Each name leads to that person's timeline and cheapest plan.
- **Renewals** has the advice, and can put the deadlines in your calendar.
- **Prices** has the price list, and saves or restores a backup. A backup is the only way to move the log to another computer.

Undo takes back a change, until the page is reloaded or another tab changes the log.

    stet run --watch    # serves it at http://127.0.0.1:8080
    stet test           # needs Node 22.15 or later, and Chromium
    stet prove
    stet release        # writes site/dist, to serve at the top of a site, with index.html for any path

## The rules it keeps

These are proved, for calculations that finish without a panic. The code is in site/src/rules.

1. **Every compared plan covers every logged day of that person's use.** That's the cheapest mix, the plan as bought, and the plans with only one kind of pass.
2. **The hindsight plan never costs more than was paid,** when the purchases cover the days. If some days have no purchase, it never costs more than what was spent plus what's owed for them. The overspending is never below zero, or above what was spent.
3. **Committed money is never a possible saving.** A saving is at most the cost of renewals that come after every committed term and whose deadlines haven't passed, or of day passes for later days that nothing has been bought for. Money for the days after a person's log ends is no part of the overspending either.
4. **The hindsight plan is the cheapest there is,** among all mixes of the real purchases and of passes at the list price, starting on any day.
5. **Every subscription that renews gets an entry of advice,** and its next deadline is never in the past. A change is only advised if it covers the forecast days that it's given and costs less than carrying on.

The rest is only tested:

- that months and years follow the calendar, that a person's passes are gathered from all their purchases, and how a price is shared out over its days;
- the trends, the forecasts, and which advice is chosen;
- the firm's totals, the charts, and all else that's drawn. The page tests read these back against a firm that was worked out by hand;
- the forms, saving, backups, Undo, and two tabs at once.

## What the brief left open

- **A day of use with nothing bought** would leave the real plan short of rule 1. So it's pointed out, and the cheapest way to cover it is added to "As bought" as money owed. That never counts as overspent.
- **A real purchase counts only for its days in the log,** from the person's "Logged since" date or first tick up to today. The rest of a running term is shown as committed. The hindsight plan may keep a real purchase at that same share, but pays in full for any other pass, so the overspending errs on the low side.
- **There's one price list,** which is used for the past too. A subscription has one price for all its terms, so when that rises, end it and log a new one.
- **A deadline** is the renewal date less the days of notice, and canceling on that day is in time. After it, the whole renewal is committed. Canceling never brings a refund.
- **A trend** compares the last 12 weeks with the 12 before, or the two halves of a shorter log. It takes a gap of a third of the busier count, and of 3 to 6 days, to be called a change. There's no verdict until the log has 4 whole weeks.
- **Advice** repeats the last 24 weeks of steady use, or the last 6 of changing use, over the year from the first renewal that can still be stopped. It only suggests a change that saves at least 5%. It knows nothing of projects to come.
- **A log is for one program,** with weeks that begin on Monday and dates from 2000 to 2099. Changing its currency converts nothing.

## Stet's parts

The page uses the starter's look, extra/data_table, extra/undo, uploads, icons and avatar, and the dialog, toasts, tooltips and shortcuts widgets. It leaves out these:

- extra/data_table for the weekly sheet, which is a form of checkboxes with nothing to sort. On a phone, a person's seven days have to stay side by side, where the table would stack them or scroll.
- widgets/tabs, since each screen has an address, and widgets/menus, since a plain select does for the few short lists.

The charts are drawn by hand, as there's no part for them.
