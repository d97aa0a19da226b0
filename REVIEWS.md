# Reviews

## January 9, 2027, at dacbd60

I built the page and drove it in Chromium.

- **Figures.** On 500 random logs, the plans' costs, the committed money and the pause lines all agreed with a separate model, as did the advice for people with at most one subscription. The logs had leap days, ends of months, long notice and overlapping notes. I tried overlapping seats by hand.
- **Use.** I tried double clicks, odd prices, names and addresses, other languages and time zones, a deadline passing on an open page, two tabs, a phone and the calendar file.
- **Saved work.** I tried Undo after a new log, backups that were cut short, doubled or restored twice, a damaged log, full storage and a killed browser.
- **Size.** 50 people over 10 years, and 30 people with 39,000 day passes, each opened in under a second.

Below, today is March 1, 2027, and the list prices are $40 a day, $300 a month and $2,400 a year.

### Bugs

1. **Money that's only owed is shown as "Overspent" and "Already gone".**
   - Input: Ann is logged since Feb 1. She ticks the 7 weekdays from Feb 1 to 9, and has a day pass for each. Overspent is $0. Now tick the 7 weekdays from Feb 15 to 23, and buy nothing.
   - Right answer: still $0. README.md says that what's owed "never counts as overspent". She has spent $280, which is less than the $300 that the cheapest plan costs.
   - What it did: "Overspent $260, Already gone" on the overview, and $260 in her row and on both charts.
   - It also happens with a seat. Log someone since Mar 2, 2026, with 6 months in a row from that day, and tick every weekday up to Feb 26, 2027. They have spent $1,800 and the cheapest plan costs $2,400, yet $1,200 is "Already gone".
   - Ticks dated after today, from a backup, do it too.
2. **Undo stops after 100 changes, without a word.** This one is small.
   - Input: remove Bo, make 100 clicks on the sheet's days, and press Undo until it's disabled.
   - Right answer: Bo is back. README.md says that Undo works "until the page is reloaded or another tab changes the log", and the page said "Undo brings them back".
   - What it did: Undo was disabled after 100 presses, and Bo's days and purchases were gone.

### For the owner to decide

Each of these follows a rule, or falls in a gap, that README.md names. I saw each, and it could hurt a user. The worst come first. A "seat" is a renewing year from Apr 15, 2026, with 30 days of notice.

1. **Should leave in a short log give "Cancel it"?** Ann has a seat and is logged since Dec 21. She ticks every weekday to Jan 8, and is Away from Jan 11 to Feb 28. Her card says "Stopped" and "Cancel it", with no warning and no word of the leave. The reverse happens too: a log that's nearly all one finished project gives a monthly subscriber "Switch to yearly".
2. **Should one day away, or one tick, hide the warning about a forgotten sheet?** A daily user with a seat last ticked on Dec 18, and was Away on Feb 19 alone. She gets "Cancel it" with no warning. If instead she last ticked on Jan 8 and then ticks today, it's "Cancel, and buy day passes", for 8 days a year, again with none.
3. **Should a saving on day passes go by what they really cost?** Someone has paid $20 a pass, twice a week since Sep 14. The card says that a year "could save $1,800", though it would cost $300 more than they pay. And a daily user whose only purchase is one day pass, from last April, is offered $8,080.
4. **Should the chart show more overspending than there ever was?** With 8 day passes for the weekdays from Jan 4 to 13, $20 is overspent. On Jan 13 the chart reads "Cheapest $96.77, Overspent $223.23", though nothing covers those days for under $300.
5. **Should a subscription that begins later hide the gap before it?** A daily user's months run out on Mar 14, and her renewing year begins on Sep 1. Her only card says "Let it renew", about 2028. Nothing says that she has no pass from March to August.
6. **Should ticks during a project be ignored?** Someone with a seat is logged since Apr 15, has a Project on Tuesdays from Jun 1, 2026 to the end of 2028, and has ticked all five weekdays since it began. She's told "Cancel, and buy day passes" for 52 days. At her real pace they'd cost over $10,000.
7. **Should "Stopped" go with "Switch to yearly"?** It does for a monthly subscriber logged since Feb 1, who ticked every weekday to Feb 12 and none since. The card does warn about the ticks.
8. **Should the dearer of two seats be the one that's kept?** A daily user has a month at $150, and a year at $2,400 that renews on Dec 1. She's told to cancel the month and keep the year, which from December costs $600 a year more.
9. **Should Delete be refused when Save is?** One tab has a purchase's form open while another gives that purchase to Bo. The form says that it has changed, but Delete still removes it from Bo.

These limits in README.md are as it describes them, and can hurt too:

- A browser that was killed 3 seconds after a week was ticked lost those ticks. Two tabs that ticked at the same instant lost a tick in 15 of 20 tries.
- One old tick, from before "Logged since", took a person's overspending from $0 to $1,690.68.
- Editing a monthly price from $300 to $400 added $1,035.71 to past overspending.
- Six blank weeks gave "Cancel it" beside a "Growing" badge, with the warning about ticks.

## January 9, 2027, a second look, at f82d2b3

The code is the same as above, so that review's findings stand. I drove the built page in Chromium, where it hadn't looked.

- **Several seats.** I made 200 random logs with two or three subscriptions, some with leave or a last working day. By a separate model, following all the cards covered each expected day, each saving added up, and no two seats were both kept.
- **The middle of a week.** I ticked today, and followed the advice through the week. That found the bug.
- **Use.** I tried Back and Ctrl+Z with a form open, Undo in a tab that was frozen or had left the site, a form for someone whom another tab removed, typed dates, and searching the purchases. 2,400 random clicks and entries gave no panic, and the log read back after each 400.
- **Saved work.** I tried backups in other encodings or with a misspelled field, and a large damaged log.
- **Size.** A tick took under 0.2 seconds and a change of screen under half a second, with 50 people, 10 years and 3,000 notes, or with 39,000 day passes.

Today, the list prices and a "seat" are as above.

### Bugs

1. **Ticking today can make the advice forget a note, and tell a daily user to cancel.** It takes a log with just 4 weeks outside its notes.
   - Input: Ann has a seat and is logged since Nov 2, 2026. She ticks every weekday to Nov 27, and is Away from Nov 30 to Feb 26. Her card says "Steady" and "Let it renew", for 262 days. Now tick today, her first day back.
   - Right answer: still "Let it renew". She has used it on every working day that she was there. README.md says that weeks begin on Monday, and that leave is skipped unless fewer than 4 weeks would remain. The 4 weeks from Nov 2 still remain.
   - What it did: "Dying away" and "Cancel, and buy day passes", for 8 days a year, saving $2,080. There's no warning, and no word of the leave. If she ticks each day, it says to cancel until Thursday, and "Let it renew" again on Friday.
   - It goes the other way too, with Gil from case 4 of the ticket about notes (42df17c). With his project from Oct 12, he has no card. Tick his usual Monday today and log its pass, and it's "Switch to yearly", saving $8,080, for someone who needs 52 days.
   - In a longer log it only changed the words. One Away from Feb 8 to 12 gives "1 week with leave or a project was skipped", and after today's tick, "2 weeks".
   - That ticket says to count back in weeks "as now", so the count may be what was asked for. The verdict is what the ticket set out to stop.

### For the owner to decide

I saw each of these, and it could hurt a user. The worst come first.

1. **Should advice cost more than canceling later would?** "Carry on" is always 12 months, even for a leaver (rule 6). Lee uses it daily, has a renewing month at $220 from Apr 20, 2026, and leaves on Dec 17. He's told "Switch to yearly", to save $240. That costs $2,400, where keeping his seat until he leaves costs $1,980. At $150 and leaving on Jul 19, he's told to cancel and buy 4 months for $1,200, where keeping it costs $600.
2. **How should a seat be handed on?** Ann, a daily user with a seat, left on Jan 29, and Bo has used it daily since Feb 1. Bo owes $300 and is told to plan on a year from Mar 2, though the seat is paid for until Apr 14. Changing the purchase's "For" to Bo moves its whole past, so that Ann owes $2,400. README.md gives no such limit.
3. **Should a reminder say which seat it's about?** Ed has a year and a month whose deadlines are both Mar 19. The calendar file has two events called "Last day to cancel Draftline for Ed", one with "Let it renew" and one with "Cancel it". Neither names the subscription, and nor does "Next deadlines", so he could lose the wrong one.
4. **Should a seat that's taken up again remember its notice?** Mark as canceled a year from Jun 15, 2026, with 90 days of notice. On a later visit, edit it and tick "Renews until it's canceled". The form offers 30 days, and gives the deadline as May 16. The real one is Mar 17.
5. **Should there be a way to discard a damaged log?** With 39,000 day passes (3 MB) and the stored text cut short, the page says to restore a backup. Neither that nor a new log can then be saved: it says "Your changes couldn't be saved on this device", and shows the sample again after a reload. At 2 MB, restoring works.
6. **Should a backup with an unknown field be refused?** The page invites mending damaged text by hand. With `"purchases"` mistyped as `"purchase"`, the backup is restored without its purchases, and without a word about them.
