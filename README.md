# Unpaid Invoices Over Time

A receivables dashboard that rebuilds who owed what on any date, and finds the customers whose paying habits are slipping. It runs in the browser, with no server, on an invented ledger or one of your own. It's written in Stet, whose pages are experimental, and has been tried only in Chromium.

    stet run --watch                  # serves the page, and needs Node 22.15 or later
    stet prove --thorough             # proves the claims
    stet test --thorough --scripts    # runs the tests, some of them in Chromium

## Using it

- **Drag the handle,** type a date or press Play, and everything is rebuilt as it stood at the end of that day.
- **A typed date** shows as soon as it's inside the ledger, but once you press Enter or leave the field, only the one that you ended with counts. One that's outside the ledger, as the year 0026 is, goes to the nearer end on Enter, and is dropped if you leave. An incomplete or impossible one is dropped either way. The books and the field then go back to the day that they had before you began typing.
- **Peak,** over the timeline, is the most that the five bands came to at the end of any day, up to and including the chosen date, rounded to about three figures. It counts disputed money, and doesn't take off unapplied credits. A chosen region or customer narrows it, and a chosen band doesn't.
- **Call this week** ranks customers by how far they've slipped from their own usual delay, after any broken promises and [old debts](#old-debts). Click one to see their payments plotted, their invoices, and why they're listed. "All entries" shows every note and invoice number whole. The list can be saved as CSV. It and the customer's tables say "Scroll for more" while they have more below. The tables start at the top for each customer, as the list does for each ledger or region.
- **Log a call,** in a customer's panel, keeps a note, a date to call again and any promise to pay. The call list then follows those up (see [Calls and promises](#calls-and-promises)).
- **Click a band, region or customer** to filter the chart of how balances rolled. A band follows the invoices that were in it on any of the chart's dates. A region or a customer also narrows the bands and the timeline.
- **Point at a ribbon, a bar or a dot** for its figures, or Tab to its chart and use Left, Right, Home and End.
- **Invent another** makes up a new ledger, and **Open CSV** reads yours. Both clear the filters and the search. Only the calls on your own ledgers are kept after a reload.
- **A ledger opens** on today if its last entry was recorded 1 to 14 days ago, so that the calls made since then show. Any other opens at its last entry. Today is read again as it opens, in case the tab was left overnight.

## How the figures are worked out

- An entry has the day that it's *dated* and the day that it was *recorded*. It appears on the second, and a payment's lateness goes by the first. A day's invoices are taken first, and its allocations last. Otherwise a day's entries, including its disputes and resolutions, are taken in the file's order.
- **Usual delay** is the median lateness of a customer's payments before the last 60 days, disputed or not. Of two middle values, it takes the larger. With fewer than five payments, they aren't ranked, but are named under the list if they have money to chase, and too little old debt for a call.
- **A payment counts once** toward those five and in the median, however many invoices it goes to. Its lateness is the average over those of its cents that have gone to invoices, rounded down to whole days, so −0.5 is −1. It doesn't count while all of it is unapplied, and two payments on one day are two. The slip and the plotted dots go by each invoice's part.
- **Slip** is how many days past that the average cent has run, over what they paid in the last 60 days and what they'd usually have paid by now. It's rounded down to whole days. Paying one invoice early doesn't make up for another.
- A customer is **called** at a slip of 7 days, if their undisputed overdue money is more than their unapplied credits. Ties go to the larger amount. Old debts and logged calls can change that, as the next two sections say.
- **Disputed money** stays in that average with no slip, since leaving it out could raise the average of the rest. So a large dispute can hide a real slip. A later dispute is taken to be about the money that was last released, as far as that goes.
- A **resolution** ends as much of what's disputed on its invoice as its amount, or all of it if that's less, or if the amount is blank or 0.00. The rest stays disputed. Each part's clock starts no earlier than the date of the resolution that ended it. If that's backdated to before a resolution that left the part disputed, the later date counts, since a dispute could otherwise raise a customer. The rest of the invoice keeps its own clock. "All entries" and Save CSV give the file's amount, and a blank is saved as 0.00.
- A payment goes to an invoice's undisputed part first, and a credit note to its disputed part. Any excess is **unapplied credit,** which lowers what's to chase, but not the slip until it's applied.
- A payment or a credit note that **names an invoice that isn't recorded yet** waits as unapplied credit, and an allocation may use it meanwhile. When that customer's invoice is recorded, what's left of the money goes to it, before the day's other entries. What was recorded first goes first, and any excess stays unapplied. It keeps its kind and its date. Money that names no invoice, or another one, waits for an allocation.
- An **allocation** takes unapplied credit by preferring one with the same *dated* day, then one of just the amount that it needs, and then the one that has waited longest. That money is still the payment or the credit note that it came as, so a payment is timed by when it was made, and not by when it was matched. If it finds too little credit, or too little open, it moves what it can. "All entries" then gives both figures, as in "$4,000.00 of $10,000.00", and Save CSV keeps the file's amount.
- **The timeline** is drawn through up to about 80 evenly spaced days, the chosen date, and the day of the peak (the earliest, in a tie), where it reaches the top. So a lower spike between those days isn't drawn. While Peak is $0, it lies flat.

## Old debts

Slip is an average, so one skipped invoice can hide behind others that were paid as usual.

- A customer's **old debt** is the part of their amount to chase that's over 90 days past its due date, so it's never disputed money. Unapplied credits and a waiting promise's unpaid part come off that part first. Their panel gives it whenever they have any.
- A customer whose slip is under 7 days, or who's too new to rank, is listed if their old debt is $100.00 or more. The row is marked "Old debt", in place of "New this week", and shows the whole amount to chase, as do the total and the saved file. A broken promise keeps its own place and mark.
- These calls come after broken promises and before the ranking by slip. The larger old debt goes first, and then the name. Someone who has slipped by 7 days or more is ranked by that, whatever their old debt.
- **One exception:** if their slip is under 7 days only because of disputes, open or ended, they're listed and marked in the same way, but stay in the ranking by slip, at its foot. Otherwise disputing more would move them up the list, and a dispute must never do that.
- If only a promise or a "Call again" date keeps such a customer off the list, they're on hold, with the reason. A promise does that when it leaves less than $100.00 of old debt.
- Someone who was listed for old debt a week before isn't "New this week" once they've slipped.

## Calls and promises

**Logging.** A call is recorded today, and logging it moves the date to today. "Call again" is 1 to 60 days after the call, and starts at 7. A promise needs both an amount, in whole cents from $0.01 to $100 billion, and a "Pay by" date, 0 to 60 days after the call. An amount may be typed as 2500.00 or $2,500.00. The note may be blank. The panel lists calls newest first, and today's can be removed.

**Promises.** A payment counts toward its customer's latest promise as of the end of the day that the payment was recorded, whatever invoice it names. That's so even if the promise is already kept or broken, so what's been paid can pass its amount. Credit notes and allocations don't count.

| A promise is | When |
|-|-|
| Kept | Those of its payments that are dated by "Pay by" reach its amount |
| Kept late | Its payments reach its amount, but only with one that's dated after "Pay by" |
| Waiting | They don't reach it yet, through the third day after "Pay by" |
| Broken | They don't reach it, from the fourth day on. A new promise leaves it broken |
| Replaced | A new promise was made while it was waiting |

**The call list,** with its total, its saved file and the customer's panel:
- A customer whose latest promise is broken comes first if there's anything to chase. That's whatever their slip, and even if they're too new to rank, when the saved file leaves their usual delay and slip blank. Among those, the larger amount goes first, and then the name.
- A call on or after the day that it broke only puts them on hold, until their latest call's "Call again" date. From that date they're back among the broken promises. A "Call again" date that was set before it broke doesn't hold them.
- "Broken promise" replaces their "New this week". That mark otherwise ignores calls, so coming off hold doesn't make anyone new.
- A waiting promise's unpaid part comes off the amount to chase. A tie in slip goes by what's left.
- Anyone else who'd be listed, or named as too new, is **on hold** if that leaves nothing, or too little of the old debt that they'd be listed for, or if their latest call's "Call again" date hasn't come. They're named under the list, with the reason, or with both, and counted beside its total.

**Keeping calls.** Calls are kept apart from the ledger, and Save CSV doesn't write them.
- Calls on your own ledgers stay in the browser, through reloads and from file to file. They go by the customer's name, ignoring capitals in the same way as a ledger's names. Those for a customer who isn't on the books on the chosen date are kept, unseen. If the browser can't keep a call, the page says so, and the call counts until a reload.
- An invented ledger starts with no calls. Its calls, including any opened from a file, go when it does, and never mix with real ones.
- **Save calls** writes those recorded by the chosen date, oldest first, including the unseen ones. A call with no promise leaves `amount` and `by` blank.

      recorded,customer,again,amount,by,note
      2027-02-01,Birch,2027-02-08,3000.00,2027-02-15,Spoke to accounts

- **Open calls** adds a file's calls, and leaves the date where it is. It needs those six headings, in any order. A day's calls go in the order that they were added. A row that breaks the form's rules, or is recorded after today, has the whole file refused, with its line and the reason.
- A row is skipped if a call with the same customer, dates, promise and note is already there. Each call that's there stands for one row, so two unanswered calls on one day are still two once they're saved and opened.

## The rules, and how they're kept

The proofs cover the calculations in site/src/rules. These gaps apply to all the rules below:
- **The page is only tested,** mostly against small ledgers that were worked out by hand. That includes what it draws, which customers a filter picks, typing a date, and reading, refusing and saving files.
- **Three things that decide the call list are only tested:** which money the slip averages over, the exact amount to chase, and that it takes 7 days of slip to be called. The proofs about who is listed take those as given.
- **Promises and holds are proved in two halves:** finding a customer's calls and payments, and what follows from those on a given day. That the second half is handed the right calls, payments and day is only tested.
- **Two things are checked as the page runs:** that no number overflows, and that no more of an invoice is disputed or released than it has.

**The bands, less unapplied credits, equal the total owed to the cent.**
- Proved: the sum holds for one customer or any group of them. Each band holds just what's open on the invoices that are as late as its name says.
- Proved: each customer has one account, in the region of their earliest entry, and nobody else's entries touch it. They owe what they were invoiced, less what they paid or were credited. Each region has just what its customers owe, and the regions add up to the total.
- Proved: an entry changes only the invoice that it names, which takes as much of its money as it can, in the order given above. The rest is unapplied credit, which keeps its date, and whether it was a payment, when it's applied.
- Proved: money that names an invoice is never left unapplied while that invoice is open. A new invoice takes just the money that named it, in the order that it was recorded.
- Proved: a day's entries are taken in the order given above.
- Proved: what an allocation is said to have moved is just what left the unapplied credits. Showing that figure on the right row of "All entries" is only tested.

**Nothing recorded after the chosen date affects the view.**
- Proved: the books for a day have exactly the entries that were recorded by then, and two ledgers that differ only in later entries give identical books.
- Proved: the same goes for calls. Only those that were recorded by the day, and the payments in that day's books, can reach the call list.
- Only tested, on two dates of one ledger: that the page's words, the shapes of its charts and its saved files are the same with or without the later entries, and on one date, the later calls.
- The handle's range is outside this rule. It runs from the first entry to today, or to a file's last entry if that's later. So an entry from after today squeezes the timeline sideways, but doesn't change its heights or its peak.

**Disputed amounts stay in the balance, but never raise a customer on the call list.**
- Proved: take away any of a customer's disputes, and everyone still owes the same, in the same bands, on every day.
- Proved: a listed customer would be listed without their disputes too, at that place or a higher one, with at least as much slip, old debt and money to chase. That's so whatever was paid, credited or resolved since, and whatever calls were logged. Others can move up as they move down.
- Proved: the list has broken promises first, by amount, then old debts, by how much is old, and then the rest, by slip and then amount. Ties go by name, with A to Z ahead of small and accented letters.
- Proved: nobody is listed who owes nothing, or who disputes all that's overdue.
- Proved: the exception for old debts never applies to a customer none of whose money was ever disputed.
- Proved: a resolution ends just its amount, or all that's disputed on its invoice if that's less or it has none. Nobody is chased for more than they owe, less all that they still dispute.
- Proved: each cent in the slip counts for every day that it ran past the usual delay. Disputed money counts for none, and money whose dispute has ended counts only for the days after that.
- Only tested: the list for one region, "New this week", and the slip that someone would have without disputes, which decides the exception for old debts.
- The slip and the amount to chase are also compared with a model that follows the rules a cent at a time.

**A payment counts at most once toward a usual delay, however it's split.**
- Proved: the usual delay is a median, and takes five delays. There's one for each payment before the last 60 days that has gone to any invoice, and it's the average over the cents that did, rounded down.
- Proved: each payment's money is told apart from every other's, however long it waits and wherever it goes. So a customer never has more delays in the median than the ledger has payments of theirs from before the last 60 days.
- The usual delay is also compared with the model that goes a cent at a time.

**A payment counts toward one promise at most, and no call changes a balance, a chart or a slip.**
- Proved: a customer's payment counts toward the promise that was their latest when it was recorded, and no other. So their promises never show more than they paid.
- Proved: each promise's state is the one in the table above, and a call is refused just when its dates or its amount break the form's rules.
- Proved: a listed customer has the slip that they'd have with no calls. The balances and the charts are worked out without the calls, and that the page shows them unchanged is only tested.
- Only tested: the order of a day's calls, which names count as the same, reading a typed amount, keeping calls in the browser, and the file of calls.

**Nobody gets lost.**
- Proved: whoever would be listed with no calls logged is listed or on hold, and nobody is both. Whoever is too new to rank, and has money to chase, appears in just one place: on the list, on hold, or named as too new.
- Proved: anyone whose latest promise is broken, and who has anything to chase, is listed as a broken promise or is on hold.
- Proved: anyone with $100.00 or more of old debt is listed or on hold. Old debt is what [its section](#old-debts) says, and is never more than what's left to chase, or than the "Over 90 days" band.
- Proved: who is listed, who is listed for old debt, who is on hold and why, and what comes off the amount to chase follow the rules above. Nobody is still on hold 64 days after their last call.
- The same rules are also compared with a model that goes through the calls and payments a day at a time.
- Only tested: the marks on the rows, the wording of the reasons, and the day that a ledger opens on.

**Peak is what the bands came to on some day up to the chosen date, and no such day had more.**
- Proved: that holds over every day from the timeline's first, going by the books as they stood on each, for everyone or for any region or customer. So Peak never falls as the date moves on.
- Proved: the days that are drawn are in order and include the peak's, which is the earliest in a tie. None of them stacks higher than the peak.
- Only tested: that the page starts from the ledger's first day and passes the chosen customers' invoices, how Peak is rounded, and how amounts become heights.

**The roll chart loses no money.**
- Proved: in each period, a band opens and closes with what its invoices had open on those two dates. What it opens with was cleared, stayed or rolled on, and what it closes with stayed, arrived or was added by new invoices. All that rolls out of a band arrives in the next.
- Proved: choosing a band follows just the invoices that were in it on one of the chart's dates, and leaves that band's own balances as they were.
- Proved: the chart and the timeline look back from the chosen day's invoices, and for each customer that gives the bands that the books had on the earlier date.
- Only tested: the roll rates, and how the bars and ribbons are laid out.

## A ledger of your own

    recorded,dated,customer,region,kind,invoice,amount,due,note
    2026-01-05,,Ash Ltd,North,invoice,A1,1200.00,2026-02-04,
    2026-02-16,2026-02-13,Ash Ltd,North,payment,A1,700.00,,Part payment

The headings have to be just those, in any order. `dated` and `note` may be left out, and other columns are ignored. `kind` is `invoice`, `payment`, `credit_note`, `allocation` (unapplied credit put toward an invoice), `dispute` or `resolution`. Amounts are in dollars and above zero, though a resolution's may be blank or 0.00. A payment or a credit note may leave `invoice` blank. A customer's region is that of their earliest entry. Dates run from 1970 to 2169, and a file's amounts, apart from resolutions', may come to $100 billion. A file with a bad row is refused whole, with that row's line and the reason, and the ledger that's open stays as it was.

Here and in a file of calls, a blank line is skipped, and so is a row of bare commas with a cell for each heading, as a spreadsheet leaves. A refusal's line is the file's own, so it counts the headings, any skipped rows, and each line of a note that has several.

A file is also refused if:
- a resolution is dated before a dispute that its invoice already has, which means one that was recorded on an earlier day, or is above it on the same day, even if it has since ended. That goes by the dispute's *dated* day, and equal dates are fine.
- two customers' names, two regions, or two invoice numbers on one customer's entries differ only in capitals, accented ones included. The reason gives both spellings. "Emile" and "Émile" are different names, but an accent is the same however it was typed, ß counts as ss, and Turkish ı as i. Different customers may share an invoice number, however it's written.

Each move of the handle replays the ledger. With no GPU, a move took 70 to 100 ms for an invented ledger of 3,500 entries. Ten times that took 80 to 320 ms among 400 customers, and 400 to 950 ms if one customer had them all, or about 1.7 s if they also paid every invoice in advance. Choosing a customer that large takes it to several seconds. With 2,000 calls, a move took no more than about a tenth longer, and 30,000 calls took one on 3,500 entries from 75 to 125 ms. Working out old debts added nothing measurable, though a longer list takes longer to draw.

## The code

| In site/src | |
|-|-|
| rules/ | Plain functions and their claims. Start with ledger.stet and books.stet |
| rules/disputes.stet, rules/hindsight.stet | The claims that compare two ledgers, or two days |
| rules/promises.stet, rules/diary.stet, rules/calls.stet | Promises, the calls that are known on a day, and the call list |
| rules/proofs/ | The steps of the longer proofs, which you needn't read to know what's claimed |
| sample/ | Invents the customers and their entries |
| desk.stet, scope.stet, call_log.stet | The state: the ledger and the date, the filters, and the logged calls |
| views/ | The panels and charts, each beside its styles and tests |

What the browser keeps is a saved type, which saved/ records. Run `stet accept` after changing it.

The page uses Stet's look, data tables, tabs, dialog, tooltips, toasts, file button and icons. Stet has no charts, so those are SVG. These parts were left out:
- range_slider has two thumbs, so the handle is the browser's own slider.
- combobox would repeat the customer table's search.
- shortcuts isn't needed, since the controls have their own keys.
- data_table isn't used for the call list, whose order is its point and shouldn't be changed.
