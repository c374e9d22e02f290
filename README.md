# Unpaid Invoices Over Time

This page helps a credit controller decide whom to call this week. It reads a ledger of invoices, payments, credit notes and disputes, and rebuilds who owed what on any date. It ranks customers by how far they've slipped from their own usual delay, and follows up the calls and promises that you log.

It runs in the browser with no server, so your files stay on your computer. It's written in Stet, whose pages are experimental, and it has been tried only in Chromium.

## A week's calls

Run `stet run` in this folder, which needs Node 22.15 or later, and open the address that it prints. The page starts on an invented ledger, and **Invent another** makes up a new one. To try one of your own, save this as example.csv:

```csv
recorded,dated,customer,region,kind,invoice,amount,due,note
2026-01-05,,Ash,North,invoice,A1,500.00,2026-02-04,
2026-01-05,,Birch,South,invoice,B1,800.00,2026-02-04,
2026-02-04,,Ash,North,payment,A1,100.00,,
2026-02-04,,Ash,North,payment,A1,100.00,,
2026-02-04,,Ash,North,payment,A1,100.00,,
2026-02-04,,Ash,North,payment,A1,100.00,,
2026-02-04,,Ash,North,payment,A1,100.00,,
2026-04-01,,Ash,North,invoice,A2,1200.00,2026-05-01,
2026-04-15,,Cedar,South,invoice,C1,300.00,2026-05-15,
2026-04-20,,Birch,South,dispute,B1,200.00,,Damaged
2026-06-01,,Cedar,South,payment,,50.00,,
```

1. **Press Open CSV, and choose the file.** It opens on its last entry, 1 June 2026. There's $300.00 in "1–30 days", $1,200.00 in "31–60 days" and $800.00 in "Over 90 days". Less $50.00 of unapplied credit, the total owed is $2,250.00.
2. **Read "Call this week".** It has 2 calls for $1,800.00. Birch is first, with $600.00 of old debt that they don't dispute. Ash usually pays on time, but has slipped by 31 days, with $1,200.00 to chase. Cedar is named under the list as too new to rank.
3. **Click Ash.** Their panel, further down, says why they're listed, and shows their payments and invoices.
4. **Press Log a call.** Give a promised amount of 1200.00, choose tomorrow as "Pay by", and press **Log the call**. The date moves to today, and Ash goes on hold. Cedar's debt is old by now too, so Birch and Cedar make 2 calls for $850.00.
5. **Press Save calls** to keep a copy. Then press **Remove** beside the call, or the browser will keep it for any customer named Ash.

Each week, open your latest ledger and work down the list. Anyone who breaks a promise comes back at the top. To look back, drag the handle, type a date or press Play.

## The rules

### The date

Everything is shown as it stood at the end of the chosen date, and nothing that was recorded later affects it. The one exception is the handle's range, which runs from the first entry to today, or to the last entry if that's later.

A ledger opens on today if its last entry was recorded 1 to 14 days ago, so that the calls made since then show. Any other opens at its last entry.

A typed date shows as soon as it's inside the ledger, but only the one that you end with counts. Enter takes a date that's outside the ledger, such as one in the year 0026, to the nearer end. If you leave the field instead, or the date is incomplete or impossible, the page goes back to the day that it had before you began typing.

### Balances

- The five bands, less unapplied credits, equal the total owed to the cent. Disputed money stays in its band.
- An entry appears on the day that it was *recorded*, and a payment's lateness goes by the day that it's *dated*. A day's invoices are taken first, its allocations last, and the rest in the file's order.
- A payment goes to the undisputed part of the invoice that it names first, and a credit note to the disputed part. Whatever the invoice can't take is **unapplied credit**, as is money that names no recorded invoice. It keeps its kind and its date however long it waits, so a payment is timed by when it was made, and not by when it was matched.
- A new invoice takes any unapplied credit of its customer's that named it, in the order that it was recorded. Other credit waits for an allocation.
- An **allocation** can use any of the customer's unapplied credit. It prefers one with the same *dated* day, then one of just the amount that it needs, and then the one that has waited longest. If it finds too little credit, or too little open, it moves what it can, and "All entries" gives both figures, as in "$4,000.00 of $10,000.00".
- A **resolution** ends as much of its invoice's dispute as its amount, or all of it if that's less, or if the amount is blank or 0.00. A later dispute is taken to be about the money that was last released, as far as that goes.

### Usual delay and slip

- A customer's **usual delay** is the median lateness of their payments before the last 60 days, disputed or not. Of two middle values, it takes the larger. With fewer than five such payments, they're **too new to rank**.
- A payment counts once there, however many invoices it goes to, and not while it's all unapplied. Two payments on one day are two. Its lateness is the average over those of its cents that have gone to invoices, rounded down, so −0.5 days is −1.
- **Slip** is how many days past the usual delay the average cent has run, rounded down. It covers what they paid in the last 60 days and what they'd usually have paid by now, an invoice at a time, so paying one early doesn't make up for another. Unapplied credit doesn't lower it.
- Disputed money stays in that average with no slip, since leaving it out could raise the average of the rest. Once it's released, its clock starts no earlier than the resolution's date, or than that of any earlier resolution that left it disputed. The rest of the invoice keeps its own clock.

### Whom to call

The **amount to chase** is what's overdue and undisputed, less unapplied credits and the unpaid part of a waiting promise. **Old debt** is the part of it that's over 90 days overdue, and the credits and the promise come off that part first. A customer's panel gives their old debt whenever they have any.

A customer who has anything to chase goes by the first of these that fits them, before any promise comes off. Nobody else is named.

| If | They are | In order of |
|-|-|-|
| Their latest promise is broken | At the top, marked "Broken promise" | The amount to chase |
| Their slip is 7 days or more | In the ranking | Slip, and then the amount to chase |
| They have $100.00 or more of old debt | Between the top and the ranking, marked "Old debt" | Old debt |
| They're too new to rank | Named under the list | |

- The larger figure goes first, and any other tie goes by name, with A to Z ahead of small and accented letters. A row always shows the whole amount to chase, as do the list's total and its saved file. That file leaves the usual delay and the slip blank for someone who's too new to rank.
- A dispute never raises a customer. So if someone who's listed for old debt has a slip under 7 days only because of disputes, open or ended, they keep their mark but stay in the ranking, at its foot.
- Any of the four is **on hold** instead if their latest call's "Call again" date hasn't come, or if a waiting promise leaves nothing to chase, or leaves under $100.00 of the old debt that would list them. A "Call again" date that was set before their promise broke doesn't hold them. Those on hold are named under the list with their reasons, and counted beside its total.
- Someone who's listed for their slip is marked "New this week" unless they'd have been listed a week before, with no calls logged. So coming off hold makes nobody new.

### Calls and promises

A call is recorded today, and logging it moves the date to today. Its note may be blank. "Call again" is 1 to 60 days after the call, and starts at 7. A promise needs both a "Pay by" date, 0 to 60 days after the call, and an amount from $0.01 to $100 billion, written as 2500.00 or $2,500.00. A customer's panel lists their calls newest first, and today's can be removed. No call changes a balance, a chart or a slip.

A payment counts toward the promise that was its customer's latest at the end of the day that it was recorded, even one that's already kept or broken. Credit notes and allocations don't count.

| A promise is | When |
|-|-|
| Kept | Those of its payments that are dated by "Pay by" reach its amount |
| Kept late | Its payments reach its amount, but only with one that's dated after "Pay by" |
| Waiting | They don't reach it yet, through the third day after "Pay by" |
| Broken | They don't reach it, from the fourth day on. A new promise leaves it broken |
| Replaced | A new promise was made while it was waiting |

Calls on your own ledgers stay in the browser, and are all that a reload keeps. They go by the customer's name, ignoring capitals, from one file to the next, and are kept unseen while that customer isn't on the books. If the browser can't keep a call, the page says so, and the call counts until a reload. An invented ledger starts with no calls, and any that you log or open go when it does, and never mix with real ones.

### Charts, filters and tables

- Clicking a band, a region or a customer filters the chart of how balances rolled. A band follows the invoices that were in it on any of the chart's dates. A region or a customer also narrows the bands and the timeline, and a region narrows the call list. Changing the ledger clears the filters and the search.
- **Peak** is the most that the timeline's five bands came to at the end of any day up to the chosen date, rounded to about three figures. It doesn't take off unapplied credits. The timeline is drawn through up to about 80 evenly spaced days, the chosen date and the peak's earliest day, where it reaches the top. So it can miss a lower spike, and it lies flat while Peak is $0.
- A customer's chart has a dot for each overdue invoice, and for each part of a payment that went to an invoice. To get the figures of a dot, a bar or a ribbon, point at it, or Tab to its chart and use Left, Right, Home and End.
- The call list and a customer's tables say "Scroll for more" while they have more below. The list starts at its top for each ledger or region, and the tables do for each customer, though they keep their sort order. "All entries" shows every note and invoice number whole.

### Files

Both kinds of file are CSV, with their headings spelled as shown, in any order. Other columns are ignored. A blank line is skipped, and so is a row of bare commas with a cell for each heading. One bad row has the whole file refused, with the reason and its line in the file, and nothing on the page changes. That line counts the headings, any skipped rows and each line of a long note.

**A ledger** has the example's headings, and may leave out `note`, and `dated`, which is then the day of recording. `kind` is `invoice`, `payment`, `credit_note`, `allocation`, `dispute` or `resolution`. A customer's region is that of their earliest entry. Save CSV writes the entries up to the chosen date with the amounts that they came with, and a blank as 0.00. A ledger is refused if:

- a date is outside 1970 to 2169, an entry is dated after it was recorded, or an invoice has no due date.
- an amount isn't in dollars and above zero, or the amounts come to over $100 billion. A resolution's may be blank or 0.00, and doesn't count toward that.
- a customer's invoice number is repeated, or an allocation, a dispute or a resolution names no invoice that's on the account by then. Only a payment or a credit note may leave `invoice` blank.
- a resolution is dated before a dispute that's ahead of it on its invoice, even one that has ended. That goes by the dispute's *dated* day, and equal dates are fine.
- two customers' names, two regions or two of one customer's invoice numbers differ only in capitals. The reason gives both spellings. "Emile" and "Émile" are different names, but an accent is the same however it was typed, ß counts as ss, and Turkish ı as i. Different customers may share an invoice number.

**A file of calls** is apart from the ledger, and needs all six of these headings:

    recorded,customer,again,amount,by,note
    2027-02-01,Birch,2027-02-08,3000.00,2027-02-15,Spoke to accounts

Save calls writes the calls oldest first, including the unseen ones, and leaves `amount` and `by` blank where there's no promise. Open calls adds a file's calls and leaves the date alone. It refuses a row that breaks the form's rules, or is recorded after today. It skips one if a call with the same customer, dates, promise and note is already there, but each such call stands for only one row, so two unanswered calls on one day stay two. A day's calls go in the order that they were added.

## Limits

- There's no least amount for a call by slip, so a customer can be listed for one cent.
- Unapplied credit can't be applied on the page. That takes an allocation in the ledger.
- A large dispute can hide a real slip, since it weighs the average down.
- "Save calls" leaves out the calls after the chosen date, and doesn't say so. That matters when an old ledger opens at its last entry, so move the date to today first.
- Names that differ only in their inner spaces are two customers.
- Bare `"` ditto marks in notes can swallow a row, since two of them read as one long note.
- Any payment can keep a promise, whatever invoice it was for.
- A very small promise can put an old debt on hold, as $1.00 does for $100.00.
- A promise can show as broken because the ledger ends before today, and so lacks its payment.
- A file of calls can't be taken back once it's opened.
- A tab that's left overnight keeps yesterday's date until something rereads it, such as opening a file or pressing "Log a call".
- A click outside "Log a call" closes the form and loses the note.
- Each move of the handle replays the ledger. With no GPU, a move took about 0.1 s for 3,500 entries, 0.5 s for 32,000 among 400 customers, and 7 s for 177,000 among 20,000. Choosing a customer who has tens of thousands of entries takes from several seconds to a minute.

## What's proved, and what's only tested

    stet prove --thorough             # proves the claims
    stet test --thorough --scripts    # runs the tests, some of them in Chromium

The proofs cover the calculations in site/src/rules. These things are proved:

- **The balances add up.** The bands, less unapplied credits, equal the total owed, for one customer or any group. Each band holds just the invoices that are as late as its name says. Each customer has one account, which only their own entries touch, and owes what they were invoiced less what they paid or were credited. The regions add up to the total.
- **Money goes where the rules for balances say.** Entries are taken in that order, and each changes only the invoice that it names. Money that names an invoice is never left unapplied while that invoice is open, and what an allocation is said to have moved is what left the unapplied credits.
- **Later entries and calls change nothing.** Two ledgers that differ only after a day give identical books for that day, and only the calls and payments that were recorded by then can reach the call list.
- **A dispute never raises a customer.** Without their disputes, everyone would owe the same in the same bands. If they're listed, they'd also be listed at that place or a higher one, with at least as much slip, old debt and money to chase, whatever calls were logged. Others can move up as they move down. An old debt stays in the ranking only if some of the customer's money was disputed.
- **Nobody is chased for too much.** That's never more than they owe, less what they dispute, and nobody is listed who disputes all that's overdue. Old debt is as the rules say, and never more than the amount to chase or the "Over 90 days" band.
- **The usual delay is the rules' median,** and never has more delays in it than the customer has payments from before the last 60 days. In the slip, each cent counts for just the days that it ran past that delay with no dispute to excuse it.
- **Who is listed, in what order, and who is on hold and why, follow the rules.** A listed customer has the slip that they'd have with no calls.
- **Nobody gets lost.** Whoever would be listed with no calls, or has $100.00 of old debt, or has a broken promise and anything to chase, is listed or on hold, and nobody is both. Whoever is too new to rank, and has money to chase, is named in just one place. No hold is left 64 days after the last call.
- **A payment counts toward one promise at most,** and each promise's state is the one in the table. A call is refused just when its dates or its amount break the form's rules.
- **Peak is what the bands came to on some day up to the chosen date,** and no such day had more, so it never falls as the date moves on. The days that are drawn are in order, and include the peak's.
- **The roll chart loses no money.** What a band opens with was cleared, stayed or rolled on, and what it closes with stayed, arrived or was newly invoiced. Choosing a band follows just its invoices, and leaves its own balances as they were. The charts see the bands that the books really had on each earlier date.

These things are only tested:

- **The page itself is tested** mostly against small ledgers that were worked out by hand. That covers what it draws and rounds, its words and marks, the roll rates, the filters, typing a date, the day that a ledger opens on, and showing each allocation and promise on the right row. That it looks the same without later entries is tested on two dates of one ledger, and without later calls on one.
- **Four things that decide the call list are tested,** and the proofs take them as given. They are which money the slip averages over, the exact amount to chase, that a call takes 7 days of slip, and the slip that someone would have without disputes.
- **Promises and holds are proved in two halves,** which are finding a customer's calls and payments, and what follows from those. That the second half is handed the right calls, payments and day is tested.
- **Files and storage are tested.** That covers reading, refusing and saving files, keeping calls in the browser, the order of a day's calls, which names count as the same, and reading a typed amount.

The usual delay, the slip and the amount to chase are also compared with a model that goes a cent at a time, and the promises and the list with one that goes a day at a time. The page checks as it runs that no number overflows, and that no more of an invoice is disputed or released than it has.

## The code

| In site/src | What it has |
|-|-|
| app.stet | The page, put together from its views |
| desk.stet, scope.stet, call_log.stet | The state: the ledger and the date, the filters, and the logged calls |
| views/ | The panels, charts and fields, each beside its styles and tests |
| sample/ | The invented customers and their entries |
| rules/ | Plain functions, each beside its claims and tests |
| rules/proofs/ | The steps of the longer proofs, which you needn't read to know what's claimed |
| rules_on_page/ | Tests that follow one rule through the whole page, from a file to what's shown |
| testing/ | The ledgers, steps and readers that the page's tests share |
| readme.tests | The example above, run as it's written here |

The rules build on each other in this order:

| In site/src/rules | What it has |
|-|-|
| ledger, order, debt, invoice, account, books | Entries, and replaying them into accounts. account_spec says what each entry should do |
| bands, standings, rolls, history, peak | The bands, and the figures for the tables and charts |
| habit | The usual delay and the slip |
| logged_call, promises, diary | A logged call, what became of its promise, and the calls that are known on a day |
| outcome, call_list | Where one customer ends up, and the list's order |
| ledger_file, logged_calls_file, call_list_file | The three files. csv_file has what reading the first two has in common |
| line_up | A helper that puts allocations and promises on their rows |
| disputes, hindsight | The claims that compare two ledgers, or two days |
| slow_model.tests, promises_model.tests, examples.tests | The two models, and short ways for tests to write entries and calls |

What the browser keeps is a saved type, which saved/ records, so run `stet accept` after changing it.

The page uses Stet's look, data tables, tabs, dialog, tooltips, toasts, file button and icons. Stet has no charts, so those are SVG. These parts were left out:

- range_slider has two thumbs, so the handle is the browser's own slider.
- combobox would repeat the customer table's search.
- shortcuts isn't needed, since the controls have their own keys.
- data_table isn't used for the call list, whose order is its point and shouldn't be changed.
