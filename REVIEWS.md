# Reviews

The four bugs below have since been fixed, and an unanswered call no longer ends the chase of a broken promise. On the other questions, the owner has decided that the page stays as it is.

## 8 January 2027, of 2f22e52

**Tried,** on the built page in Chromium, and found right:
- The call list, its marks, those on hold or too new, and the bands, against a new model of the rules, on 10 dates each of 150 random ledgers with disputes and calls. On about 60 more: the roll chart's bars, Peak, and that a dispute never raises a customer.
- Odd names, notes, amounts and dates, and files that were doubled, cut short or of the wrong kind. Saving and reopening ledgers and calls, double clicks, two tabs, a restart of the browser, five time zones and a phone's width.
- The limits: $100 billion across 1970 to 2169 is exact. 185,000 entries among 20,000 customers open in 11 s, and a move takes 7 s.

Below, the date is 1 March 2027, and "the ticket's ledger" is the one in "Call about old debts that the average hides" (67769fb).

### Bugs

**1. One payment that covers five invoices counts as five payments, which can hide a late payer.** Open this, and go to the date:

    recorded,dated,customer,region,kind,invoice,amount,due,note
    2026-05-01,,Ash,North,invoice,A1,100.00,2026-06-01,
    2026-05-01,,Ash,North,invoice,A2,100.00,2026-06-01,
    2026-05-01,,Ash,North,invoice,A3,100.00,2026-06-01,
    2026-05-01,,Ash,North,invoice,A4,100.00,2026-06-01,
    2026-05-01,,Ash,North,invoice,A5,100.00,2026-06-01,
    2026-09-01,,Ash,North,payment,,500.00,,
    2026-09-01,,Ash,North,allocation,A1,100.00,,
    2026-09-01,,Ash,North,allocation,A2,100.00,,
    2026-09-01,,Ash,North,allocation,A3,100.00,,
    2026-09-01,,Ash,North,allocation,A4,100.00,,
    2026-09-01,,Ash,North,allocation,A5,100.00,,
    2026-11-15,,Ash,North,invoice,A6,8000.00,2026-12-15,

- Right: Ash is named as too new to rank, with $8,000.00 that's 76 days overdue. They've made one payment, and README.md says "With fewer than five payments, they aren't ranked", as does "How it works". The page does name them if A1 to A5 are one invoice of $500.00.
- Seen: Ash isn't listed, on hold or named. Their panel says "Usually pays 92 days late, and hasn't slipped. No call".
- It skews the median too. Add Ash's invoice H and its five payments from the ticket's ledger. Five of six payments are then on time, so Ash should be listed at +76 days. The page still says "Usually pays 92 days late", and lists nobody.

**2. A customer's table opens where the last customer's was scrolled to, and hides their oldest invoices.** This one is small. On the first invented ledger, choose Fairlight Studios, scroll "Open invoices" to its end, and choose Foxglove Nurseries.
- Right: Foxglove's table starts at INV-2207, which is the $1,369.14 of old debt that the panel names. The ticket asked that it not show seven of their ten invoices with no sign of the rest.
- Seen: it shows the last seven, from INV-2331 at 54 days late. The three oldest are out of sight, and there's no "Scroll for more", only the browser's own scroll bar. "All entries" hides the newest entries in the same way.

### For the owner to decide

Each was seen, and follows README.md, but could hurt a controller. All but the second and the last use the ticket's ledger.

1. **Should "Save calls" say when it leaves calls out?** Log a call, reload, and open the ledger again. It's over 14 days old, so it opens on 1 February, and "Save calls" writes only the headings, with no warning. The call is still in the browser, but the backup is empty.
2. **Should names that differ only in the spaces inside them be refused,** as "Ash" and "ASH" are? If "Ash Ltd" is invoiced $10,000.00, and the payment has two spaces or a no-break space in the name, the page shows two customers that look the same, and chases one for all of it.
3. **Should a large dispute hide a real slip?** Give Birch another invoice of $40,000.00, due on 1 January and all disputed. Their slip falls from 59 days to 5, and they're named nowhere, though $4,000.00 is undisputed and 59 days late.
4. **Does the exception for old debts stand?** It departs from the ticket, to keep SPEC.md's rule on disputes. Give Ash another invoice of $10,000.00, due on 1 January and all disputed. With the same $5,000.00 of old debt, they go from first to last.
5. **Should money that was paid before a call keep its promise?** Birch pays $2,000.00 on 26 February, and it's recorded on 1 March. A promise of the other $2,000.00, logged that day, is "Kept" at once, so it can never break.
6. **Should the page say that a ledger ends before the day that it opens on?** With a last entry on 15 February, it shows "The books as they stood on" 1 March. A promise to pay by 20 February is then "Broken", and first on the list, though the file couldn't have its payment.
7. **Should a token promise hold a customer?** With $100.00 of old debt and $9,000.00 more overdue, Cedar is on hold for a promise of $1.00, even after their "Call again" date.
8. **Should ties go alphabetically?** Equal old debts are listed as Ash, Zinc, eBay, Émile.

## 8 January 2027, a second review, of a3f604f

The code hasn't changed since the review above, so its bugs and questions stand. I looked elsewhere, and found no wrong balance and no lost call.

**Tried,** on the built page in Chromium, and found right:
- The roll chart's ribbons and rates, against a new model, on 8 dates each of 42 random ledgers with a mix of filters. On the same dates: "New this week", and the list for one region. 84 of those views were the same in a new tab that had opened their Save CSV.
- The tables' sorting, search and paging, and scrolling through all of 600 invoices, at a phone's width too.
- Play, the keys on the handle and the roll chart, a form left open over midnight, storage that's refused or cleared, six browser locales, and 1,000 regions.

As above, today and the chosen date are 1 March 2027.

### Bugs

Both are small, and are on the first invented ledger.

**1. A mistyped date leaves the books on some other day, with no warning.** Click the month in the date field, and type a key at a time, starting from 1 March each time.

| Typed | Right | Seen |
|-|-|-|
| 12/31/26, then Enter | 2 September 2025, the ledger's nearer end, since the field has the year 0026. Reading it as 31 December 2026 would do too | 1 January 2027 |
| 01/20/26, then Enter | The same end, or 20 January 2026 | 20 January 2027 |
| 01/15/2028, then a click elsewhere | 1 March | 15 January 2027 |
| 02/29/2027, then Enter | 1 March, since there's no such day | 2 February 2027 |

README.md says that a typed date outside the ledger "goes to the nearer end on Enter, and is dropped if you leave the field". The heading does give the day that's shown, but the first two look enough like what was typed to be taken for it.

**2. A dispute's reason can't be read on a wide screen.** Choose Dovetail Joinery, and "All entries".
- Right: the dispute on INV-2539 reads "No purchase order", as it does on a phone. It's the only place where the page says why money is disputed.
- Seen: "Dispute raised No pur…" at 1,920 pixels wide, and it's cut at 1,440 and 1,280 too. Pointing at a cut note shows no more of it. Long invoice numbers are cut in the same way.

### For the owner to decide

Each was seen, and could be meant, but could hurt a controller. The first five use the ticket's ledger.

1. **Should an unanswered call end the chase of a broken promise?** Make A1 due on 1 January. Call Ash on 2 February, with a promise of $5,000.00 by 15 February, and they're first on the list once it breaks. Call on 22 February, with the note "No answer" and "Call again" on the 23rd. On the 23rd, and still on 1 March, they're neither listed nor on hold, with nothing paid.
2. **Should a routine payment keep a promise about an old debt?** On 25 January, Ash promises A1's $5,000.00 by 5 February. Their usual payment of A2 makes that "Kept", with "$100,000.00 of $5,000.00 paid", and A1 untouched. So a customer who skips one invoice and pays the rest will seldom break a promise.
3. **Should money that's paid but not yet matched count as late?** Birch pays $4,000.00 on 1 January, B1's due date, naming no invoice. Give them $10.00 more, due on 28 February. They're listed as having slipped by 58 days, though nothing of theirs was more than a day late.
4. **Should there be a way to take back a file of calls?** Open one that was meant for another company's Birch, with a call on 22 February and "Call again" on 20 April. This Birch goes on hold until then, and only today's calls have "Remove".
5. **Should a tab that's left overnight reach the new day?** On 2 March the handle still ends on 1 March, and typing 2 March goes back to the 1st. Whoever was to be called again on the 2nd stays on hold, until something such as opening the ledger again rereads the date.
6. **Should a note that swallows a row be refused?** Take invoices of $100.00, $200.00 and $400.00, where the last two have a bare `"` as a ditto mark for their note. That's legal CSV for one note of two lines, so the file opens with $300.00 owed, and no warning.
7. **Should a click outside "Log a call" throw away the note?** It closes the form without asking, and what was typed is gone.
8. **Is a minute too long for a very large customer?** Choosing one with 35,000 entries takes 9 s, much as README.md says. With 99,000 it freezes the page for 65 s, and each move then takes 46 s, against 3 s before they were chosen.
