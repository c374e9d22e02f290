# Reviews

## 8 January 2027, of 2f22e52

**Tried,** on the built page in Chromium, and found right:
- The call list, its marks, those on hold or too new, and the bands, against a new model of the rules, on 10 dates each of 150 random ledgers with disputes and calls. On about 60 more: the roll chart's bars, Peak, and that a dispute never raises a customer.
- Odd names, notes, amounts and dates, and files that were doubled, cut short or of the wrong kind. Saving and reopening ledgers and calls, double clicks, two tabs, a restart of the browser, five time zones and a phone's width.
- The limits: $100 billion across 1970 to 2169 is exact. 185,000 entries among 20,000 customers open in 11 s, and a move takes 7 s.

Below, the date is 1 March 2027, and "the ticket's ledger" is the one in "Call about old debts that the average hides" (67769fb).

### Bugs

**1. One payment that covers five invoices counts as five payments, which can hide a late payer.** Open this, and go to the date:

    recorded,dated,customer,region,kind,invoice,amount,due,note
    2026-05-01,,Ash,North,invoice,A1,100.00,2026-06-01,
    2026-05-01,,Ash,North,invoice,A2,100.00,2026-06-01,
    2026-05-01,,Ash,North,invoice,A3,100.00,2026-06-01,
    2026-05-01,,Ash,North,invoice,A4,100.00,2026-06-01,
    2026-05-01,,Ash,North,invoice,A5,100.00,2026-06-01,
    2026-09-01,,Ash,North,payment,,500.00,,
    2026-09-01,,Ash,North,allocation,A1,100.00,,
    2026-09-01,,Ash,North,allocation,A2,100.00,,
    2026-09-01,,Ash,North,allocation,A3,100.00,,
    2026-09-01,,Ash,North,allocation,A4,100.00,,
    2026-09-01,,Ash,North,allocation,A5,100.00,,
    2026-11-15,,Ash,North,invoice,A6,8000.00,2026-12-15,

- Right: Ash is named as too new to rank, with $8,000.00 that's 76 days overdue. They've made one payment, and README.md says "With fewer than five payments, they aren't ranked", as does "How it works". The page does name them if A1 to A5 are one invoice of $500.00.
- Seen: Ash isn't listed, on hold or named. Their panel says "Usually pays 92 days late, and hasn't slipped. No call".
- It skews the median too. Add Ash's invoice H and its five payments from the ticket's ledger. Five of six payments are then on time, so Ash should be listed at +76 days. The page still says "Usually pays 92 days late", and lists nobody.

**2. A customer's table opens where the last customer's was scrolled to, and hides their oldest invoices.** This one is small. On the first invented ledger, choose Fairlight Studios, scroll "Open invoices" to its end, and choose Foxglove Nurseries.
- Right: Foxglove's table starts at INV-2207, which is the $1,369.14 of old debt that the panel names. The ticket asked that it not show seven of their ten invoices with no sign of the rest.
- Seen: it shows the last seven, from INV-2331 at 54 days late. The three oldest are out of sight, and there's no "Scroll for more", only the browser's own scroll bar. "All entries" hides the newest entries in the same way.

### For the owner to decide

Each was seen, and follows README.md, but could hurt a controller. All but the second and the last use the ticket's ledger.

1. **Should "Save calls" say when it leaves calls out?** Log a call, reload, and open the ledger again. It's over 14 days old, so it opens on 1 February, and "Save calls" writes only the headings, with no warning. The call is still in the browser, but the backup is empty.
2. **Should names that differ only in the spaces inside them be refused,** as "Ash" and "ASH" are? If "Ash Ltd" is invoiced $10,000.00, and the payment has two spaces or a no-break space in the name, the page shows two customers that look the same, and chases one for all of it.
3. **Should a large dispute hide a real slip?** Give Birch another invoice of $40,000.00, due on 1 January and all disputed. Their slip falls from 59 days to 5, and they're named nowhere, though $4,000.00 is undisputed and 59 days late.
4. **Does the exception for old debts stand?** It departs from the ticket, to keep SPEC.md's rule on disputes. Give Ash another invoice of $10,000.00, due on 1 January and all disputed. With the same $5,000.00 of old debt, they go from first to last.
5. **Should money that was paid before a call keep its promise?** Birch pays $2,000.00 on 26 February, and it's recorded on 1 March. A promise of the other $2,000.00, logged that day, is "Kept" at once, so it can never break.
6. **Should the page say that a ledger ends before the day that it opens on?** With a last entry on 15 February, it shows "The books as they stood on" 1 March. A promise to pay by 20 February is then "Broken", and first on the list, though the file couldn't have its payment.
7. **Should a token promise hold a customer?** With $100.00 of old debt and $9,000.00 more overdue, Cedar is on hold for a promise of $1.00, even after their "Call again" date.
8. **Should ties go alphabetically?** Equal old debts are listed as Ash, Zinc, eBay, Émile.
