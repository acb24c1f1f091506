# Notes

## Rules that must always hold
1. An invoice plus its returns and corrections equals the properly calculated invoice, to the cent,
   at each rate.
2. A document that has been issued is never edited or removed.
3. Running the same correction again creates nothing.
4. Returned goods are never credited twice.
5. Nothing is issued until the chief accountant accepts it, and then the whole run is, exactly as
   it was staged.
6. Document numbers have no gaps, and none is used twice.
7. A correction's parts add up to its document at each rate, or to nothing if it has none. So a
   run's months together add up to its documents.
8. A return of goods whose rate was corrected is never booked at a rate that its sender didn't
   state.
9. Once a run with no classifications is accepted, or finds nothing, no invoice has anything
   `to_correct`, except through a return recorded since it started. Running it again creates
   nothing.
10. When a run is accepted, each invoice that it has split is right to the cent at every month's
    end.
11. Every accepted part is either open or in exactly one declaration. A declaration equals its
    parts, and neither ever changes.
12. Changing a customer's name changes no amount, rate or document number, and gives a run nothing
    to correct.
13. Importing an invoice again never changes its name.
14. No new invoice or return is stored with an invisible character in its number, other than a plain
    space inside it. An invisible character is white space of any kind, a control character, or one
    that Unicode calls default ignorable.
15. A line with `no_discount` bears none of the discount, and the other lines bear all of it, to the
    cent.
16. Only the chief whom `CHIEF_NAME` names at the current start can disable a chief, and never
    themselves.

## Other rules
- A document bears the name that its invoice had when its run became `staged`, and keeps it.
  Changing a name doesn't make a run stale.
- A customer's name needs a character that isn't invisible, on a new invoice and in any change of
  name, even one back to the imported name. It's kept just as it was sent.
- A document's `period` is its invoice's month. Its parts are in that month and its returns'.
- A correction that was staged before corrections were split has one part, in its invoice's month,
  or none if it has no document. Its document shows no `parts`.
- An invoice gets no correction just because its months are out, if its documents add up. Its next
  correction puts the months right.
- A run's `periods` has each month that has a part, even if that month's parts cancel out.
- A declaration takes in all of its period's open parts, even those that cancel out. If they all do,
  it's refused, and they stay open.
- A declaration's rows for one rate are added up, and rows that come to nothing are ignored. It's
  shown with its totals in that form, from the lowest rate to the highest.
- A declaration is the same as an earlier one if it has the same reference, period and totals. A
  quarter is never the same period as a month.
- A period may be declared before it has ended, and periods may be declared in any order.
- Freight is taxed at the rates of the goods, shared by their value, and isn't refunded with a
  return.
- There's one company, and all is in euros. A rate depends on the product and the date alone.
- The only earlier corrections that count are those that this service issued.
- The chief accountant may accept a run that they uploaded.
- An invoice at the right rates isn't corrected for rounding alone until it has had a correction,
  though rule 1 says "to the cent".
- A return's printed totals are recorded at whatever rate they bear, even 100%. That breaks rules 1
  and 4 until a run that covers its invoice is accepted. Refusing it wouldn't undo the billing
  system's credit note.
- A run with classifications only covers invoices with a product that it classifies on the invoice's
  date. Other lines keep the rates that they have, including those from earlier runs.
- An empty run's document is a correction like any other. It lists no lines, its invoice is then
  held to the cent, and a return that's dated before it needs `totals`.
- An upload stands alone. It needs a rate for each class from the first day that a product is in it,
  and two entries for one product or class can't have the same date.
- Products, classes, numbers and references are matched exactly, including case. The last three
  can't have a plain space at either end. Invisible characters around a product, including plain
  spaces, are ignored on an invoice and refused in an upload. So no upload can classify a product
  that has nothing else.
- A run that was started before unmatched products were recorded never shows them, even if it
  finished afterward. Nor does a staged run once it's discarded or stale.
- A new invoice's number can't have a part that's just `.` or `..`, where parts end at `/`, `\` or
  `;`. No URL could name that invoice.
- An invoice that's imported after a run has started may be left for the next run.
- If a change of rate makes no difference, as when all the goods are back, no document is issued.
  Accepting the run still saves the new rate.
- A correction that lowers the price with tax is a credit note (CN-000001 and on). Any other is a
  supplementary invoice (SI-000001 and on), even if it comes to 0. The series never start again.
- A document is dated by the day in UTC on which its run was accepted.
- If all of an invoice's goods are free, its lines share the freight equally.
- An invoice's printed totals need our total net, and may only use its lines' rates, and must be
  within 3 cents a line of ours, at each rate and in all. A return's must be within 3 cents of the
  goods' worth for each line of the invoice that it names, however many entries name it, and have
  the tax of their rates to within as much, at each rate and in all. But they may be at any rate.
- A return without printed totals is credited by our calculation, at the invoice's current rates. So
  it doesn't make up for a cent that the billing system rounded differently.
- A line that has been corrected back to its invoice's rate can come back with neither `totals` nor
  `at_current_rates`, like one that was never corrected.
- A return that's dated before the day of the invoice's latest correction needs its printed totals,
  even with `at_current_rates`. If they're at the old rate, the next run that covers the invoice
  takes back the tax that was credited twice.
- An invoice or a return that's sent again changes nothing, and a different one under the same
  number gets 409. Both hold even if it breaks a rule that's only for new ones. A return's number
  only has to be unique within its invoice. The reply to a repeated return has today's `to_correct`.
  `at_current_rates` is ignored on a repeat, even beside `totals`.
- Nothing may be dated in the future, and a return can't be dated before its invoice. A new invoice
  can't be dated before 1999-01-01, though an upload's entries can.
- Any accountant may discard any open run. Accepting a run again shows the same documents.
- Sizes: 1,000 invoices or 2 MB in a batch; 1,000 lines, 1,000 returns and 1,000,000,000 euros of
  goods on an invoice; 8 MB in an upload, and 100 dates for one product or class. Amounts and rates
  have two decimal places, and quantities three.
