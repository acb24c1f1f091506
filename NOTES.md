# Notes

## Rules that must always hold
1. An invoice plus its returns and corrections equals the properly calculated invoice, to the cent,
   at each rate.
2. A document that has been issued is never edited or removed.
3. Running the same correction again creates nothing, whether or not it has classifications.
4. Returned goods are never credited twice.
5. Nothing is issued until the chief accountant accepts it, and then the whole run is, exactly as
   it was staged.
6. Document numbers have no gaps, and none is used twice.
7. A correction's parts add up to its document at each rate, or to nothing if it has none. So a
   run's months together add up to its documents.
8. A return of goods whose rate was corrected is never booked at a rate that its sender didn't
   state.
9. Once a run with no classifications is accepted, or finds nothing, no invoice has anything
   `to_correct`, except through a return recorded since it started.
10. When a run is accepted, each invoice that it has split is right to the cent at every month's
    end.
11. Every accepted part is either open or in exactly one declaration. A declaration equals its
    parts, and neither ever changes.
12. Changing a customer's name changes no amount, rate or document number, and gives a run nothing
    to correct.
13. An invoice or a return that's sent again changes nothing, not even the invoice's name.
14. No new invoice or return is stored with an invisible character in its number, other than a plain
    space inside it. An invisible character is white space of any kind, a control character, or one
    that Unicode calls default ignorable.
15. A line with `no_discount` bears none of the discount, and the other lines bear all of it, to the
    cent.
16. Only the chief whom `CHIEF_NAME` names at the current start can disable a chief, and never
    themselves.

## Other rules
### Requests
- Products, classes, numbers and references are matched exactly, including case. The last three
  can't have a plain space at either end.
- Invisible characters around a product, including plain spaces, are ignored on an invoice and
  refused in an upload. A product of only invisible characters is imported, and no upload can
  classify it.
- Nothing may be dated in the future, which is any day that hasn't begun three hours east of UTC. A
  return can't be dated before its invoice. A new invoice can't be dated before 1999-01-01, though
  an upload's entries can.
- An invoice, a return or a declaration that's sent again gets 200, and a different one under the
  same number or reference gets 409 `number_taken`. Both hold even if it breaks a rule that's only
  for new ones. A return's number only has to be unique within its invoice.
- Sizes: 1,000 invoices or 2 MB in a batch; 1,000 lines, 1,000 returns and 1,000,000,000 euros of
  goods on an invoice; 8 MB in an upload, and 100 dates for one product or class. Amounts and rates
  have two decimal places, and quantities three.

### Invoices
- A new invoice's number can't have a part that's just `.` or `..`, where parts end at `/`, `\` or
  `;`. No URL could name that invoice.
- A discount gets 400 if it's more than the amounts of the lines that share it. If all of an
  invoice's goods are free, its lines share the freight equally.
- The spare cents of a discount or of freight go to the lines that lost most by rounding down, and
  to the earlier in a tie.
- An invoice's printed totals need our total net, may only use its lines' rates, and must be within
  the allowance at each rate and in all.
- A customer's name needs a character that isn't invisible, on a new invoice and in any change of
  name, even one back to the imported name. It's kept just as it was sent.
- An invoice that's sent again is `already_known` with its imported name or its current one.
- An invoice's page has `imported_customer` while its name differs from the imported one, and a
  line's `no_discount` only where it's true.

### Returns
- A line's refund is rounded once for all of its returns together.
- A return's allowance counts each line of the invoice that it names once, however many entries name
  it. Its printed net must be that near the goods' worth, and its tax that near the tax of its
  rates, at each rate and in all.
- A return without printed totals doesn't make up for a cent that the billing system rounded
  differently.
- A return needs `totals` or `at_current_rates` if any of its lines has a `current_rate` that
  differs from its `rate`. So a line that has been corrected back to its invoice's rate doesn't call
  for either.
- A new return gets 400 if it has both `totals` and `"at_current_rates": true`. On a repeat,
  `at_current_rates` is ignored, and the reply has today's `to_correct`.
- Until an invoice's first correction, its returns may be out by 3 cents, in the net and in the tax,
  for each line that has had goods back, at that line's rate, and leave nothing `to_correct`.

### Runs and documents
- An upload stands alone. It needs a rate for each class from the first day that a product is in it,
  and two entries for one product or class can't have the same date. Rates with no classifications
  get 400. A rate depends on the product and the date alone.
- A run with classifications only covers invoices with a product that it classifies on the invoice's
  date. Other lines keep the rates that they have, including those from earlier runs.
- An invoice that's imported after a run has started may be left for the next run.
- A product is unmatched if no invoice that the run looked at has it, dated on or after the
  product's earliest `from`. One that's already at the right rate is matched. Only a run that's
  `staged`, `accepted` or `nothing_to_correct` shows `unmatched_count`, and `unmatched` with the
  first 100 in byte order. They never change, and block nothing.
- Changing a name doesn't make a run stale.
- Accepting a run again shows the same documents.
- If a change of rate makes no difference, as when all the goods are back, no document is issued.
  Accepting the run still saves the new rate, and any parts.
- A correction that lowers the price with tax is a credit note (CN-000001 and on). Any other is a
  supplementary invoice (SI-000001 and on), even if it comes to 0. The series never start again.
- A document is dated by the day in UTC on which its run was accepted. Its `period` is its invoice's
  month.
- An empty run's document lists no lines. It counts as a correction, so its invoice is then held to
  the cent, and a return that's dated before it needs `totals`.
- A correction has no part for a month that comes to nothing. A run's `periods` has each month that
  has a part, even if that month's parts cancel out.

### Declarations
- A declaration takes in all of its period's open parts, even those that cancel out. If they all do,
  or there are none, it gets 409 `nothing_open`, and they stay open. Otherwise wrong totals get 409
  `totals_differ`.
- A declaration's rows for one rate are added up, and rows that come to nothing are ignored. It's
  shown with its totals in that form, from the lowest rate to the highest.
- A declaration is the same as an earlier one if it has the same reference, period and totals. A
  quarter is never the same period as a month.
- Months and quarters may be mixed, and declared in any order, even before they've ended. A later
  run may add open parts to a period that was declared.

### Accounts
- A `CHIEF_NAME` that's already in use doesn't promote or enable anyone, or change their password.

### Data from older releases
- An invoice with a date, number or name that a new one may not have can still be shown, corrected,
  renamed and returned.
- A correction that was staged before corrections were split has one part, in its invoice's month,
  or none if it has no document. Its document shows no `parts`.
- A run that was started before unmatched products were recorded never shows them, even if it
  finished afterward.
- The first start adds up the runs that a release without declarations accepted, and that release
  can't open the data afterward. Nor can a release that couldn't change names open data that has a
  changed one. One without `no_discount` can't open data that has such a line, or a product with a
  plain space, a tab or a line break at one end.
