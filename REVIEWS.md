# Reviews

## 2027-01-07, at f6592ec
**No bug was found.** There are ten gaps below for the owner to decide on.

### What was tried, on the built server
- 40 random histories of 300 steps, against a separate model: discounts, freight, printed totals,
  returns in any order, new names, repeats, runs, declarations and kills. The 3,279 documents, their
  balances, month's ends, names and numbers, and every page of parts agreed with it.
- 43 odd invoice numbers (slashes, `%`, `?`, `/customer`, Unicode) on each route that takes one. Bad
  names, JSON and cursors, and the edges of dates, amounts and line numbers.
- A stranger, an accountant on the chief's routes, a disabled accountant, and 130 accountants.
- A run of 1,000,000 invoices, with 600 changes of name and a kill while it was calculating, and
  four acceptances at once. It was staged in 19 s, the server peaked at 1.4 GB, and all came out
  right.
- The largest inputs: 1,100 invoices of 1,000 lines, 1,000 returns of 1,000 lines in 1,000 months,
  and an upload of 150,000 products. No request that was timed took half a second.
- An older release's data, a linked data folder, a second server on it (refused) and a journal cut
  short. That's refused too, unless only its last changes are lost, as in a power cut. The server
  then logs the cut, and starts without them.

### Gaps for the owner to decide
Each was seen, and all but 3, 4 and 5 are named in README.md or NOTES.md. The ones that could hurt
most come first. A is 10 of tea for 100.00 at 19%, dated 2026-01-15, for "Cafe Rosa".

1. **A credit note can be issued under a name that has already been put right.** Import A, stage tea
   at 7%, change the name to "Rosa GmbH" and accept. CN-000001 is for "Cafe Rosa", with no warning,
   and can never be replaced. The ticket says "from then on", and rule 5 says "as it was staged".
   Should a new name make the run stale, as a return does? See the open question in NOTES.md.
2. **An invoice that's imported late keeps the wrong rate, and nothing shows it.** Accept tea at 7%,
   and then import B, which is like A. B stays at 19% with nothing `to_correct`, and the month-end
   empty run is `nothing_to_correct`. Only uploading the classifications again finds it.
3. **A chief accountant can't be removed.** Restart with another `CHIEF_NAME`, and there are two
   chiefs. The new one gets 403 `outranked` for disabling the old one, who can still log in and
   accept a run. That matters when a chief leaves, or their password gets out.
4. **A return that was recorded wrongly can't be undone.** Record a return of 10 of A, where 1 was
   meant. Sending it again with 1 gets 409 `number_taken`, and a later real return gets 409
   `over_returned`. Every later run leaves out those goods. Nor can a return that was sent with
   `at_current_rates` be given its printed totals afterward, so tax that it really credited twice
   is never taken back.
5. **`unmatched` misses a product that's misspelt on only some invoices.** With three invoices for
   "tea", "Tea" and "tea" with a zero-width space, tea at 7% corrects the first, and `unmatched` is
   empty.
6. **A printed return can credit tax twice, or at any rate.** With A corrected to 7%, returns of 4
   with -7.60 at 19% and with -40.00 at 100% are both recorded. They show in `to_correct`, and an
   empty run put them right. But no route lists such invoices before someone starts that run.
7. **A line at 0% is corrected like any other.** If A is an export at 0%, tea at 7% issues a
   supplementary invoice for 7.00. No invoice can be left out of a run, or removed once imported.
8. **A credit note that refunds freight can't be recorded as it was printed.** If A has 10.00 of
   freight, a full return of -110.00 and -20.90 gets 400. Recorded without totals, it leaves the
   freight charged, and tea at 7% then credits 1.20 of tax that the customer already has back.
9. **Months can stay wrong for good.** In test/before_parts, A's correction has -7.20 in January,
   where today's split gives -12.00 in January and 4.80 in April. Neither an empty run nor the same
   upload changes that. The same goes for two printed returns whose wrong rates cancel.
10. **"Rounding" can be 30 euros.** An invoice of 1,000 lines of 10.00 at 19% is imported with a
    printed tax of 1,930.00, where 1,900.00 is right. It has nothing `to_correct`, and tea at 19% is
    `nothing_to_correct`.
