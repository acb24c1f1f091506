# Reviews
The owner has decided on gaps 1 to 20. Gaps 3, 11, 13 and 19 have been mended, and so has 5 for
invisible characters. The others stand as limits.

## 2027-01-07, at f6592ec
**No bug was found.** There are ten gaps below for the owner to decide on.

### What was tried, on the built server
- 40 random histories of 300 steps, against a separate model: discounts, freight, printed totals,
  returns in any order, new names, repeats, runs, declarations and kills. The 3,279 documents, their
  balances, month's ends, names and numbers, and every page of parts agreed with it.
- 43 odd invoice numbers (slashes, `%`, `?`, `/customer`, Unicode) on each route that takes one. Bad
  names, JSON and cursors, and the edges of dates, amounts and line numbers.
- A stranger, an accountant on the chief's routes, a disabled accountant, and 130 accountants.
- A run of 1,000,000 invoices, with 600 changes of name and a kill while it was calculating, and
  four acceptances at once. It was staged in 19 s, the server peaked at 1.4 GB, and all came out
  right.
- The largest inputs: 1,100 invoices of 1,000 lines, 1,000 returns of 1,000 lines in 1,000 months,
  and an upload of 150,000 products. No request that was timed took half a second.
- An older release's data, a linked data folder, a second server on it (refused) and a journal cut
  short. That's refused too, unless only its last changes are lost, as in a power cut. The server
  then logs the cut, and starts without them.

### Gaps for the owner to decide
Each was seen, and all but 3, 4 and 5 are named in README.md or NOTES.md. The ones that could hurt
most come first. A is 10 of tea for 100.00 at 19%, dated 2026-01-15, for "Cafe Rosa".

1. **A credit note can be issued under a name that has already been put right.** Import A, stage tea
   at 7%, change the name to "Rosa GmbH" and accept. CN-000001 is for "Cafe Rosa", with no warning,
   and can never be replaced. The ticket says "from then on", and rule 5 says "as it was staged".
   Should a new name make the run stale, as a return does? See the open question in NOTES.md.
2. **An invoice that's imported late keeps the wrong rate, and nothing shows it.** Accept tea at 7%,
   and then import B, which is like A. B stays at 19% with nothing `to_correct`, and the month-end
   empty run is `nothing_to_correct`. Only uploading the classifications again finds it.
3. **A chief accountant can't be removed.** Restart with another `CHIEF_NAME`, and there are two
   chiefs. The new one gets 403 `outranked` for disabling the old one, who can still log in and
   accept a run. That matters when a chief leaves, or their password gets out.
4. **A return that was recorded wrongly can't be undone.** Record a return of 10 of A, where 1 was
   meant. Sending it again with 1 gets 409 `number_taken`, and a later real return gets 409
   `over_returned`. Every later run leaves out those goods. Nor can a return that was sent with
   `at_current_rates` be given its printed totals afterward, so tax that it really credited twice
   is never taken back.
5. **`unmatched` misses a product that's misspelt on only some invoices.** With three invoices for
   "tea", "Tea" and "tea" with a zero-width space, tea at 7% corrects the first, and `unmatched` is
   empty.
6. **A printed return can credit tax twice, or at any rate.** With A corrected to 7%, returns of 4
   with -7.60 at 19% and with -40.00 at 100% are both recorded. They show in `to_correct`, and an
   empty run put them right. But no route lists such invoices before someone starts that run.
7. **A line at 0% is corrected like any other.** If A is an export at 0%, tea at 7% issues a
   supplementary invoice for 7.00. No invoice can be left out of a run, or removed once imported.
8. **A credit note that refunds freight can't be recorded as it was printed.** If A has 10.00 of
   freight, a full return of -110.00 and -20.90 gets 400. Recorded without totals, it leaves the
   freight charged, and tea at 7% then credits 1.20 of tax that the customer already has back.
9. **Months can stay wrong for good.** In test/before_parts, A's correction has -7.20 in January,
   where today's split gives -12.00 in January and 4.80 in April. Neither an empty run nor the same
   upload changes that. The same goes for two printed returns whose wrong rates cancel.
10. **"Rounding" can be 30 euros.** An invoice of 1,000 lines of 10.00 at 19% is imported with a
    printed tax of 1,930.00, where 1,900.00 is right. It has nothing `to_correct`, and tea at 19% is
    `nothing_to_correct`.

## 2027-01-07, at 86c3ab9
**No bug was found.** This review looked where the one above didn't, and adds gaps 11 to 20.

### What was tried, on the built server
- Eight callers at once for 90 s, with returns, uploads, discards, acceptances, declarations and 16
  kills. After a last run, all 5,000 invoices added up, the 155,505 documents had each number once,
  and each of the 466 declarations equalled its parts.
- Three older releases, built from the history, each killed halfway through a run of 100,000
  invoices that this release then finished. Going back a release after a change of name.
- Accepting a run of 3,000,000 invoices while eight callers read it (0.9 s, and 6.6 GB in all). An
  upload of 120,000 products against 200,000 invoices, with a kill. Paging through documents of
  1,000 lines, and past 200,000 corrections that have none.
- Memory that fills up during a run, a data folder that's replaced while in use (writes get 503),
  and restoring a copy of it.
- Changing a password, logging out, wrong passwords, look-alike account names, the chief's settings
  on a restart, one idempotency key across callers and runs, and misspelt fields.

### Gaps for the owner to decide
Each was seen, and the ones that could hurt most come first. A is as above.

11. **Freight that's imported as a line, as README.md advises, takes a share of the discount.** Give
    A a discount of 10.00 on its tea, and a line of 20.00 for freight at 19%. Tea at 7% stages
    -11.00 on a net of 91.67, with no warning, where the tea's real 90.00 gives -10.80. A return of
    all the tea, printed as -90.00 and -17.10, gets 400.
12. **A return that was credited for less or more than the goods' worth can't be recorded as
    printed.** With A corrected to 7%, send a return of 4 dated 2026-02-01, less a 10% handling fee:
    -36.00 and -6.84. It gets 400 with those totals, with none, and with `at_current_rates`. So the
    tax on it stays credited twice, unless someone makes up totals. Rounding a unit price is enough
    for a 400: of 1,000 pieces for 100.00 less 3.00, 400 can't come back at 0.10 each.
13. **An invisible character in a number makes a second document.** Import A, and again with a
    no-break space after its number, and again with a byte order mark before it. Tea at 7% stages
    three credit notes for the one sale. Returns `R1` and `R1` with a no-break space are both
    credited. NOTES.md says that numbers are matched exactly, and neither copy can be removed.
14. **Restoring a backup uses document numbers again.** Copy the data, issue CN-000001 for A, and
    restore the copy. The next run issues CN-000001 for another invoice. Nothing can move a series
    on, and README.md advises a backup without saying so.
15. **A class's new rate doesn't reach the products that an earlier upload put in it.** Accept tea
    and coffee in one class at 7%, and then tea alone in that class at 5%. Coffee stays at 7%, with
    nothing `to_correct`. NOTES.md says that an upload stands alone, but no route shows an earlier
    one. Nor can the chief or an auditor see the upload behind a run.
16. **A busy billing system can keep a run from being accepted.** One return on any of its invoices
    ends the whole run. In the race above, 99 of 375 runs went stale, though each was to be accepted
    as soon as it was staged. A chief who takes a day over a large run needs returns held back.
17. **A full return can give back more than README.md's "few cents" too much.** An invoice has 100
    lines of 0.13 at 19%, and a printed tax of 2.00, rounded by line. A full return without totals
    credits 2.47. The balance stays at -0.47, and an empty run finds nothing.
18. **Upgrading during a run splits only some of it by month.** Stop 2d1354d while it's calculating,
    and start this release. Of one run's 100,001 documents, 57,000 had no `parts`, so April had
    206.40 to declare where 480.00 is right. Discard an open run before upgrading.
19. **A mistyped year hides an invoice from a run.** A dated 0026-01-15 is imported, and tea at 7%
    passes over it. `unmatched` is empty if any other invoice has tea.
20. **An accountant who forgets their password, or is disabled by mistake, needs a new name.** No
    route resets or enables an account, and adding the name again gets 409 `taken`.
