# Notes

## Open questions
SPEC.md is a short brief. Each of these was decided without the owner, and a tax adviser should
confirm it.

1. **Which tax period does an adjustment belong to?** The month of the original invoice, even if
   some of its goods came back in a later month. Some countries want the month of the correction,
   or of the return.
2. **Is freight refunded with a return?** No. So an invoice whose goods have all come back can
   still get a correction, for the tax on its freight.
3. **At what rate is freight taxed?** At the rates of the goods, shared by their value. Freight that
   was billed at a rate of its own has to be imported as a line.
4. **Is there more than one country or currency?** No: there's one company, and all is in euros. A
   rate depends on the product and the date alone, so don't import exports or reverse-charge sales,
   or a run would add tax to them.
5. **What are "earlier corrections"?** Those that this service issued. One that was written by hand
   elsewhere can't be imported, and neither can a later change of price.
6. **May the chief accountant accept a run that they uploaded?** Yes.

## Rules that must always hold
1. An invoice plus its returns and corrections equals the properly calculated invoice, to the cent,
   at each rate.
2. A document that has been issued is never edited or removed.
3. Running the same correction again creates nothing.
4. Returned goods are never credited twice.
5. Nothing is issued until the chief accountant accepts it, and then the whole run is, exactly as
   it was staged.
6. Document numbers have no gaps, and none is used twice.
7. A run's summary adds up to its documents.
