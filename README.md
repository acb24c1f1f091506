# Tax correction credit notes

An HTTP service for a wholesaler who has invoiced goods at the wrong rate of value-added tax. An
accountant imports the invoices and their returns, and uploads the right classifications and dated
rates. The service recalculates each affected invoice, and stages a credit note or a supplementary
invoice for the difference. The chief accountant accepts the run, and gets numbered documents and a
summary by tax period. The service adds up what has to be declared for each month or quarter, and
records what the tax office has been told. NOTES.md has the rules that it follows.

## Running it

    stet build
    CHIEF_NAME=chief CHIEF_PASSWORD='a long password' tmp/main

The first start creates the chief accountant from those two settings. `HOST` and `PORT` default to
127.0.0.1 and 8080, and `DATA`, the folder for its data, to data/. It also keeps that data in
memory: 300,000 invoices of ten lines, all corrected, took 700 MB, and their run took 7 seconds.
Each route for adjustments and declarations then answered within 10 ms.

Take a backup before you upgrade from a release without declarations. The first start adds up the
runs that were already accepted, and the older release can't open the data after that. Nor can a
release that couldn't change names open data that has a changed one. One without `no_discount` can't
open data that has such a line, or a product with a plain space, a tab or a line break at one end.

In another terminal:

```sh
TOKEN=$(curl -s 127.0.0.1:8080/login --json '{"name": "chief", "password": "a long password"}' |
  sed 's/.*"token":"\([^"]*\)".*/\1/')
api() { curl -s -w '\n' -H "Authorization: Bearer $TOKEN" "127.0.0.1:8080$@"; }

api /invoices --json '{"invoices": [{
  "number": "2026-001", "customer": "Café Rosa", "date": "2026-01-15",
  "discount": 40, "freight": 20,
  "lines": [{"product": "tea", "quantity": 10, "amount": 100, "rate": 19},
            {"product": "cups", "quantity": 4, "amount": 300, "rate": 19}]}]}'

api /invoices/2026-001/returns --json '{
  "number": "R-17", "date": "2026-02-03", "lines": [{"line": 1, "quantity": 4}]}'

RUN=$(api /runs --json '{
  "reason": "Tea is food",
  "classifications": [{"product": "tea", "class": "reduced", "from": "2026-01-01"}],
  "rates": [{"class": "reduced", "rate": 7, "from": "2021-01-01"}]}' | cut -d '"' -f 4)

sleep 1; api /runs/$RUN          # "staged", with -11.40 of tax for 2026-01 and 4.32 for 2026-02
api /runs/$RUN/accept -X POST    # issues CN-000001
api /invoices/2026-001           # the invoice, its documents and their balance

api '/adjustments?by=quarter'    # 2026-Q1 has -7.08 of tax open
api /declarations --json '{"reference": "VAT-2026-1", "period": "2026-Q1", "totals": [
  {"rate": 7, "net": 59, "tax": 4.13}, {"rate": 19, "net": -59, "tax": -11.21}]}'
```

### Replacing a chief
1. Restart with a `CHIEF_NAME` that nobody in `GET /accountants` has, and its `CHIEF_PASSWORD`. That
   adds a chief. A name that's in use doesn't promote or enable anyone, or change their password.
2. Log in as the new chief, and find the old one's id in `GET /accountants`.
3. Send `POST /accountants/:id/disable`. The old chief keeps every right until then, and is shut out
   for good afterward. Their runs and documents stay, and so do the accountants whom they added.

Only the chief whom `CHIEF_NAME` names at the current start may disable a chief, and never
themselves. Without that setting, nobody may.

## Routes
Every route but `/login` and `/healthz` needs the token. Amounts are euros before tax, rates are
percents, and a credit is negative. An error is `{"error", "message"}`, with a `field` if one is at
fault.

| Route | What it does |
|-|-|
| `POST /invoices` | Imports a batch, all or nothing. A line's `amount` is for its whole quantity. `discount`, `freight`, `totals` and a line's `no_discount` are optional |
| `GET /invoices/:number` | Shows an invoice, its returns, its corrections, their `balance` and what's left `to_correct`. Write a slash in a number as %2F |
| `PUT /invoices/:number/customer` | Changes the name of that invoice's `customer`, and replies with `number` and `customer` |
| `POST /invoices/:number/returns` | Records a return, and replies with its credit and what's left `to_correct`. Lines count from 1. It may have `totals` or `at_current_rates`, but not both |
| `POST /runs` | Starts a run from an upload. Each entry applies `from` its date until the next for that product or class. With both lists empty, it's an empty run |
| `GET /runs`, `GET /runs/:id` | Lists the runs, or shows one with its summary, `periods`, and its `unmatched` products |
| `GET /runs/:id/documents` | Lists a run's documents, staged or issued |
| `POST /runs/:id/accept` | Chief only. Issues the documents, and replies with the summary and their first page |
| `POST /runs/:id/discard` | Abandons a run that's still open |
| `GET /documents/:number` | Shows an issued document |
| `GET /adjustments` | Adds up the accepted runs' parts, `by=month` (the default) or `by=quarter`. Each period has what's `declared` and what's `open` |
| `GET /adjustments/:period` | Lists the `parts` behind a month or a quarter, as in `2026-01` or `2026-Q1`, by month, run and invoice. Each has its `document` and its `declaration`, if any |
| `POST /declarations` | Chief only. Takes `reference`, `period` and `totals`, and declares all of that period's open parts |
| `GET /declarations` | Lists the declarations, newest first |
| `POST /login`, `POST /logout`, `PUT /password` | The last takes `old_password` and `new_password` |
| `GET /accountants` | Lists everyone, with the ids that runs record |
| `POST /accountants`, `POST /accountants/:id/disable` | Chief only. The first takes `name` and `password` |

`totals` is what the billing system printed, as in `[{"rate": 19, "net": 100, "tax": 19.01}]`. Send
it if that system may round differently, so that a correction is exact against the real document.

**Give a line `"no_discount": true` if the discount isn't on it,** as with delivery. The other lines
then share all of the discount, which gets 400 if it's more than their amounts. In all else it's an
ordinary line, and shares the `freight`. The invoice's page shows the field only where it's true.

**Invisible characters** are white space of any kind, control characters, and those that Unicode
calls default ignorable, such as a zero-width space or a byte order mark.
- A new invoice's or return's number may have none, other than plain spaces inside it.
- A customer's name needs some other character, on a new invoice and in any change of name.
- At either end of a product, they're ignored on an invoice, and refused in an upload.

A new invoice can't be dated before 1999-01-01. One that an older release stored with such a date,
number or name can still be shown, corrected, renamed and returned. Sending it or its returns again
is still a repeat.

**Put a customer's name right before you stage a run.** The new name is on the invoice's page at
once, and on every document that's staged from then on. An issued document keeps its name. So does a
staged one, so discard its run and upload it again if it should have the new name. While the name
differs from the imported one, the page also has `imported_customer`. An invoice that's sent again
is `already_known` with either of those names, and that never changes its name.

```sh
api /invoices/2026-001/customer -X PUT --json '{"customer": "Rosa GmbH"}'
```

**A return has to say which rate it credited** if any of its lines has a `current_rate` that differs
from its `rate`. Send its `totals`, or `"at_current_rates": true` if the credit note was at the
current rates, and the service then calculates it. With neither, it gets 400. A return that's dated
before the invoice's latest correction always needs `totals`.

**Start an empty run at each month's end.** If a printed return was at another rate than its
invoice, or gave back the wrong amount, `to_correct` shows what the documents lack at the invoice's
current rates. An empty run covers every invoice, changes no rate, and stages a document for exactly
that on each one that has any. In all else it's an ordinary run. Rates with no classifications get
400.

```sh
api /runs --json '{"reason": "Month end", "classifications": [], "rates": []}'
```

**Look at a run's `unmatched` for misspelt products.** A product of the upload is unmatched if no
invoice that the run looked at has it, dated on or after the product's earliest `from`. One that's
already at the right rate is matched. A run that's `staged`, `accepted` or `nothing_to_correct` has
`unmatched_count` beside its `periods`, and `unmatched` with the first 100 in byte order. They never
change afterward, and block nothing.

**Declare what's open.** A declaration's `totals` is what was sent to the tax office, and has to
equal the period's open totals at each rate. Otherwise it gets 409 `totals_differ`, or
`nothing_open` if those come to nothing. Months and quarters may be mixed. The same declaration sent
again gets 200, and a different one under its reference gets 409 `number_taken`. A later run may add
open parts to a period that was declared.

Lists of runs, documents, parts and declarations take `limit`, and `from`, which is the last page's
`next`.

A run is `calculating`, and then `staged` or `nothing_to_correct`. A staged run ends as `accepted`,
`discarded` or `stale`. It goes stale if a return is recorded on an invoice that it corrects, and
then has to be uploaded again. Only one run can be open at a time.

## How an invoice is calculated
1. The freight is shared among all the lines, and the discount among those without `no_discount`, in
   proportion to their amounts. Spare cents go to the lines that lost most by rounding down, and to
   the earlier in a tie.
2. Returned goods take off their part of the line's discounted amount, rounded once for all of the
   line's returns together. Freight isn't refunded.
3. The lines are added up by rate, and tax is rounded once for each rate, with half a cent going up.

A correction is that result, less the invoice and every document that has followed it.

It's split into `parts` by month. At every month's end from the invoice's on, the invoice, its
returns dated by then and all of its corrections' parts up to then add up to that result with just
those returns. A month that comes to nothing has no part. A correction with no document, as when all
the goods are back, may still have parts. A run's `periods` adds up its parts.

## Where the rules stop
Rule 1 of NOTES.md says that an invoice's documents add up to the proper invoice, and rule 4 that
returned goods are never credited twice. Both hold of what the service itself works out. But it
records the billing system's printed `totals` as they are, and never starts a run by itself.

- **A printed return can credit tax twice, or at any rate.** Say that 10 of tea were sold for 100.00
  at 19%, and corrected to 7%. A return of 4 with printed totals of -40.00 and -7.60 at 19% is
  accepted, though the correction has already given back 4.80 of that tax. So is one of -40.00 and
  -40.00 at 100%. The reply and the invoice show it in `to_correct`, and the `balance` stays wrong
  until the chief accepts an empty run, or one that classifies one of the invoice's products. That
  run puts it right to the cent. The same goods still can't be returned again.
- **`at_current_rates` is taken at its word.** It means the rates as they stand when the return is
  recorded. If a run may have been accepted since the credit note was printed, send its `totals`.
- **Each printed return has its own allowance,** of 3 cents for each line of the invoice that it
  names, in the net and in the tax. So many separate returns of one line may together give back more
  than that. It then shows in `to_correct`, like a wrong rate.
- **Rounding is left alone until an invoice's first correction.** If its rates are right, a run
  passes over the rounding in its own printed totals. It also lets its returns be out by 3 cents, in
  the net and in the tax, for each line that has had goods back, at that line's rate. A return that
  the service calculates keeps such a difference as it is, so a full return may give back up to 3
  cents a line more than the invoice charged.
- **An invoice is only as right as its rates.** A line that no upload has classified keeps the rate
  that it was imported with. An upload doesn't reach invoices that are imported later, or the
  products that an earlier upload put in its classes.
- **Numbers that differ in case or by look-alike letters are different documents.** A sale that's
  imported as both `A1` and `a1`, or with a Latin and a Cyrillic A, is corrected twice. A return is
  credited twice in the same way, if the invoice has enough goods left.

The other rules have these limits, and REVIEWS.md has more:
- **`unmatched` can't show a product that's misspelt on only some invoices.** If one has "tea" and
  another "Tea", an upload for tea passes over the second, and has nothing `unmatched`.
- **A part is in its invoice's month, or in a return's.** That won't suit a country that wants the
  month of the correction.
- **An invoice's months are only put right when it's corrected.** If its documents add up, no run
  touches it, though a month's end may be out. That happens if an older release staged its
  correction, which is then all in the invoice's month, and has no `parts` on its document. It can
  also happen by a cent if later returns are recorded out of order, or by more if two printed ones
  in different months have errors that cancel.
- **Freight follows the goods' rates, and isn't refunded.** So an invoice whose goods have all come
  back can still get a correction, for the tax on its freight. Import freight that was billed at a
  rate of its own as a line, with `no_discount` unless the discount is on it too.
- **There's one company, one country and one currency.** Don't import exports or reverse-charge
  sales, or a run would add tax to them.
- **It only knows its own corrections.** One that was written by hand elsewhere can't be imported,
  and neither can a later change of price.
- **A document that was issued with the wrong name can't be replaced.** A new name only reaches the
  invoice's later documents.
- **A run needs no second person.** The chief accountant may accept one that they uploaded.

## What's proved, and what isn't
The proofs trust the store and Stet's libraries. They're about calls that finish, so they don't rule
out a panic, which saves nothing. They're also about what's stored: that a request is read and saved
as it was sent, and that the reply shows what's stored, is mostly only tested.

### Proved of every route and background job
On any data:
- No stored invoice, return, accepted run, issued correction or declaration is edited or removed. A
  customer's new name is kept beside the invoice.
- No new invoice or return has an invisible character in its number, other than a plain space inside
  it. No invoice is imported with, or changed to, a name that has only invisible characters.
  Finding those characters in a text is only tested, on every one of them.
- No new invoice is dated before 1999.
- An invoice's returns never come to more of a line than was sold.
- Only a chief accountant accepts a run, only a staged one, and just as it was staged.
- A run keeps its upload while it's calculated. Recording a return ends the open run if that has a
  correction for the invoice.
- A run's sum for a month is only saved once the run is accepted, and never changes. It starts open,
  and can only go into one declaration, for a period that has its month, as that's recorded.
- Only a chief accountant declares.

On data that started empty, and that only this release has changed. These aren't proved of data that
was upgraded from an older release, and the server doesn't check the data that it starts with:
- When a run is accepted, each invoice that it corrects adds up, with all of its returns and
  corrections, to steps 2 and 3 above at its new rates, to the cent, at each rate.
- That invoice also adds up at every month's end from its own on, counting just the returns and the
  parts up to then.
- A correction's parts add up to its amounts at each rate, and so to nothing if it has no document.
- A correction lists just the lines whose rates change, without the goods that had come back by
  then.
- The issued documents have each number of their series exactly once, from 1 to the last.
- A correction has a number exactly if its amounts aren't all 0, is a credit note exactly if it
  lowers the price with tax, and has its invoice's month as its `period`.
- When a run becomes staged, each of its corrections has the name that its invoice has then.
- One run is open at a time.

### Proved of the functions that the routes and the job call
**Invoices and names**
- A line with `no_discount` bears none of the discount. Each other line's share of it, and every
  line's share of the freight, is less than a cent from its exact proportion, and the shares add up.
- The totals that an import gives an invoice have our total net, use only its lines' rates, and are
  within 3 cents a line of ours, at each rate and in all. That they're the printed totals, and that
  a good invoice is accepted and saved, is only tested.
- Any known invoice can be given a new name. That changes the name on that invoice, and on its
  correction in a run that's still calculating, and nothing else. So it changes no amount, rate or
  number, and gives a run nothing to correct. Sending the same name changes nothing.
- Importing invoices changes the name of none that's already known.

**Returns**
- A return is refused for its goods exactly if the customer doesn't still have them.
- A return without `totals` is only saved if it has `at_current_rates`, or each of its lines is at
  the rate that its invoice charged.
- A return's printed totals are accepted exactly if they charge nothing, their net is the goods'
  worth, and their tax fits the rates that they name, which may be any. They may be out by 3 cents
  for each line of the invoice that the return names. They're saved as they were sent.
- If an invoice's documents add up, they still do after a return whose credit the service
  calculates.
- While they add up, the customer has never got back more than they were charged, at any rate. If
  all the goods are back and there was no freight, the balance is 0.
- `to_correct` is empty exactly if the invoice's documents add up, or are only out by the rounding
  that's allowed under "Where the rules stop". Otherwise it's just what they lack.

**Runs**
- Well-formed classifications and rates are refused exactly if a product or a class has two entries
  for one date, or too many dates, or a class lacks a rate. Otherwise a line gets the rate that its
  product's class has on the invoice's date, or keeps its own if the upload gives it no class then.
- A run goes through the invoices in batches, and skips none that was imported before it started. It
  stages a correction for each that has a line at another rate than the upload's, and for each that
  it covers and that has something `to_correct`. That it gets to its last batch is only tested.
- Any other invoice gets nothing, so a repeat doesn't correct an invoice again.
- An empty run covers every invoice, and changes no rate. A correction that changes no rate is for
  just what's `to_correct`.
- A product is matched by an invoice exactly if that has it, and is dated on or after the product's
  earliest `from`. Of the products that the run checks, `unmatched_count` counts those with no
  match, and `unmatched` has the first 100, in order. That it checks every uploaded product against
  every invoice, and saves the result, is only tested.
- A staged run can be accepted.

**Documents and tax periods**
- A document shows its correction's amounts, parts and lines, and the name that it was staged with.
- A correction has at most one part for a month, in order. None is for nothing, or is before the
  invoice's month.
- A run's `periods` is the sum of its parts for each month, at each rate. That the same sums are
  saved as open when it's accepted is only tested.
- A period's `declared` and `open` add up the saved sums of its months.
- A new declaration is recorded exactly if its totals are the open ones and come to something. It
  then takes in all of the period's open sums, and no others.

### Checked as the server runs
Every change has to pass each rule in `State.rules` but the last. They include that one run is open
at a time, that an accepted run's numbers follow on from the last one's, and that a declaration
equals the sums that went into it. Each upload also checks that its run's id sorts last, since
corrections are booked in that order.

### Only tested
Besides what's named above:
- **Requests:** signing in, who counts as a chief, who may disable whom, the JSON, repeated
  requests, and which names a repeated invoice may have. That an invoice's number fits in a path,
  ignoring what's invisible around a product, and reading a period's name and a declaration's rows.
- **Calculating:** which lines get the spare cents. That a return is saved with its date, and needs
  `totals` if that's before its invoice's latest correction. That an empty run leaves nothing
  `to_correct` anywhere. Adding up an older release's runs at the first start.
- **Replies:** the names on an invoice's page, and a document's product names, date and printed
  number. Finding documents by number or by page, which periods are listed and in what order, and
  listing a period's parts.

Random histories, with printed returns at any rate, new names and declarations, are compared with an
independent model. Other tests cover races, crashes, power cuts, a full disk and older releases'
data, and a script takes the built server through a run of 300,000 invoices and its declaration.
