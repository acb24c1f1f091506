# Tax correction credit notes

An HTTP service for a wholesaler who has invoiced goods at the wrong rate of value-added tax. An
accountant imports the invoices and their returns, and uploads the right classifications and dated
rates. The service recalculates each affected invoice, and stages a credit note or a supplementary
invoice for the difference. The chief accountant accepts the run, and gets numbered documents and a
summary by tax period. NOTES.md has the tax questions that are still open.

## Running it

    stet build
    CHIEF_NAME=chief CHIEF_PASSWORD='a long password' tmp/main

The first start creates the chief accountant from those two settings. `HOST` and `PORT` default to
127.0.0.1 and 8080, and `DATA`, the folder for its data, to data/. It also keeps that data in
memory: 300,000 invoices of ten lines, all corrected, took 700 MB, and their run took 7 seconds.

In another terminal:

```sh
TOKEN=$(curl -s 127.0.0.1:8080/login --json '{"name": "chief", "password": "a long password"}' |
  sed 's/.*"token":"\([^"]*\)".*/\1/')
api() { curl -s -w '\n' -H "Authorization: Bearer $TOKEN" "127.0.0.1:8080$@"; }

api /invoices --json '{"invoices": [{
  "number": "2026-001", "customer": "Café Rosa", "date": "2026-01-15",
  "discount": 40, "freight": 20,
  "lines": [{"product": "tea", "quantity": 10, "amount": 100, "rate": 19},
            {"product": "cups", "quantity": 4, "amount": 300, "rate": 19}]}]}'

api /invoices/2026-001/returns --json '{
  "number": "R-17", "date": "2026-02-03", "lines": [{"line": 1, "quantity": 4}]}'

RUN=$(api /runs --json '{
  "reason": "Tea is food",
  "classifications": [{"product": "tea", "class": "reduced", "from": "2026-01-01"}],
  "rates": [{"class": "reduced", "rate": 7, "from": "2021-01-01"}]}' | cut -d '"' -f 4)

sleep 1; api /runs/$RUN          # "staged", with -7.08 of tax for 2026-01
api /runs/$RUN/accept -X POST    # issues CN-000001
api /invoices/2026-001           # the invoice, its documents and their balance
```

## Routes
Every route but `/login` and `/healthz` needs the token. Amounts are euros before tax, rates are
percents, and a credit is negative. An error is `{"error", "message"}`, with a `field` if one is at
fault.

| Route | What it does |
|-|-|
| `POST /invoices` | Imports a batch, all or nothing. A line's `amount` is for its whole quantity. `discount`, `freight` and `totals` are optional |
| `GET /invoices/:number` | Shows an invoice, its returns, its corrections and their `balance`. Write a slash in a number as %2F |
| `POST /invoices/:number/returns` | Records a return, and replies with its credit. Lines count from 1, and `totals` is optional |
| `POST /runs` | Starts a run from an upload. Each entry applies `from` its date until the next for that product or class |
| `GET /runs`, `GET /runs/:id` | Lists the runs, or shows one with its summary, `periods` |
| `GET /runs/:id/documents` | Lists a run's documents, staged or issued |
| `POST /runs/:id/accept` | Chief only. Issues the documents, and replies with the summary and their first page |
| `POST /runs/:id/discard` | Abandons a run that's still open |
| `GET /documents/:number` | Shows an issued document |
| `POST /login`, `POST /logout`, `PUT /password` | The last takes `old_password` and `new_password` |
| `GET /accountants` | Lists everyone, with the ids that runs record |
| `POST /accountants`, `POST /accountants/:id/disable` | Chief only. The first takes `name` and `password` |

`totals` is what the billing system printed, as in `[{"rate": 19, "net": 100, "tax": 19.01}]`. Send
it if that system may round differently, so that a correction is exact against the real document.
Lists of runs and documents take `limit`, and `from`, which is the last page's `next`.

A run is `calculating`, and then `staged` or `nothing_to_correct`. A staged run ends as `accepted`,
`discarded` or `stale`. It goes stale if a return is recorded on an invoice that it corrects, and
then has to be uploaded again. Only one run can be open at a time.

## How an invoice is calculated
1. The discount and the freight are each shared among the lines in proportion to their amounts.
   Spare cents go to the lines that lost most by rounding down, and to the earlier in a tie.
2. Returned goods take off their part of the line's discounted amount, rounded once for all of the
   line's returns together. Freight isn't refunded.
3. The lines are added up by rate, and tax is rounded once for each rate, with half a cent going up.

A correction is that result, less the invoice and every document that has followed it.

## What's proved, and what isn't
**Proved for one invoice,** given its documents and the rates that its lines should have:
- After a correction, its documents add up to steps 2 and 3 above, to the cent, at each rate. They
  still do after a return whose credit the service calculates.
- While they add up, its credits never exceed its charges at any rate. They cancel exactly once all
  the goods are back, if there was no freight.
- No line at a wrong rate is passed over, and the same correction a second time creates nothing.
- A return can be booked exactly when the customer still has the goods.
- The lines' shares add up to the discount and the freight.

**Proved for every route and background job,** trusting the store:
- No stored invoice, return, accepted run or issued correction is edited or removed.
- Only the chief accountant accepts a run, only a staged one, and just as it was staged.
- Recording a return leaves no run open that has a correction for that invoice.

**Checked on every change:** one run is open at a time, and an accepted run's range of numbers
follows on from the last one's.

**Only tested:** that shares are proportional, looking up a line's rate in an upload, finding every
invoice and its documents, the check of printed totals, each document's kind and number, the
summary as a whole, signing in, and the JSON. Random histories are compared with an independent
model. Other tests cover races, crashes, power cuts and a full disk, and a script takes the built
server through a run of 50,000 invoices.
