# Tax correction credit notes

This is an HTTP service for a wholesaler who has invoiced goods at the wrong rate of value-added
tax. An accountant imports the invoices and their returns, and uploads the right classifications and
dated rates. That starts a *run*, which recalculates each affected invoice, and stages a credit note
or a supplementary invoice for the difference. The chief accountant accepts the run, and gets
numbered documents and a summary by tax period. The service then adds up what has to be declared for
each month or quarter, and records what the tax office has been told.

NOTES.md has the rules that must always hold, and the finer ones that this page leaves out.

## A first correction
Build and start the server. Its first start creates the chief accountant from these two settings.

```sh
stet build
CHIEF_NAME=chief CHIEF_PASSWORD='a long password' tmp/main
```

In another terminal, log in.

```sh
TOKEN=$(curl -s 127.0.0.1:8080/login --json '{"name": "chief", "password": "a long password"}' |
  sed 's/.*"token":"\([^"]*\)".*/\1/')
api() { curl -s -w '\n' -H "Authorization: Bearer $TOKEN" "127.0.0.1:8080$@"; }
```

Import an invoice that charged 19% on tea, and record that some of the tea came back.

```sh
api /invoices --json '{"invoices": [{
  "number": "2026-001", "customer": "Café Rosa", "date": "2026-01-15",
  "discount": 40, "freight": 20,
  "lines": [{"product": "tea", "quantity": 10, "amount": 100, "rate": 19},
            {"product": "cups", "quantity": 4, "amount": 300, "rate": 19}]}]}'

api /invoices/2026-001/returns --json '{
  "number": "R-17", "date": "2026-02-03", "lines": [{"line": 1, "quantity": 4}]}'
```

Tea should have been at 7%, so start a run. After a moment it's `staged`, with -11.40 of tax for
January and 4.32 for February. Its `unmatched` would list any uploaded product that's on no invoice,
so look there for misspellings.

```sh
RUN=$(api /runs --json '{
  "reason": "Tea is food",
  "classifications": [{"product": "tea", "class": "reduced", "from": "2026-01-01"}],
  "rates": [{"class": "reduced", "rate": 7, "from": "2021-01-01"}]}' | cut -d '"' -f 4)

sleep 1; api /runs/$RUN
```

Accept the run, which issues the credit note CN-000001 for -7.08. The first quarter then has that
much tax open, and the last request records that it was declared.

```sh
api /runs/$RUN/accept -X POST
api '/adjustments?by=quarter'
api /declarations --json '{"reference": "VAT-2026-1", "period": "2026-Q1", "totals": [
  {"rate": 7, "net": 59, "tax": 4.13}, {"rate": 19, "net": -59, "tax": -11.21}]}'
```

## How a correction is calculated
1. The freight is shared among all the lines in proportion to their amounts. So is the discount,
   except that a line with `"no_discount": true`, such as one for delivery, bears none of it.
2. Returned goods take off their part of the line's discounted amount. Freight isn't refunded.
3. The lines are added up by rate, and tax is rounded once for each rate, with half a cent going up.

A correction is that result, less the invoice and every document that has followed it. It's split
into `parts` by month, so that the invoice is also right at each month's end, counting just the
returns that are dated by then. A run's `periods` adds up those parts.

## Everyday use
**Send the printed totals if your billing system may round differently.** An invoice or a return may
have `totals`, as in `[{"rate": 19, "net": 100, "tax": 19.01}]`, so that a correction is exact
against the real document. They may differ from ours by an *allowance* of 3 cents a line.

**A return of corrected goods has to say which rate it credited.** Send its `totals`, or
`"at_current_rates": true` to have the service calculate them at the corrected rates. A return
that's dated before the invoice's latest correction always needs `totals`.

**Accept a run soon after it's staged.** A run is `calculating`, and then `staged` or
`nothing_to_correct`. A staged run ends as `accepted`, `discarded` or `stale`, and no other can
start until then. It goes stale if a return is recorded on an invoice that it corrects, and then has
to be uploaded again.

**Put a customer's name right before you stage a run.** A document keeps the name that its invoice
had when its run became `staged`, so discard the run and upload it again to get a newer name.

**Start an empty run at each month's end.** If a printed return gave back the wrong amount, or used
the wrong rate, the invoice's `to_correct` shows what its documents lack. An upload whose two lists
are empty covers every invoice, changes no rate, and stages a document for just that.

## Routes
Every route but `/login` and `/healthz` needs the token. Amounts are euros before tax, rates are
percents, and a credit is negative. An error is `{"error", "message"}`, with a `field` if one is at
fault. Lists of runs, documents, parts and declarations take `limit`, and `from`, which is the last
page's `next`. Write a slash in an invoice's number as %2F.

| Route | What it does |
|-|-|
| `POST /invoices` | Imports a batch, all or nothing. A line's `amount` is for its whole quantity. `discount`, `freight`, `totals` and a line's `no_discount` are optional. |
| `GET /invoices/:number` | Shows an invoice, its returns, its corrections, their `balance` and what's left `to_correct`. |
| `PUT /invoices/:number/customer` | Takes a new name as `customer`, and replies with `number` and `customer`. |
| `POST /invoices/:number/returns` | Records a return, and replies with its credit and what's left `to_correct`. Lines count from 1. |
| `POST /runs` | Starts a run from an upload. Each entry applies `from` its date until the next for that product or class. |
| `GET /runs`, `GET /runs/:id` | Lists the runs, or shows one with its `periods` and its `unmatched` products. |
| `GET /runs/:id/documents` | Lists a run's documents, staged or issued. |
| `POST /runs/:id/accept` | Issues the documents, and replies with the run and their first page. Only a chief may. |
| `POST /runs/:id/discard` | Abandons a run that's still open. Any accountant may. |
| `GET /documents/:number` | Shows an issued document. |
| `GET /adjustments` | Shows what's `declared` and what's `open`, `by=month` (the default) or `by=quarter`. |
| `GET /adjustments/:period` | Lists the `parts` behind a period such as `2026-01` or `2026-Q1`, by month, run and invoice. Each has its `document` and its `declaration`, if any. |
| `POST /declarations` | Declares all that a period has open, which its `totals` have to equal at each rate. Only a chief may. |
| `GET /declarations` | Lists the declarations, newest first. |
| `POST /login`, `POST /logout` | Starts or ends a session. |
| `PUT /password` | Takes `old_password` and `new_password`. |
| `GET /accountants` | Lists everyone, with the ids that runs record. |
| `POST /accountants`, `POST /accountants/:id/disable` | Adds an accountant by `name` and `password`, or disables one. Only a chief may. |

## Looking after the server
`HOST` and `PORT` default to 127.0.0.1 and 8080, and `DATA`, the folder for its data, to data/. The
server also keeps that data in memory: 300,000 invoices of ten lines, all corrected, took 700 MB,
and their run took 7 seconds.

**To take a backup,** stop the server, copy its whole data folder, and start it again. Keep the copy
on another machine. To restore it, stop the server and put the copy in the folder's place.

```sh
cp -a data "../tax-backup-$(date +%F)"
```

**Restoring a backup uses document numbers again.** Every number that was issued since the backup
will go to a new document, and nothing can move a series on.

**Before an upgrade,** discard any open run, or two releases may each calculate some of it by their
own rules. Then take a backup, since the older release may not open the data afterward.

**To replace a chief,** restart with a `CHIEF_NAME` that nobody has yet, and its `CHIEF_PASSWORD`.
Log in as that new chief, find the old one's id in `GET /accountants`, and disable them. The old
chief keeps every right until then. Their runs, documents and accountants stay.

**No account can be reset or enabled again.** Someone who forgets their password, or is disabled by
mistake, needs a new name.

## Limits
**Invoices and returns**
- A wrong invoice or return can't be undone, and no invoice can be left out of a run.
- There's one company, one country and one currency. Don't import exports or reverse-charge sales,
  or a run would add tax to them.
- The service only knows its own corrections. One that was written elsewhere can't be imported, and
  neither can a later change of price.
- Numbers that differ in case or by look-alike letters are different documents. A sale that's
  imported as both `A1` and `a1` is corrected twice, and a return can be credited twice in that way.
- Freight is taxed at the goods' rates, so an invoice whose goods have all come back can still get a
  correction. Import freight that was billed at a rate of its own as a line.

**Printed totals**
- A return that's printed with refunded freight, a fee or a rounded unit price is refused if it's
  beyond the allowance.
- The allowance comes to 30.00 on an invoice of 1,000 lines. Each return has its own, so many
  returns of one line may together give back more than 3 cents too much. `to_correct` shows that.
- A printed return is recorded at whatever rate it bears, even 100%, since refusing it wouldn't undo
  the billing system's credit note. So one at the old rate credits tax twice. That breaks rules 1
  and 4 of NOTES.md until a run that covers its invoice is accepted, and no run starts by itself.
- `at_current_rates` means the rates as they stand when the return is recorded. If a run may have
  been accepted since the credit note was printed, send its `totals`.
- An invoice at the right rates isn't corrected for rounding alone until it has had a correction,
  though rule 1 says "to the cent". So a full return may give back up to 3 cents a line too much.

**Runs**
- An upload doesn't reach invoices that are imported later, or the products that an earlier upload
  put in its classes. Their lines keep the rates that they have.
- No route shows a run's upload, so keep your own copy.
- `unmatched` can't show a product that's misspelt on only some invoices. If one has "tea" and
  another "Tea", an upload for tea silently passes over the second.
- A run needs no second person, since the chief may accept one that they uploaded.
- A document that was issued with the wrong name can't be replaced.
- A part is in its invoice's month, or in a return's. That won't suit a country that wants the month
  of the correction.
- An invoice's months are only put right when it's corrected. If its documents add up, no run
  touches it, even if two returns have errors that cancel out in different months.

## What's proved, and what's only tested
The proofs trust the store and Stet's libraries. They're about calls that finish, so they don't rule
out a panic, which saves nothing. `stet prove --list-claims` prints every claim.

**These are proved of every route and background job, on any data:**
- No stored invoice, return, accepted run, issued correction or declaration is edited or removed.
- An invoice's returns never come to more of a line than was sold.
- Only a chief accepts a run, only a staged one, and just as it was staged. A return ends the open
  run if that corrects its invoice.
- Only a chief declares. An accepted run's sum for a month never changes, and goes into at most one
  declaration, for a period that has that month.
- No new invoice is dated before 1999, no invoice is given a blank name, and no new invoice or
  return hides a character in its number. Finding invisible characters is only tested.

**These are proved of them too, but only on data that this release alone has written.** The server
doesn't check the data that it starts with.
- When a run is accepted, each invoice that it corrects adds up, with its returns and corrections,
  to steps 2 and 3 above at its new rates. That holds to the cent, at each rate, and at every
  month's end from its own on.
- A correction's parts add up to it, and it lists just the lines whose rates change, without the
  goods that had come back. It's a credit note exactly if it lowers the price with tax, and it has
  the name that its invoice had when its run was staged.
- The issued documents have each number of their series exactly once, from 1 to the last.
- One run is open at a time.

**These are proved of the functions that the routes and the job call:**
- Each line's share of the discount and the freight is less than a cent from its exact proportion,
  and the shares add up. A line with `no_discount` bears none of the discount.
- An imported invoice's totals are within the allowance of ours. That a good invoice is accepted,
  and is saved with its printed totals, is only tested.
- A return is refused for its goods exactly if the customer doesn't still have them. Its printed
  totals are accepted exactly if they charge nothing, and are within the allowance of the goods'
  worth and of the tax at their own rates.
- A return without `totals` is only saved if it has `at_current_rates`, or its lines are at the
  rates that were charged. If the invoice's documents added up before it, they still do.
- While they add up, the customer has never got back more than they were charged, at any rate.
  Otherwise `to_correct` is just what they lack, unless that's the rounding that's left alone.
- A run skips no invoice that was imported before it started. It stages a correction for each that
  has a line at another rate than the upload gives it on the invoice's date, and for each that it
  covers and that has something `to_correct`. Any other gets none, so a repeat creates nothing. That
  a run gets to its end is only tested.
- A change of name changes no amount, rate or number, and gives a run nothing to correct. An import
  changes no known invoice's name.
- A document shows its correction's amounts, parts and lines, and a run's `periods` is the sum of
  its parts. That the same sums are saved as open when it's accepted is only tested.
- A period's `declared` and `open` add up the saved sums of its months. A new declaration is
  recorded exactly if its totals are the open ones and come to something. It takes in just those.

**The server checks on every change** that a declaration equals the sums that went into it, that one
run is open at a time, and that an accepted run's numbers follow on from the last one's. Each upload
also checks that its run's id sorts last, since corrections are booked in that order.

**These are only tested:**
- Signing in, who counts as a chief, and who may disable whom.
- That a request is read as it was sent, that a reply shows what's stored, and what a repeated
  request gets.
- Which lines get the spare cents, that a return that's dated before a correction needs `totals`,
  and that an empty run leaves nothing `to_correct` anywhere.
- That `unmatched` comes from checking every uploaded product against every invoice.
- Opening an older release's data.

The tests compare random histories with an independent model, and cover races, crashes, power cuts
and a full disk. A script takes the built server through a run of 300,000 invoices.
