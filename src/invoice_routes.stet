// The routes for invoices. Their work is done in importing, invoice_page and customers.
import error
import json { Json }
import server/http { Request, Response, SignedIn }
import server/verbs { Verbs }
import ./customers
import ./importing { NewInvoice }
import ./invoice { Name }
import ./invoice_page { InvoiceView }
import ./state { database }

pub fn add_routes(edit router: http.Router<Text>) {
  // An invoice's corrections' parts may have as many rows as all of its returns together.
  router.with(http.Options { cpu: 2s }, group => {
    group.read("GET /invoices/:number*", show_invoice)
    group.write("PUT /invoices/:number*/customer", rename_customer)
  })

  router.with(http.Options { max_body: 2_000_000 }, group => {
    group.write("POST /invoices", import_invoices)
  })
}

type NewInvoices = List<NewInvoice> where it.size <= 1_000, "may have at most 1,000 invoices"
data Batch is Json { invoices: NewInvoices }

// The whole batch is saved or none of it is, and sending it again changes nothing.
fn import_invoices(caller: SignedIn<Text>, request: Request, batch: Batch) -> Response {
  database.write(request, caller, (state, tx) => {
    http.json_of(200, importing.add_invoices(edit state, batch.invoices, tx.now))
  })
}

data NewName is Json { customer: Name }
data Renamed is Json { number: Text, customer: Text }

fn rename_customer(
  caller: SignedIn<Text>,
  request: Request,
  number: http.WithSlashes,
  new: NewName,
) -> Response {
  database.write(request, caller, (state, _) => {
    customers.check_name("customer", new.customer)
    customers.rename(edit state, number.text, new.customer)
    http.json_of(200, Renamed { number: number.text, customer: new.customer })
  })
}

fn show_invoice(_: SignedIn<Text>, request: Request, number: http.WithSlashes) -> InvoiceView {
  database.read(request, state => {
    invoice_page.view(state, number.text, error.found(state.invoices.get(number.text)))
  })
}
