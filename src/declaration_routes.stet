// Taking the chief accountant's declarations, and listing them.
import json { Json }
import server/http { Request, Response, SignedIn, Staff }
import server/verbs { Verbs }
import ./declarations { Declaration }
import ./inputs { Paging, invalid, number_taken }
import ./invoice { Code }
import ./money { Euros, RateTotal, Totals }
import ./run { Signature }
import ./state { database }

pub fn add_routes(edit router: http.Router<Text>) {
  router.read("GET /declarations", list_declarations)

  // This is enough for totals at every rate that there can be.
  router.with(http.Options { max_body: 2_000_000 }, group => {
    group.write("POST /declarations", record_declaration)
  })
}

data DeclarationView is Json {
  reference: Text,
  period: Text,
  totals: List<RateTotal>,
  tax: Euros,
  declared: Signature,
}

fn view(reference: Str, declaration: Declaration) -> DeclarationView {
  DeclarationView {
    reference,
    period: declaration.period.text(),
    totals: declaration.totals.rows(),
    tax: declaration.totals.tax(),
    declared: declaration.declared,
  }
}

// A period adds up many documents, so its totals don't have the limits that one document's do.
data NewDeclaration is Json { reference: Code, period: Text, totals: List<RateTotal> }

fn record_declaration(chief: Staff<Text>, request: Request, new: NewDeclaration) -> Response {
  (period, totals) = (inputs.period_of(new.period), added_up(new.totals))
  database.write(request, chief, (state, tx) => {
    if state.declarations.get(new.reference) is some(known) {
      if known.period != period or known.totals != totals { fail number_taken("reference") }
      return http.json_of(200, view(new.reference, known))
    }

    declaration = declarations.declare(edit state, tx, new.reference, period, totals)
    http.json_of(201, view(new.reference, declaration))
  })
}

fn added_up(rows: [RateTotal]) -> Totals {
  var totals = Totals()
  for row in rows {
    sum = totals.at(row.rate)
    if sum.net.checked_add(row.net) is none or sum.tax.checked_add(row.tax) is none {
      fail invalid("totals", "add up to more than any amount can be")
    }

    totals.add(row.rate, row.net, row.tax)
  }

  totals
}

data DeclarationPage { declarations: List<DeclarationView>, next: Text? }
DeclarationPage is Json { writes_null = true }

// From the latest to the earliest.
fn list_declarations(_: SignedIn<Text>, request: Request, paging: Paging) -> DeclarationPage {
  database.read(request, state => {
    latest_first = state.declarations.all_by(it => it.serial).reversed()
    page = latest_first.page(paging.from, paging.limit, (reference, row) => view(reference, row))
    DeclarationPage { declarations: page.items, next: page.next }
  })
}
