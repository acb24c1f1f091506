// Uploading a tariff, and following the run that it starts.
import error
import json { Json }
import server/http { Request, Response, SignedIn, Staff }
import server/jobs
import server/verbs { Verbs }
import ./documents { Document, DocumentPage }
import ./inputs { Paging, invalid }
import ./run { Run, Signature }
import ./run_summary
import ./runs
import ./state { database }
import ./summary { MonthTotal }
import ./tariff { BadTariff, Classification, DatedRate, Tariff, max_dates }

pub fn add_routes(edit router: http.Router<Text>) {
  router.read("GET /documents/:number", show_document)
  router.read("GET /runs", list_runs)
  router.read("GET /runs/:id", show_run)
  router.read("GET /runs/:id/documents", list_documents)
  router.write("POST /runs/:id/accept", accept_run)
  router.write("POST /runs/:id/discard", discard_run)
  router.with(http.Options { max_body: 8_000_000, cpu: 2s }, group => {
    group.write("POST /runs", start_run)
  })

  router.background(() => jobs.when_due(database, s => s.runs.times(it => it.work_due), runs.work))
}

data RunView is Json {
  id: Text,
  reason: Text,
  status: Text,
  uploaded: Signature,
  accepted: Signature?,
  credit_notes: Int,
  supplementary_invoices: Int,
  periods: List<MonthTotal>?,
  unmatched_count: Int?,
  unmatched: List<Text>?,
}

// A view without the run's summary leaves out its unmatched products too.
fn run_view(id: Str, run: Run, take periods: List<MonthTotal>? = none) -> RunView {
  unmatched = if periods is none { none } else { run.unmatched() }
  RunView {
    id,
    reason: run.reason,
    status: match run.status {
      :calculating(_) => "calculating"
      :staged => "staged"
      :accepted(_) => "accepted"
      :nothing_to_correct => "nothing_to_correct"
      :discarded => "discarded"
      :stale => "stale"
    },
    uploaded: run.uploaded,
    accepted: if run.status is :accepted(signature) { signature } else { none },
    credit_notes: run.last.credit_notes - run.first.credit_notes,
    supplementary_invoices: run.last.supplementary_invoices - run.first.supplementary_invoices,
    periods,
    unmatched_count: unmatched?.count,
    unmatched: unmatched?.first,
  }
}

// Why the run was started. Each of its documents shows it.
type Reason = Text where 1 <= it.size <= 400

// If both lists are empty, the run changes no rate, and puts right whatever is left to correct.
data Upload is Json {
  reason: Reason,
  classifications: List<Classification>,
  rates: List<DatedRate>,
}

fn start_run(caller: SignedIn<Text>, request: Request, upload: Upload) -> Response {
  if upload.classifications.is_empty() and not upload.rates.is_empty() {
    fail invalid("classifications", "can't be empty if there are rates")
  }

  tariff = Frozen.of(Tariff(upload.classifications, upload.rates) catch e { fail refusal(e) })
  database.write(request, caller, (state, tx) => {
    id = runs.start(edit state, edit tx, upload.reason, tariff)
    http.json_of(202, run_view(id, state.run(id)))
  })
}

fn refusal(problem: BadTariff) -> error.Error {
  match problem {
    :rate_repeated(index) => invalid("rates[{index}].from", "is given twice for this class")
    :too_many_rates(index) => invalid("rates[{index}].class", "has over {max_dates} dates")
    :classification_repeated(index) =>
      invalid("classifications[{index}].from", "is given twice for this product")
    :too_many_classifications(index) =>
      invalid("classifications[{index}].product", "has over {max_dates} dates")
    :no_rate(index) => invalid("classifications[{index}].class", "has no rate on that date")
  }
}

// The run, and the first page of its documents.
data Acceptance { run: RunView, documents: List<Document>, next: Text? }
Acceptance is Json { writes_null = true }

fn accept_run(chief: Staff<Text>, request: Request, id: Str) -> Response {
  // Adding up a large run would hold up other writers, so it's done first. A staged run's items
  // can't change, unless it's abandoned, and then `accept` refuses it.
  summary = database.read(request, state => {
    runs.check_acceptable(error.found(state.runs.get(id)))
    run_summary.summary_of(state, id)
  })

  database.write(request, chief, (state, tx) => {
    runs.accept(edit state, tx, id, summary)
    run = state.run(id)
    page = documents.page(state, id, run, "", inputs.usual_page_size)
    http.json_of(200, Acceptance {
      run: run_view(id, run, summary.rows()),
      documents: page.documents,
      next: page.next,
    })
  })
}

fn discard_run(caller: SignedIn<Text>, request: Request, id: Str) -> Response {
  database.write(request, caller, (state, tx) => {
    runs.discard(edit state, tx, id)
    http.empty(204)
  })
}

data RunPage { runs: List<RunView>, next: Text? }
RunPage is Json { writes_null = true }

// From the latest to the earliest, without their summaries.
fn list_runs(_: SignedIn<Text>, request: Request, paging: Paging) -> RunPage {
  database.read(request, state => {
    page =
      state.runs.all().reversed().page(paging.from, paging.limit, (id, run) => run_view(id, run))
    RunPage { runs: page.items, next: page.next }
  })
}

fn show_run(_: SignedIn<Text>, request: Request, id: Str) -> RunView {
  database.read(request, state => {
    run = error.found(state.runs.get(id))
    run_view(id, run, run_summary.months(state, id, run))
  })
}

fn list_documents(_: SignedIn<Text>, request: Request, id: Str, paging: Paging) -> DocumentPage {
  database.read(request, state => {
    documents.page(state, id, error.found(state.runs.get(id)), paging.from, paging.limit)
  })
}

fn show_document(_: SignedIn<Text>, request: Request, number: Str) -> Document {
  database.read(request, state => error.found(documents.issued_as(state, number)))
}
