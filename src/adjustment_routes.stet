// Showing what has to be declared for each tax period.
import json { Json }
import server/http { Request, SignedIn }
import server/verbs { Verbs }
import ./adjustments
import ./audit { PartPage }
import ./inputs { Paging }
import ./money { Euros, RateTotal, Totals }
import ./period { Span }
import ./state { database }

pub fn add_routes(edit router: http.Router<Text>) {
  router.read("GET /adjustments", list_periods)
  router.read("GET /adjustments/:period*", list_parts)
}

data Grouping is http.Query { by: Span = :month }

data TotalsView is Json { totals: List<RateTotal>, tax: Euros }
data PeriodView is Json { period: Text, declared: TotalsView, open: TotalsView }
data Periods is Json { periods: List<PeriodView> }

fn view(totals: Totals) -> TotalsView { TotalsView { totals: totals.rows(), tax: totals.tax() } }

fn list_periods(_: SignedIn<Text>, request: Request, grouping: Grouping) -> Periods {
  database.read(request, state => {
    periods = adjustments.by_period(state.adjustments, grouping.by).map(((period, sums)) => {
      PeriodView { period: period.text(), declared: view(sums.declared), open: view(sums.open) }
    })

    Periods { periods }
  })
}

fn list_parts(
  _: SignedIn<Text>,
  request: Request,
  period: http.WithSlashes,
  paging: Paging,
) -> PartPage {
  wanted = inputs.period_of(period.text)
  database.read(request, state => audit.page(state, wanted, paging.from, paging.limit))
}
