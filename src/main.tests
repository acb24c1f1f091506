// Tests that find every route by themselves.
import json
import server/access_test { Customer }
import server/request_search
import server/scenarios { wait }
import ./requests {
  accept_run, at_rate, declare, goods, sale, send_invoices, send_name, send_return, send_tariff,
}
import ./scenes { first_open_totals, hire, log_in, stage, with_server }

with scenarios

// Takes an invoice through a new name, two returns, a discarded run, an accepted one and a
// declaration.
fn set_up_accountant(name: Str) -> Customer {
  chief = log_in("chief")
  _ = hire(chief, name)
  leaver_id = hire(chief, "{name}-leaver")
  password = "{name} password"
  change = json.object().put("old_password", password).put("new_password", password).finish()
  _ = log_in(name).put("/password", change)
  (accountant, leaver) = (log_in(name), log_in("{name}-leaver"))

  _ = send_invoices(accountant, [sale(name, totals: [at_rate(19, 100, 19)])])
  _ = send_name(accountant, name, "Rosa GmbH")
  _ = send_return(accountant, name, "R1", [goods(4)], at_current_rates: true)
  _ = send_return(accountant, name, "R2", [goods(1)], totals: [at_rate(19, -10, -1.90)])

  // The test's own requests may have left a run open. If they haven't, this opens one.
  _ = send_tariff(accountant, 21)
  wait(1s)
  _ = accountant.post("/runs/{accountant.get("/runs").text_at("runs.0.id")}/discard", "")

  _ = accept_run(chief, stage(accountant, 7))
  _ = accountant.get("/documents/CN-000001")
  _ = accountant.get("/adjustments/2026-Q1")
  _ = declare(chief, name, "2026-01", first_open_totals(accountant))

  // Everything is shared, so one who has left is listed as refused, and not under `leavers`.
  _ = chief.post("/accountants/{leaver_id}/disable", "")
  Customer {
    people: [chief, accountant],
    refused: [
      (accountant, "POST /runs/:id/accept /accountants/*"),
      (accountant, "POST /declarations"),
      (leaver, "/* except /login /healthz"),
    ],
  }
}

test "each route refuses strangers, and those of the chief refuse accountants" {
  set_time_limit(5m)
  access_test.run(with_server, set_up_accountant, [:shared("/*")])
}

test "no sequence of requests breaks a rule or gets a 500" (seed: request_search.Seed) {
  set_time_limit(5m)
  request_search.run(with_server, seed, set_up_accountant)
}
