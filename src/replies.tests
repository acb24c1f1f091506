// Turns the server's replies into short texts that a test can compare.
import server/scenarios { Reply }

// The totals at a path, as in "7%: 100.00 7.00; 19%: -100.00 -19.00".
pub fn totals_at(reply: Reply, path: Str) -> Text {
  rows = List.filled_by(reply.int_at("{path}.size"), at => {
    row = "{path}.{at}"
    rate = reply.json_at("{row}.rate")
    "{rate.trim_suffix(".00")}%: {reply.json_at("{row}.net")} {reply.json_at("{row}.tax")}"
  })

  rows.join("; ")
}

// The `totals` and the `tax` that are under a prefix such as "periods.0.".
pub fn amounts(reply: Reply, prefix: Str) -> Text {
  "{totals_at(reply, "{prefix}totals")} = {reply.json_at("{prefix}tax")}"
}

// The period and the amounts of each item in a list such as a run's `periods`.
pub fn months(reply: Reply, list: Str) -> List<Text> {
  List.filled_by(reply.int_at("{list}.size"), at => {
    "{reply.text_at("{list}.{at}.period")} {amounts(reply, "{list}.{at}.")}"
  })
}

// These fields of each of the reply's `documents`, as in "A credit_note -12.00".
pub fn documents_in(reply: Reply, fields: [Str]) -> List<Text> {
  List.filled_by(reply.int_at("documents.size"), at => {
    values = fields.map(field => {
      path = "documents.{at}.{field}"
      if field == "totals" { totals_at(reply, path) } else { reply.text_at(path) }
    })

    values.join(" ")
  })
}
