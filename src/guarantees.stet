// Proofs of the rules that take more than one call to state. The server never calls these
// functions.
import time { Date }
import ./account { Account }
import ./invoice { Return, ReturnedLines }
import ./money { Amounts, Rate, Totals }
import ./pricing { Position, is_proper }

// Whatever was booked before, the documents add up to the proper invoice after a correction.
pub fn correction_settles(edit account: Account, wanted: [Rate?], date: Date) {
  require wanted.size == account.positions.size
  claim if (old account).correction(wanted) is not none {
    is_proper(account.booked, account.positions)
  }

  claim every at, position in account.positions {
    position == Position {
      ..(old account).positions[at],
      rate: wanted[at] else (old account).positions[at].rate,
    }
  }

  // The same correction then creates nothing.
  claim account.correction(wanted) is none

  if account.correction(wanted) is some(correction) { account.book_correction(correction, date) }
}

// If the documents add up to the proper invoice, they still do after a return that we calculate.
pub fn return_stays_settled(edit account: Account, date: Date, lines: ReturnedLines) {
  proved require is_proper(account.booked, account.positions)
  claim is_proper(account.booked, account.positions)

  account.book_return(Return { date, lines, totals: account.credit_for(lines) })
}

// An invoice that was corrected before is put right by any run that covers it, even if only a cent
// has gone astray since.
pub proof fn corrected_invoice_is_held_to_the_cent(account: Account, wanted: [Rate?]) {
  require wanted.size == account.positions.size
  require account.last_corrected is not none
  claim if account.correction(wanted) is none { is_proper(account.booked, account.positions) }
}

// So the credits on a settled invoice never come to more than the customer was charged, at any
// rate.
pub proof fn nobody_gets_back_more_than_they_paid(booked: Totals, lines: [Position]) {
  require is_proper(booked, lines)
  claim every rate: Rate { booked.at(rate).net >= 0 and booked.at(rate).tax >= 0 }
}

// And once all the goods have come back, they come to exactly that, unless there was freight.
pub proof fn full_return_leaves_nothing(booked: Totals, lines: [Position]) {
  require is_proper(booked, lines),
    every line in lines { line.returned == line.quantity and line.freight == 0 }
  claim every rate: Rate { booked.at(rate) == Amounts {} }
}
