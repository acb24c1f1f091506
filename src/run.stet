// A run applies one uploaded tariff to every invoice, and stages what has to be issued.
import json { Json }
import time { Date, YearMonth }
import ./account { Correction }
import ./money { Amounts, Rate, Totals }

pub table Kind          | prefix: Str {
  credit_note           | "CN"
  supplementary_invoice | "SI"
}

pub Kind is Json

// The document that a difference calls for. One that only moves amounts between rates, and leaves
// the price as it was, is a supplementary invoice for nothing.
pub fn kind_for(difference: Totals) -> Kind? {
  claim (result is none) == every rate: Rate { difference.at(rate) == Amounts {} }
  claim if result is some(kind) {
    (kind is :credit_note) == (difference.all_net() + difference.all_tax() < 0)
  }

  if difference.is_zero() { return none }
  if difference.gross() < 0 { :credit_note } else { :supplementary_invoice }
}

// Each kind is numbered from 1, in a series of its own.
pub data Number { kind: Kind, serial: Int }

pub fn Number.text(self) -> Text { "{@kind.prefix}-{@serial.zero_pad(6)}" }

// The last serial that has been used in each series.
pub data Serials { credit_notes: Int = 0, supplementary_invoices: Int = 0 }

pub fn Serials.next(edit self, kind: Kind) -> Number {
  edit last = match kind {
    :credit_note => @credit_notes
    :supplementary_invoice => @supplementary_invoices
  }

  last += 1
  Number { kind, serial: last }
}

// What a run does to one invoice. It has no number if there's nothing to issue.
pub data Item { correction: Correction, period: YearMonth, number: Number? }

// `by` is a member's id.
pub data Signature { by: Text, at: Moment }
pub Signature is Json

// A run is stale if goods came back on one of its invoices before it was accepted.
pub type Status =
  | calculating(last_invoice: Text)
  | staged
  | accepted(Signature)
  | nothing_to_correct
  | discarded
  | stale

// The run's documents have the serials after `first`, up to and including `last`. `work_due` is set
// for as long as it has work to do in the background.
pub data Run {
  reason: Text,
  uploaded: Signature,
  status: Status,
  first: Serials,
  last: Serials,
  work_due: Moment?,
}

pub fn Run.is_open(self) -> Bool { @status is :calculating(_) | :staged }

// The date that the run's documents bear, once they've been issued.
pub fn Run.issued_on(self) -> Date? {
  :accepted(signature) = @status else return none
  time.date(signature.at)
}

pub fn Run.is_abandoned(self) -> Bool { @status is :discarded | :stale }

// Whether the run's items are complete, and still stand.
pub fn Run.has_result(self) -> Bool { @status is :staged | :accepted(_) }
