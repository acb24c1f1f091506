// A run applies one uploaded tariff to every invoice, and stages what has to be issued.
import json { Json }
import time { Date, YearMonth }
import ./account { Correction }
import ./invoice { Invoice, Name }
import ./money { Totals }
import ./parts { Part }

pub table Kind          | prefix: Str {
  credit_note           | "CN"
  supplementary_invoice | "SI"
}

pub Kind is Json

// The document that a difference calls for. One that only moves amounts between rates, and leaves
// the price as it was, is a supplementary invoice for nothing.
pub fn kind_for(difference: Totals) -> Kind? {
  claim (result is none) == difference.is_nothing()
  claim if result is some(kind) {
    (kind is :credit_note) == (difference.all_net() + difference.all_tax() < 0)
  }

  if difference.is_zero() { return none }
  if difference.gross() < 0 { :credit_note } else { :supplementary_invoice }
}

// Each kind is numbered from 1, in a series of its own.
pub data Number { kind: Kind, serial: Int }

pub fn Number.text(self) -> Text { "{@kind.prefix}-{@serial.zero_pad(6)}" }

// The last serial that has been used in each series.
pub data Serials { credit_notes: Int = 0, supplementary_invoices: Int = 0 }

pub spec fn Serials.last_of(self, kind: Kind) -> Int {
  match kind {
    :credit_note => @credit_notes
    :supplementary_invoice => @supplementary_invoices
  }
}

// Whether the number comes after `first`, and no later than `last`.
pub spec fn Number.is_between(self, first: Serials, last: Serials) -> Bool {
  first.last_of(@kind) < @serial <= last.last_of(@kind)
}

pub fn Serials.next(edit self, kind: Kind) -> Number {
  claim result.kind == kind and result.serial == (old self).last_of(kind) + 1
  claim every other: Kind {
    @last_of(other) == (old self).last_of(other) + if other == kind { 1 } else { 0 }
  }

  edit last = match kind {
    :credit_note => @credit_notes
    :supplementary_invoice => @supplementary_invoices
  }

  last += 1
  Number { kind, serial: last }
}

// What a run does to one invoice. It has no number if there's nothing to issue. It has its own copy
// of the customer's new name, if there was one, so that a later name doesn't change its document.
// `period` is the invoice's month, and is stored under that name.
pub data Item { correction: Correction, period: YearMonth, number: Number?, new_name: Name? = none }

pub fn Item.parts(self) -> List<Part> { @correction.all_parts(@period) }

// Whether it has a number exactly if it has something to issue, of the kind that its amount calls
// for, and belongs to the month of its invoice.
pub spec fn Item.is_labeled_for(self, invoice: Invoice) -> Bool {
  difference = @correction.difference
  @period == invoice.date.year_month() and match @number {
    some(number) => not difference.is_nothing()
      and (number.kind is :credit_note) == (difference.all_net() + difference.all_tax() < 0)
    none => difference.is_nothing()
  }
}

// `by` is a member's id.
pub data Signature { by: Text, at: Moment }
pub Signature is Json

// A run is stale if goods came back on one of its invoices before it was accepted.
pub type Status =
  | calculating(last_invoice: Text)
  | staged
  | accepted(Signature)
  | nothing_to_correct
  | discarded
  | stale

// How many of an upload's products were on none of the invoices that its run looked at, and the
// first of them in byte order.
pub data Unmatched { count: Int, first: List<Text> }

// It's `not_recorded` for a run that was started by a release that didn't look for them.
pub type Matching = not_recorded | under_way | done(Unmatched)

// The run's documents have the serials after `first`, up to and including `last`. `work_due` is set
// for as long as it has work to do in the background.
pub data Run {
  reason: Text,
  uploaded: Signature,
  status: Status,
  first: Serials,
  last: Serials,
  work_due: Moment?,
  matching: Matching = :not_recorded,
}

pub fn Run.is_open(self) -> Bool { @status is :calculating(_) | :staged }

// The date that the run's documents bear, once they've been issued.
pub fn Run.issued_on(self) -> Date? {
  :accepted(signature) = @status else return none
  time.date(signature.at)
}

pub fn Run.is_accepted(self) -> Bool { @status is :accepted(_) }

pub fn Run.is_abandoned(self) -> Bool { @status is :discarded | :stale }

pub fn Run.unmatched(self) -> Unmatched? {
  if @matching is :done(unmatched) and not @is_abandoned() { unmatched } else { none }
}

// Whether the run's items are complete, and still stand.
pub fn Run.has_result(self) -> Bool { @status is :staged | :accepted(_) }
