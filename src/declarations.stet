// Recording what the tax office has been told.
import error
import server/saved_state { Tx }
import server/store
import ./adjustments { declares, is_open_in }
import ./money { Totals, equal_if_so_at_each_rate }
import ./period { Period }
import ./run { Signature }
import ./state { State, is_sound_change, issued_numbers_stay }

// `serial` counts the declarations from 1, in the order that they were recorded.
pub data Declaration { serial: Int, period: Period, totals: Totals, declared: Signature }

pub data DeclarationIndexes { serial: store.Index<Int> }

pub DeclarationIndexes is store.Indexes<Text, Declaration> {
  fn add_keys(edit self, _reference: Text, declaration: Declaration) {
    @serial.add(declaration.serial)
  }
}

// By reference.
pub type Declarations = store.Table<Text, Declaration, store.InMemory, DeclarationIndexes>

// Declares all that's open in the period, if `totals` is what that comes to.
pub fn declare(
  edit state: State,
  tx: Tx,
  reference: Str,
  period: Period,
  totals: Totals,
) -> Declaration {
  claim if succeeds { is_sound_change(old state, state) }
  claim succeeds == (is_open_in(totals, old state.adjustments, period) and not totals.is_nothing())
  claim if succeeds {
    declares(old state.adjustments, period, reference, state.adjustments)
      and result.period == period
      and identical(result.totals, totals)
      and identical(state.declarations.row(reference), some(result))
  }

  open = adjustments.standing(state.adjustments, period).open
  proof equal_if_so_at_each_rate(totals, open)
  if open.is_zero() {
    fail error.conflict("the period has nothing to declare", code: "nothing_open")
  }

  if totals != open {
    fail error.with_field(
      error.conflict("aren't the period's open totals", code: "totals_differ"),
      "totals",
    )
  }

  adjustments.mark_declared(edit state.adjustments, period, reference)
  declared = Signature { by: tx.user_id, at: tx.now }
  declaration = Declaration { serial: state.declarations.size() + 1, period, totals, declared }
  state.declarations.insert(reference, declaration)
  proof issued_numbers_stay(old state, state)
  declaration
}
