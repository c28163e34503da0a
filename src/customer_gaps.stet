// A customer's report of why each gap is there, which is simpler than an analyst's and names no
// scene.
import json { Json }
import ./brief { Brief, Settings }
import ./edition { fresh_plan }
import ./gaps { areas_with, best_scenes, reasons_by_cell }
import ./grid { Area }
import ./plan { Plan, is_gap }

pub data CustomerReasons is Json {
  available: List<Area>,
  dates: List<Area>,
  cloudy: List<Area>,
  unavailable: List<Area>,
}

// Whether each gap is in the list for its true reason and in no other, and no other cell is in any.
pub spec fn CustomerReasons.explains(self, brief: Brief, stored: Plan) -> Bool {
  every cell in 0..brief.grid.size() {
    is_listed = is_gap(brief.bounds, stored.cells, cell)
    reason = true_customer_reason(brief, cell)
    brief.grid.is_in_any(@available, cell) == (is_listed and reason is :available)
      and brief.grid.is_in_any(@dates, cell) == (is_listed and reason is :dates)
      and brief.grid.is_in_any(@cloudy, cell) == (is_listed and reason is :cloudy)
      and brief.grid.is_in_any(@unavailable, cell) == (is_listed and reason is :unavailable)
  }
}

type CustomerReason = available | dates | cloudy | unavailable

// What a customer is told of a gap, as README.md words it.
spec fn true_customer_reason(brief: Brief, cell: Int) -> CustomerReason {
  count = brief.scenes.size
  if any number in 0..count { brief.may_use_spec(number, cell) } { return :available }
  if any number in 0..count { brief.may_pin_spec(number, cell) } { return :dates }
  is_clouded = any scene in brief.scenes {
    brief.is_offered_spec(scene) and any cloudy in scene.cloudy.cells { cloudy == cell }
  }

  if is_clouded { :cloudy } else { :unavailable }
}

// This judges by the scenes on offer alone, so no gap is `barred` or `exclusive`, and the others
// leave no trace.
pub fn explain(brief: Brief, stored: Plan) -> CustomerReasons {
  claim result.explains(brief, stored)

  offered = brief.on_offer()
  reasons = reasons_by_cell(offered, stored, best_scenes(offered))
  CustomerReasons {
    available: areas_with(offered, reasons, :available),
    dates: areas_with(offered, reasons, :dates),
    cloudy: areas_with(offered, reasons, :cloudy),
    unavailable: areas_with(offered, reasons, :uncovered),
  }
}

// A gap is `available` exactly when a new edition, with the same scope and no pins, would fill it.
// Nothing calls this.
pub fn available_means_fillable(brief: Brief, stored: Plan, settings: Settings) -> ProofOnly<Bool> {
  claim succeeds and result

  available = explain(brief, stored).available
  fresh = fresh_plan(Brief { ..brief, settings }, [])
  proof_only(
    every cell in 0..brief.grid.size() {
      brief.grid.is_in_any(available, cell)
        == (is_gap(brief.bounds, stored.cells, cell) and fresh.cells[cell] is not none)
    }
  )
}
