// Runs the jobs a step at a time on a State, with no server, and checks them against a model.
import ./backlogs { add_jobs }
import ./drawing { scoped }
import ./edition { fresh_plan }
import ./grid { Area }
import ./pins { Pin }
import ./samples { Narrow, Number, Order, Sample, size, width }
import ./scene { Withdrawal }
import ./stored { state_with }
import ./withdrawals { withdraw }

type Step = withdraw(Number, Narrow) | add_jobs(u8) | start_job(u8) | finish_job(u8) | release

// A job that has started has its plan, which other steps may make stale before it's saved.
data Pending { id: Text, has_started: Bool = false, planned: Planned? = none }

fn Pending.start(edit self, state: State, edit tx: Tx) {
  if not @has_started { @planned = repair_for(state, @id, tx.new_id(), tx.now) }
  @has_started = true
}

// Returns false if the job has to be tried again, which only one that had already started may.
fn Pending.finish(edit self, edit state: State, edit tx: Tx) -> Bool {
  had_started = @has_started
  @start(state, edit tx)
  @has_started = false
  save_repair(edit state, edit tx, RepairJob { edition: @id }, @planned.take()) catch e {
    expect had_started and e.status == 409
    return false
  }

  true
}

// Plans and saves an edition's repair, with nothing in between.
pub fn run_job(edit state: State, edit tx: Tx, id: Str) {
  var job = Pending { id }
  expect job.finish(edit state, edit tx)
}

// Adds a batch of jobs from a backlog, if there is one, and takes them out of the queue.
fn take_jobs(edit state: State, edit tx: Tx, at: Int) -> List<Pending> {
  keys = state.backlogs.all().keys()
  if not keys.is_empty() { add_jobs(edit state, edit tx, "m", keys[at % keys.size].1) }

  var taken = List<Pending>()
  while RepairQueue {}.first_for(tx, "m") is some(job) {
    taken.push(Pending { id: job.value.edition })
    RepairQueue {}.cancel(edit tx, job)
  }

  taken
}

// Whether a cell is within the margin of a cell of `plan` whose scene is in `margins`.
fn is_in_margin(plan: [u16?], margins: Map<u16, Int>, cell: Int) -> Bool {
  List.filled_by(size, it => it).any(origin => {
    distance = max((origin % width - cell % width).abs(), (origin / width - cell / width).abs())
    plan[origin] is some(number) and distance <= (margins.get(number) else -1)
  })
}

fn is_pinned(chosen: [Pin], cell: Int, number: Int) -> Bool {
  chosen.has(Pin { area: samples.area_at(cell), scene: u16(number) })
}

test "in any order of withdrawals, jobs and releases, repairs are local, complete and in scope" (
  sample: Sample,
  order_seed: u64?,
  pinned: Number,
  steps: [Step; 10],
) {
  order = order_seed.map(seed => Order(seed)) else Order {}
  brief = scoped(sample.brief(), order.scope())
  var state = state_with(brief.grid.width, brief.grid.height, brief.scenes)
  var tx = saved_state.fake_tx("eve", brief.now)

  chosen: List<Pin> = if order.may_pin(sample, pinned, 7) {
    [Pin { area: Area { x: 2, y: 1 }, scene: u16(pinned) }]
  } else {
    []
  }

  plan = fresh_plan(brief, chosen)
  first = Edition {
    mosaic: "m",
    customer: "ann",
    settings: brief.settings,
    scope: Frozen.of(order.scope()),
    pins: chosen,
    plan,
  }

  state.add_draft("first", first, tx.now)

  var latest = "first", waiting = List<Pending>(), margins = Map<u16, Int>()
  for step in copy steps[..]
      + List.filled(4, Step.add_jobs(0))
      + List.filled(8, Step.finish_job(0)) {
    (before, was) = (copy state, state.edition(latest).plan.cells)
    match step {
      :withdraw(number, margin) => if not margins.has(u16(number)) {
        margins[u16(number)] = margin
        _ = withdraw(edit state, "m", "{number}", Withdrawal { reason: "x", margin }, tx.now)
      }
      :add_jobs(at) => waiting += take_jobs(edit state, edit tx, at)
      :start_job(at) => if not waiting.is_empty() {
        waiting[Int(at) % waiting.size].start(state, edit tx)
      }
      :finish_job(at) => if not waiting.is_empty() {
        var job = waiting.remove(Int(at) % waiting.size)
        if not job.finish(edit state, edit tx) { waiting.push(job) }
      }
      :release => state.release(latest, state.edition(latest).revision, tx.now) catch e {
        expect e.status == 409
      }
    }

    saved_state.run_rules(before, state, edit tx)
    expect tx.broken_rule is none
    if state.repair_of(latest) is some((id, _)) { latest = id }

    // There's one job while there's something to repair, and otherwise none. It may be yet to come
    // from a backlog.
    is_sound = state.withdrawn_scenes(state.edition(latest)).is_empty()
    is_yet_to_come = waiting.is_empty() and state.backlogs.size() > 0
    expect waiting.map(job => copy job.id)
      == if is_sound or is_yet_to_come { [] } else { [copy latest] }

    for cell, source in state.edition(latest).plan.cells.value {
      expect source == was[cell] or is_in_margin(was, margins, cell)
      if source is some(number) {
        expect order.may_use(sample, number, cell) or is_pinned(chosen, cell, number)
      }
    }
  }

  last = state.edition(latest)
  var gaps = 0
  for cell, source in last.plan.cells.value {
    usable = [0, 1, 2, 3].filter(number => {
      (order.may_use(sample, number, cell) or is_pinned(chosen, cell, number))
        and not margins.has(u16(number))
    })

    expect if source is some(number) { usable.has(number) } else { usable.is_empty() }
    if usable.is_empty() and not order.is_cut[cell] { gaps += 1 }
  }

  expect last.plan.gap_count == gaps and last.scope == first.scope

  is_pin_lost = margins.has(u16(pinned))
  expect last.pins == if is_pin_lost { [] } else { copy chosen }
  if not last.pins.is_empty() { expect last.plan.cells[7] == u16(pinned) }
}
