import ./bodies { span }
import ./brief { Source }
import ./drawing { brief_for, days_ago, drawn, plan_of, scoped }
import ./samples { Order, Sample, brief_now, labels_at, size }
import ./scope { Scope }

// What a customer is to be told of a gap, given the scenes that haven't been withdrawn.
fn plain_customer_reason(sample: Sample, order: Order, live: [Int], cell: Int) -> Text {
  if live.any(number => order.may_use(sample, number, cell)) { return "available" }
  if live.any(number => order.may_pin(sample, number, cell)) { return "dates" }
  skies = live
    .filter(number => order.barred != number and sample.scenes[number].holder is not :bo)
    .map(number => sample.scenes[number].sky[cell])
    .filter(sky => sky is not :uncovered)
  if not skies.is_empty() and skies.all(sky => sky is :cloudy) { "cloudy" } else { "unavailable" }
}

fn CustomerReasons.listing(self, cell: Int) -> List<Text> {
  listed: List<(Text, Area)> = @available.map(area => ("available", area))
    + @dates.map(area => ("dates", area))
    + @cloudy.map(area => ("cloudy", area))
    + @unavailable.map(area => ("unavailable", area))
  labels_at(listed, cell)
}

test "a customer finds every gap listed once, and `available` just if a new edition would fill it" (
  sample: Sample,
  order_seed: u64,
  is_withdrawn: [Bool; 4],
  is_supplied: [Bool; size],
) {
  order = Order(order_seed)
  brief = brief_now(sample, order, is_withdrawn)
  cells = List<Source>.filled_by(size, cell => if is_supplied[cell] { 0 } else { none })
  reasons = explain(brief, Plan(cells, brief.bounds))
  live = [0, 1, 2, 3].filter(number => not is_withdrawn[number])
  fresh = fresh_plan(brief, [])
  for cell in 0..size {
    is_gap = not is_supplied[cell] and not order.is_cut[cell]
    listed = reasons.listing(cell)
    expect listed == if is_gap { [plain_customer_reason(sample, order, live, cell)] } else { [] }
    expect listed.has("available") == (is_gap and fresh.cells[cell] is not none)
  }
}

test "a customer's `dates` doesn't show where one scene ends and the next begins" {
  scenes = [drawn("a", 1, "##.."), drawn("b", 2, "..##")]
  brief = scoped(brief_for(4, 1, scenes), Scope { to: days_ago(10) })
  expect explain(brief, plan_of("....")).dates == [span(0, 3)]
}
