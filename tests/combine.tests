// Which `combine` lines are accepted, and what they pay.

import /lottery { compile_plan }
import /src/lines { Mistake }

const coupon_plan: Str = embed "../examples/coupon.plan"

// Returns the example plan with one of its lines replaced.
fn coupon_with(number: Int, line: Str) -> Text {
  var lines = coupon_plan.split('\n').map(written => copy written)
  lines[number - 1] = line
  lines.join("\n")
}

test "a line that has lost its with doesn't combine every prize" {
  expect compile_plan(coupon_with(20, "combine second all")) fails Mistake { line: 20, .. }
}

test "a prize that's put with itself doesn't cost the top winner a prize" {
  expect compile_plan(coupon_with(18, "combine bonus with bonus")) fails Mistake { line: 18, .. }
}
