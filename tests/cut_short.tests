// Cuts plans and draws short, as a broken download or a full disk would.

import /lottery { compile_plan, read_draw }
import /src/lines { Mistake }

const coupon_plan: [u8] = embed "../examples/coupon.plan"

test "a plan that has lost its last prizes is refused" {
  expect compile_plan(coupon_plan.cut_bytes("prize last2").0) fails Mistake { line: 0, .. }
}

test "a draw that has lost a digit of its series is refused" {
  plan = compile_plan(coupon_plan)
  expect read_draw(plan, "extra 88311\nmain 04721 series 1") fails Mistake { line: 0, .. }
}
