// Cuts plans and draws short, as a broken download or a full disk would.

import /lottery { compile_plan, read_draw }
import /src/lines { Mistake }
import ./games { Game }

const coupon_plan: [u8] = embed "../examples/coupon.plan"

test "a plan that has lost its last prizes is refused" {
  expect compile_plan(coupon_plan.cut_bytes("prize last2").0) fails Mistake { line: 0, .. }
}

test "a draw that has lost a digit of its series is refused" {
  plan = compile_plan(coupon_plan)
  expect read_draw(plan, "extra 88311\nmain 04721 series 1") fails Mistake { line: 0, .. }
}

test "wherever a plan is cut, what's left is refused or is the same plan" (game: Game) {
  set_time_limit(120s)
  text = game.plan_text()
  whole = compile_plan(text)
  for size in 0..text.size {
    left = compile_plan(text.bytes[..size]) catch _ { continue }
    expect left == whole
  }
}

test "wherever a draw is cut, what's left is refused or is the same draw" (game: Game) {
  set_time_limit(120s)
  plan = compile_plan(game.plan_text())
  text = game.draw_text()
  whole = read_draw(plan, text)
  for size in 0..text.size {
    left = read_draw(plan, text.bytes[..size]) catch _ { continue }
    expect left == whole
  }
}
