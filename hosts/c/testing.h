// What the C tests share.
#pragma once

#include "lottery.h"

#include <assert.h>
#include <string.h>

static inline lottery_Bytes bytes(const char *text) {
  return (lottery_Bytes){(const uint8_t *)text, strlen(text)};
}

// The caller drops the draw.
static inline lottery_Draw draw_of(const char *plan_text, const char *draw_text) {
  lottery_PlanOrMistake plan = lottery_compile_plan(bytes(plan_text));
  assert(plan.kind == lottery_PlanOrMistake_ok);
  lottery_DrawOrMistake draw = lottery_read_draw(&plan.ok, bytes(draw_text));
  assert(draw.kind == lottery_DrawOrMistake_ok);
  lottery_drop_Plan(&plan.ok);
  return draw.ok;
}
