// Checks a ticket under a large plan, with memory in proportion to the plan's text.
#include "lottery.h"

#include <assert.h>
#include <stdio.h>
#include <stdlib.h>
#include <string.h>

enum { PRIZES = 3000, MEMORY_PER_BYTE = 200 };

static lottery_Bytes bytes(const char *text) {
  return (lottery_Bytes){(const uint8_t *)text, strlen(text)};
}

static void expect_cents(const char *plan_text, int64_t cents) {
  lottery_PlanOrMistake plan = lottery_compile_plan(bytes(plan_text));
  assert(plan.kind == lottery_PlanOrMistake_ok);
  lottery_DrawOrMistake draw = lottery_read_draw(&plan.ok, bytes("n 7"));
  assert(draw.kind == lottery_DrawOrMistake_ok);
  lottery_WinningsOrRefusal won = lottery_check_ticket(&draw.ok, bytes("7"), lottery_no_series);
  assert(won.kind == lottery_WinningsOrRefusal_ok && won.ok.cents == cents);
}

static bool fits(const char *plan_text, int64_t cents) {
  lottery_Heap heap = {.limit = MEMORY_PER_BYTE * strlen(plan_text)};
  lottery_TryStatus status = lottery_TRY(&heap, expect_cents(plan_text, cents));
  lottery_free_heap(&heap);
  return status == lottery_RETURNED;
}

// Each prize is a cent that the ticket matches, and has a line in this format, which is given the
// prize's number and the next one's.
static bool is_cheap(const char *combine_format, int64_t cents) {
  char *text;
  size_t size;
  FILE *file = open_memstream(&text, &size);
  assert(file);
  fputs("digits 1\ndrawn n", file);
  for (int at = 0; at < PRIZES; at++) {
    fprintf(file, "\nprize p%d 0.01 full of n\n", at);
    fprintf(file, combine_format, at, (at + 1) % PRIZES);
  }

  fclose(file);
  bool has_room = fits(text, cents);
  free(text);
  if (!has_room) fprintf(stderr, "%s: %s\n", combine_format, lottery_stopped());
  return has_room;
}

int main(void) {
  bool passed = is_cheap("combine p%d with all", PRIZES);
  return !passed;
}
