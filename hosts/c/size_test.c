// Checks a ticket under large plans with each form of `combine`. It has to be quick, and to take
// memory in proportion to the plan's text.
#include "testing.h"

#include <assert.h>
#include <stdio.h>
#include <stdlib.h>
#include <string.h>
#include <time.h>

enum { PRIZES = 3000, MEMORY_PER_BYTE = 200, CPU_SECONDS = 5 };

// The plan is kept to the end, so that its memory counts too.
static void win_every_prize(const char *plan_text) {
  lottery_PlanOrMistake plan = lottery_compile_plan(bytes(plan_text));
  assert(plan.kind == lottery_PlanOrMistake_ok);
  lottery_DrawOrMistake draw = lottery_read_draw(&plan.ok, bytes("n 7\nend"));
  assert(draw.kind == lottery_DrawOrMistake_ok);
  lottery_WinningsOrRefusal won = lottery_check_ticket(&draw.ok, bytes("7"), lottery_no_series);
  assert(won.kind == lottery_WinningsOrRefusal_ok && won.ok.cents == PRIZES);
}

static bool fits(const char *plan_text) {
  lottery_Heap heap = {.limit = MEMORY_PER_BYTE * strlen(plan_text)};
  lottery_TryStatus status = lottery_TRY(&heap, win_every_prize(plan_text));
  lottery_free_heap(&heap);
  return status == lottery_RETURNED;
}

// Each prize is a cent that the ticket matches, and has a line in this format, which is given the
// prize's number and the next one's. A last line puts them all in a group, by name.
static bool is_cheap(const char *combine_format) {
  char *text;
  size_t size;
  FILE *file = open_memstream(&text, &size);
  assert(file);
  fputs("digits 1\ndrawn n", file);
  for (int at = 0; at < PRIZES; at++) {
    fprintf(file, "\nprize p%d 0.01 full of n\n", at);
    fprintf(file, combine_format, at, (at + 1) % PRIZES);
  }

  fputs("\ncombine", file);
  for (int at = 0; at < PRIZES; at++) fprintf(file, " p%d", at);
  fputs("\nend", file);
  fclose(file);
  clock_t start = clock();
  bool has_room = fits(text);
  long seconds = (clock() - start) / CLOCKS_PER_SEC;
  free(text);
  if (!has_room) fprintf(stderr, "%s: %s\n", combine_format, lottery_stopped());
  if (seconds >= CPU_SECONDS) fprintf(stderr, "%s: took %ld s\n", combine_format, seconds);
  return has_room && seconds < CPU_SECONDS;
}

int main(void) {
  bool passed = is_cheap("combine p%d with all");
  passed &= is_cheap("combine all with p%d");
  passed &= is_cheap("combine all with all");
  passed &= is_cheap("combine all");
  passed &= is_cheap("combine p%d with p%d");
  passed &= is_cheap("combine p%d p%d");
  return !passed;
}
