// Totals the largest lottery, under a plan that splits it thousands of times, on a thread that has
// only the stack that the header asks for.
#include "testing.h"

#include <assert.h>
#include <pthread.h>
#include <stdio.h>
#include <stdlib.h>

enum { PRIZES = 3000 };

// Each prize is a euro for one ticket of its own, and one more prize looks at all twelve digits.
static lottery_Draw crowded_draw(void) {
  char *plan_text, *draw_text;
  size_t plan_size, draw_size;
  FILE *plan_file = open_memstream(&plan_text, &plan_size);
  FILE *draw_file = open_memstream(&draw_text, &draw_size);
  assert(plan_file && draw_file);

  fputs("digits 12\nseries 999999\nprize tail 1 last 12 of n0 with series\ndrawn", plan_file);
  for (int at = 0; at < PRIZES; at++) fprintf(plan_file, " n%d", at);
  for (int at = 0; at < PRIZES; at++) {
    fprintf(plan_file, "\nprize p%d 1 full of n%d with series", at, at);
    fprintf(draw_file, "n%d %012d series %d\n", at, 0, 1 + 2 * at);
  }

  fputs("\nend", plan_file);
  fputs("end", draw_file);
  fclose(plan_file);
  fclose(draw_file);
  lottery_Draw draw = draw_of(plan_text, draw_text);
  free(plan_text);
  free(draw_text);
  return draw;
}

static void *total_everything(void *draw) {
  lottery_TicketRange range = {
    .first_number = bytes("000000000000"),
    .last_number = bytes("999999999999"),
    .first_series = 1,
    .last_series = 999999,
  };
  lottery_TotalOrRefusal total = lottery_total_range(draw, &range);
  assert(total.kind == lottery_TotalOrRefusal_ok);
  assert(total.ok.cents == 100 * PRIZES && total.ok.winners == PRIZES);
  lottery_drop_Total(&total.ok);
  return NULL;
}

int main(void) {
  lottery_Draw draw = crowded_draw();
  pthread_attr_t attributes;
  pthread_t thread;
  int error = pthread_attr_init(&attributes) ||
              pthread_attr_setstacksize(&attributes, lottery_stet_stack) ||
              pthread_create(&thread, &attributes, total_everything, &draw) ||
              pthread_join(thread, NULL) || pthread_attr_destroy(&attributes);
  assert(!error);
  lottery_drop_Draw(&draw);
}
