// Several threads share one draw. Each checks every ticket of a series, and compares their sum with
// that series' total.
#include "testing.h"

#include <assert.h>
#include <pthread.h>
#include <stdio.h>

enum { SERIES = 4 };

static const char plan_text[] =
  "digits 5\n"
  "series 4\n"
  "drawn n\n"
  "prize top 35000 full of n\n"
  "prize near 500 wrapping neighbors of n\n"
  "prize bonus 99.99 last 3 of n with series\n"
  "prize head 6.01 first 2 of n\n"
  "prize tail 1.50 last 1 of n\n"
  "combine bonus head tail\n"
  "end\n";

static lottery_Draw draw;

static void *check_series(void *argument) {
  int64_t series = (intptr_t)argument, cents = 0, winners = 0;
  for (int number = 0; number <= 99999; number++) {
    char printed[16];
    snprintf(printed, sizeof printed, "%05d", number);
    lottery_WinningsOrRefusal won = lottery_check_ticket(&draw, bytes(printed), series);
    assert(won.kind == lottery_WinningsOrRefusal_ok);
    cents += won.ok.cents;
    winners += won.ok.awards.size > 0;
    lottery_drop_Winnings(&won.ok);
  }

  lottery_TicketRange range = {
    .first_number = bytes("00000"),
    .last_number = bytes("99999"),
    .first_series = series,
    .last_series = series,
  };
  lottery_TotalOrRefusal total = lottery_total_range(&draw, &range);
  assert(total.kind == lottery_TotalOrRefusal_ok);
  assert(total.ok.cents == cents && total.ok.winners == winners && total.ok.tickets == 100000);
  lottery_drop_Total(&total.ok);
  return NULL;
}

int main(void) {
  draw = draw_of(plan_text, "n 00000 series 2\nend");

  pthread_t threads[SERIES];
  for (intptr_t at = 0; at < SERIES; at++) {
    int error = pthread_create(&threads[at], NULL, check_series, (void *)(at + 1));
    assert(!error);
  }

  for (int at = 0; at < SERIES; at++) pthread_join(threads[at], NULL);
  lottery_drop_Draw(&draw);
}
