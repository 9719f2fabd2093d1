// Several threads share sixty draws, and each settles ten thousand scans, with dates in both forms.
// That has to be quick, and to agree with checking each ticket.
#include "testing.h"

#include <assert.h>
#include <pthread.h>
#include <stdio.h>
#include <stdlib.h>
#include <time.h>

enum { THREADS = 4, DRAWS = 60, SCANS = 10000, DIFFERENT = 9000, LIMIT = 600, EXPIRED_DRAWS = 29 };

static const char plan_text[] =
  "digits 5\n"
  "series 4\n"
  "drawn n\n"
  "prize top 35000 full of n\n"
  "prize head 6 first 2 of n\n"
  "prize tail 1.50 last 1 of n\n"
  "combine head tail\n"
  "limit 6\n"
  "expires 30\n"
  "end\n";

static lottery_Draw draws[DRAWS];
static char dates[DRAWS][16], keyed_dates[DRAWS][16], numbers[DIFFERENT][16];

static double cpu_seconds(void) {
  struct timespec now;
  clock_gettime(CLOCK_THREAD_CPUTIME_ID, &now);
  return (double)now.tv_sec + (double)now.tv_nsec / 1e9;
}

static lottery_Verdict expected_verdict(int at, lottery_Scan scan) {
  if (at >= DIFFERENT) return (lottery_Verdict){.outcome = lottery_Outcome_repeated, .cents = 0};

  const lottery_Draw *draw = &draws[at % DRAWS];
  lottery_WinningsOrRefusal won = lottery_check_ticket(draw, scan.number, scan.series);
  assert(won.kind == lottery_WinningsOrRefusal_ok);
  lottery_Verdict verdict = {.outcome = lottery_Outcome_pay, .cents = won.ok.cents};
  lottery_drop_Winnings(&won.ok);
  if (verdict.cents > LIMIT) verdict.outcome = lottery_Outcome_bank;
  if (at % DRAWS < EXPIRED_DRAWS) verdict.outcome = lottery_Outcome_expired;
  if (verdict.cents == 0) verdict.outcome = lottery_Outcome_no_prize;
  return verdict;
}

static void *settle_series(void *series) {
  lottery_Scan *scans = calloc(SCANS, sizeof *scans);
  assert(scans);
  for (int at = 0; at < SCANS; at++) {
    // Seven doesn't divide DIFFERENT, so many tickets are repeated in the other form.
    scans[at].date = bytes(at % 7 < 3 ? keyed_dates[at % DRAWS] : dates[at % DRAWS]);
    scans[at].number = bytes(numbers[at % DIFFERENT]);
    scans[at].series = (intptr_t)series;
  }

  double start = cpu_seconds();
  lottery_SettlementOrSettlementRefusal settled = lottery_settle(
    bytes(dates[DRAWS - 1]), (lottery_DrawSlice){draws, DRAWS}, (lottery_ScanSlice){scans, SCANS});
  assert(cpu_seconds() - start < 0.5);
  assert(settled.kind == lottery_SettlementOrSettlementRefusal_ok);
  assert(settled.ok.verdicts.size == SCANS);

  int64_t cents = 0;
  bool has_outcome[lottery_Outcome_pay + 1] = {0};
  for (int at = 0; at < SCANS; at++) {
    lottery_Verdict got = settled.ok.verdicts.data[at], wanted = expected_verdict(at, scans[at]);
    assert(got.outcome == wanted.outcome && got.cents == wanted.cents);
    has_outcome[got.outcome] = true;
    if (got.outcome == lottery_Outcome_pay) cents += got.cents;
  }

  assert(settled.ok.cents == cents);
  for (int outcome = 0; outcome <= lottery_Outcome_pay; outcome++) assert(has_outcome[outcome]);
  lottery_drop_Settlement(&settled.ok);
  free(scans);
  return NULL;
}

int main(void) {
  lottery_PlanOrMistake plan = lottery_compile_plan(bytes(plan_text));
  assert(plan.kind == lottery_PlanOrMistake_ok);

  // There's a draw on each day of January and February, in a leap year.
  for (int at = 0; at < DRAWS; at++) {
    char text[64];
    snprintf(dates[at], sizeof dates[at], "2028-%02d-%02d", at / 31 + 1, at % 31 + 1);
    snprintf(keyed_dates[at], sizeof keyed_dates[at], "%d/%d/2028", at % 31 + 1, at / 31 + 1);
    snprintf(text, sizeof text, "date %.10s\nn %05d\nend", dates[at], 97 * at);
    lottery_DrawOrMistake draw = lottery_read_draw(&plan.ok, bytes(text));
    assert(draw.kind == lottery_DrawOrMistake_ok);
    draws[at] = draw.ok;
  }

  lottery_drop_Plan(&plan.ok);
  for (int at = 0; at < DIFFERENT; at++) snprintf(numbers[at], sizeof numbers[at], "%05d", at);

  pthread_t threads[THREADS];
  for (intptr_t at = 0; at < THREADS; at++) {
    int error = pthread_create(&threads[at], NULL, settle_series, (void *)(at + 1));
    assert(!error);
  }

  for (int at = 0; at < THREADS; at++) pthread_join(threads[at], NULL);
  for (int at = 0; at < DRAWS; at++) lottery_drop_Draw(&draws[at]);
}
