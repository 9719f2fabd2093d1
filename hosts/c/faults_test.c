// A C program can tell tonight's ticket from one whose day has no draw, and each outcome and fault
// keeps the number by which C programs know it.
#include "testing.h"

static_assert(lottery_Outcome_repeated == 0 && lottery_Outcome_no_prize == 1 &&
                lottery_Outcome_expired == 2 && lottery_Outcome_bank == 3 &&
                lottery_Outcome_pay == 4,
              "an outcome has changed its number");
static_assert(lottery_Fault_bad_date == 0 && lottery_Fault_after_today == 1 &&
                lottery_Fault_no_draw == 2 && lottery_Fault_bad_ticket == 3 &&
                lottery_Fault_no_result_yet == 4,
              "a fault has changed its number");

// Returns the fault of a ticket for 2028-02-29, when there's only the draw of the day before.
static lottery_Fault fault_on(const char *today) {
  lottery_Draw draw =
    draw_of("digits 1\ndrawn n\nprize p 1 full of n\nend", "date 2028-02-28\nn 7\nend");
  lottery_Scan scan = {
    .date = bytes("2028-02-29"),
    .number = bytes("7"),
    .series = lottery_no_series,
  };
  lottery_SettlementOrSettlementRefusal settled =
    lottery_settle(bytes(today), (lottery_DrawSlice){&draw, 1}, (lottery_ScanSlice){&scan, 1});
  lottery_drop_Draw(&draw);
  assert(settled.kind == lottery_SettlementOrSettlementRefusal_failed);
  assert(settled.failed.kind == lottery_SettlementRefusal_bad_scan);
  return settled.failed.bad_scan.fault;
}

int main(void) {
  assert(fault_on("2028-02-29").kind == lottery_Fault_no_result_yet);
  assert(fault_on("2028-03-01").kind == lottery_Fault_no_draw);
}
