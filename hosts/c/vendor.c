// A small stand-in for the vendor's program. It takes a scan from its arguments, or a customer's
// scans from standard input, and prints what the real one would speak, and the amount.
// Its three jobs are check_ticket, total_range and settle, near the end of the file.
#include "lottery.h"

#include <ctype.h>
#include <errno.h>
#include <inttypes.h>
#include <stdio.h>
#include <stdlib.h>
#include <string.h>

enum { ANSWERED = 0, REFUSED = 1, BAD_SETUP = 2 };

// ---- Giving up ----

static _Noreturn void exit_with_usage(void) {
  fputs("usage: vendor PLAN DRAW NUMBER [SERIES]\n", stderr);
  fputs("       vendor --range PLAN DRAW NUMBER[-NUMBER] [SERIES[-SERIES]]\n", stderr);
  fputs("       vendor --settle TODAY PLAN DRAW [PLAN DRAW ...] < SCANS\n", stderr);
  exit(BAD_SETUP);
}

static _Noreturn void exit_with_errno(const char *path) {
  perror(path);
  exit(BAD_SETUP);
}

static _Noreturn void exit_with_mistake(const char *path, lottery_Mistake *mistake) {
  fputs(path, stderr);
  if (mistake->line > 0) fprintf(stderr, ":%" PRId64, mistake->line);
  fprintf(stderr, ": %.*s\n", (int)mistake->message.size, mistake->message.data);
  lottery_drop_Mistake(mistake);
  exit(BAD_SETUP);
}

// ---- Loading plans and draws ----

// The caller frees the data.
static lottery_Bytes read_all(FILE *file, const char *path) {
  uint8_t *data = NULL;
  size_t size = 0;
  while (!feof(file)) {
    data = realloc(data, size + BUFSIZ);
    if (!data) exit_with_errno(path);
    size += fread(data + size, 1, BUFSIZ, file);
    if (ferror(file)) exit_with_errno(path);
  }

  return (lottery_Bytes){data, size};
}

static lottery_Bytes read_file(const char *path) {
  FILE *file = fopen(path, "rb");
  if (!file) exit_with_errno(path);

  lottery_Bytes text = read_all(file, path);
  fclose(file);
  return text;
}

static lottery_Draw load_draw(const char *plan_path, const char *draw_path) {
  lottery_Bytes text = read_file(plan_path);
  lottery_PlanOrMistake plan = lottery_compile_plan(text);
  free((void *)text.data);
  if (plan.kind == lottery_PlanOrMistake_failed) exit_with_mistake(plan_path, &plan.failed);

  text = read_file(draw_path);
  lottery_DrawOrMistake draw = lottery_read_draw(&plan.ok, text);
  free((void *)text.data);
  lottery_drop_Plan(&plan.ok);
  if (draw.kind == lottery_DrawOrMistake_failed) exit_with_mistake(draw_path, &draw.failed);
  return draw.ok;
}

// The paths are a plan and then its draw, for each of the draws.
static lottery_Draw *load_draws(char **paths, size_t count) {
  lottery_Draw *draws = calloc(count, sizeof *draws);
  if (!draws) exit_with_errno("draws");

  for (size_t at = 0; at < count; at++) draws[at] = load_draw(paths[2 * at], paths[2 * at + 1]);
  return draws;
}

static void free_draws(lottery_Draw *draws, size_t count) {
  for (size_t at = 0; at < count; at++) lottery_drop_Draw(&draws[at]);
  free(draws);
}

// ---- Reading scans ----

static lottery_Bytes bytes(const char *text) {
  return (lottery_Bytes){(const uint8_t *)text, strlen(text)};
}

// No lottery has this series, so the library refuses it with a reason to read aloud. Zero wouldn't
// do, since that's the series of every ticket in a lottery that has none.
enum { UNREADABLE_SERIES = -1 };

// The text is NULL if the series is left out.
static int64_t parse_series(const char *text) {
  if (!text) return lottery_no_series;

  char *end;
  errno = 0;
  int64_t series = strtoll(text, &end, 10);
  if (!isdigit((unsigned char)*text) || *end || errno) return UNREADABLE_SERIES;
  return series;
}

// Cuts "FIRST-LAST" down to FIRST, and returns LAST. A single value is both.
static char *split_range(char *text) {
  char *dash = text ? strchr(text, '-') : NULL;
  if (!dash) return text;
  *dash = '\0';
  return dash + 1;
}

// Returns standard input as a string, which the caller frees. A zero byte would hide all that
// follows it, so it becomes a character that no scan can have.
static char *read_input(void) {
  lottery_Bytes input = read_all(stdin, "standard input");
  char *text = realloc((void *)input.data, input.size + 1);
  if (!text) exit_with_errno("standard input");

  for (size_t at = 0; at < input.size; at++) {
    if (text[at] == '\0') text[at] = '?';
  }

  text[input.size] = '\0';
  return text;
}

// Every real caller needs this check. What's left of a scan may be another ticket, as series 1 is
// of series 17, and the library can't tell. So the last scan has to have its line end.
static bool is_cut_short(const char *input) {
  size_t size = strlen(input);
  return size > 0 && input[size - 1] != '\n';
}

// Returns the first word, which is empty if there's none, and moves on to the next.
static lottery_Bytes take_word(char **rest) {
  char *word = *rest + strspn(*rest, " \t");
  size_t size = strcspn(word, " \t");
  *rest = word + size + strspn(word + size, " \t");
  return (lottery_Bytes){(const uint8_t *)word, size};
}

// Each line that isn't blank is a scan, however garbled, so that the library names it. The scans
// point into the text, and the caller frees their data.
static lottery_ScanSlice split_scans(char *text) {
  size_t lines = 1, count = 0;
  for (const char *at = text; *at; at++) lines += *at == '\n';
  lottery_Scan *scans = calloc(lines, sizeof *scans);
  if (!scans) exit_with_errno("standard input");

  for (char *line = strtok(text, "\n"); line; line = strtok(NULL, "\n")) {
    char *end = line + strlen(line);
    while (end > line && strchr(" \t\r", end[-1])) *--end = '\0';
    if (!*line) continue;

    // All that follows the number is taken for the series, so a stray word can't be overlooked.
    lottery_Scan *scan = &scans[count++];
    scan->date = take_word(&line);
    scan->number = take_word(&line);
    scan->series = parse_series(*line ? line : NULL);
  }

  return (lottery_ScanSlice){scans, count};
}

// ---- Answering ----

// The library's text has no zero byte after it.
static void speak(lottery_Text speech) { printf("say: %.*s\n", (int)speech.size, speech.data); }

static int refuse(lottery_Text speech) {
  speak(speech);
  lottery_drop_Text(&speech);
  return REFUSED;
}

static int refuse_cut_short(void) {
  puts("say: Lectura incompleta. Vuelva a leer los cupones.");
  return REFUSED;
}

// Each of these three speaks a result, frees it, and returns the exit status.

static int announce_winnings(lottery_WinningsOrRefusal won) {
  if (won.kind == lottery_WinningsOrRefusal_failed) {
    return refuse(lottery_refusal_speech(&won.failed));
  }

  speak(won.ok.speech);
  printf("won: %" PRId64 " cents\n", won.ok.cents);
  lottery_drop_Winnings(&won.ok);
  return ANSWERED;
}

static int announce_total(lottery_TotalOrRefusal total) {
  if (total.kind == lottery_TotalOrRefusal_failed) {
    return refuse(lottery_refusal_speech(&total.failed));
  }

  speak(total.ok.speech);
  printf("total: %" PRId64 " cents\n", total.ok.cents);
  lottery_drop_Total(&total.ok);
  return ANSWERED;
}

static int announce_settlement(lottery_SettlementOrSettlementRefusal settled) {
  if (settled.kind == lottery_SettlementOrSettlementRefusal_failed) {
    return refuse(lottery_settlement_refusal_speech(&settled.failed));
  }

  speak(settled.ok.speech);
  printf("pay: %" PRId64 " cents\n", settled.ok.cents);
  lottery_drop_Settlement(&settled.ok);
  return ANSWERED;
}

// ---- The three jobs ----

// PLAN DRAW NUMBER [SERIES]
static int check_ticket(int count, char **arguments) {
  if (count != 3 && count != 4) exit_with_usage();
  char *number = arguments[2], *series = count == 4 ? arguments[3] : NULL;

  lottery_Draw draw = load_draw(arguments[0], arguments[1]);
  int status = announce_winnings(lottery_check_ticket(&draw, bytes(number), parse_series(series)));
  lottery_drop_Draw(&draw);
  return status;
}

// PLAN DRAW NUMBER[-NUMBER] [SERIES[-SERIES]]
static int total_range(int count, char **arguments) {
  if (count != 3 && count != 4) exit_with_usage();
  char *numbers = arguments[2], *series = count == 4 ? arguments[3] : NULL;

  char *last_number = split_range(numbers), *last_series = split_range(series);
  lottery_TicketRange range = {
    .first_number = bytes(numbers),
    .last_number = bytes(last_number),
    .first_series = parse_series(series),
    .last_series = parse_series(last_series),
  };
  lottery_Draw draw = load_draw(arguments[0], arguments[1]);
  int status = announce_total(lottery_total_range(&draw, &range));
  lottery_drop_Draw(&draw);
  return status;
}

// TODAY PLAN DRAW [PLAN DRAW ...], with the scans on standard input
static int settle(int count, char **arguments) {
  if (count < 3 || count % 2 == 0) exit_with_usage();
  char *today = arguments[0], **paths = arguments + 1;

  size_t draw_count = (size_t)(count - 1) / 2;
  lottery_Draw *draws = load_draws(paths, draw_count);
  char *input = read_input();

  int status;
  if (is_cut_short(input)) {
    status = refuse_cut_short();
  } else {
    lottery_ScanSlice scans = split_scans(input);
    lottery_DrawSlice all_draws = {draws, draw_count};
    status = announce_settlement(lottery_settle(bytes(today), all_draws, scans));
    free((void *)scans.data);
  }

  free(input);
  free_draws(draws, draw_count);
  return status;
}

// The vendor asks for a range. If a dash in a scan could, a garbled ticket would be totaled.
static int run_job(int argc, char **argv) {
  if (argc < 2) exit_with_usage();
  if (strcmp(argv[1], "--settle") == 0) return settle(argc - 2, argv + 2);
  if (strcmp(argv[1], "--range") == 0) return total_range(argc - 2, argv + 2);
  return check_ticket(argc - 1, argv + 1);
}

int main(int argc, char **argv) {
  int status = run_job(argc, argv);
  if (fflush(stdout) != 0 || ferror(stdout)) exit_with_errno("standard output");
  return status;
}
