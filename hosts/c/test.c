// Tests the library from C. It prepares a tile for a full-size printer, plainly, then with mixes, and
// then with idle limits too. It checks the rules on each firing buffer, and prints the time that the
// library took. An argument sets the number of rows.
#include <stdio.h>
#include <stdlib.h>
#include <string.h>
#include <time.h>
#include "nozzles.h"

// At 360 spots to the inch, this tile is 60 cm wide, and 120 cm long if it has 17,000 rows.
enum { INKS = 6, HEADS = 9, NOZZLES = 1001, OVERLAP = 40, WIDTH = 8500, LIMIT = 130000, TONE = 280 };
enum { BUFFER_SIZE = (NOZZLES + 1) / 2 };

#define EXPECT(condition) \
  do { if (!(condition)) { printf("FAILED on line %d: %s\n", __LINE__, #condition); exit(1); } } while (0)

static uint16_t drops[] = {12, 24, 36, 48, 60, 72, 84};
static uint16_t strengths[INKS][HEADS][NOZZLES];
static nozzles_Head heads[INKS][HEADS];
static nozzles_Ink inks[INKS];
static nozzles_StandIn mixes[INKS][2];
static uint8_t tones[INKS][WIDTH], buffers[INKS][HEADS][BUFFER_SIZE];
static nozzles_Bytes planes[INKS];
static int64_t requested[INKS], placed[INKS];
static int rests[INKS][HEADS][NOZZLES];

static uint32_t random_below(uint32_t end) {
  static uint64_t state = 1;
  state = state * 6364136223846793005u + 1442695040888963407u;
  return (uint32_t)(((state >> 32) * end) >> 32);
}

static nozzles_Printer worn_printer(void) {
  for (int ink = 0; ink < INKS; ink++) {
    for (int head = 0; head < HEADS; head++) {
      for (int n = 0; n < NOZZLES; n++) {
        uint32_t luck = random_below(200);
        strengths[ink][head][n] = (uint16_t)(luck == 0 ? 0 : luck == 1 ? random_below(900) : 900 + random_below(200));
      }
      heads[ink][head] = (nozzles_Head){head == 0 ? 0 : OVERLAP, {strengths[ink][head], NOZZLES, 0}};
    }
    inks[ink] = (nozzles_Ink){
      .drop_picoliters = {drops, 7, 0}, .tone_femtoliters = TONE, .margin = 50 + (uint32_t)ink, .heads = {heads[ink], HEADS, 0},
    };
    planes[ink] = (nozzles_Bytes){tones[ink], WIDTH};
  }
  return (nozzles_Printer){.inks = {inks, INKS, 0}, .limit_femtoliters = LIMIT, .reach = 2, .tolerance_percent = 15};
}

// The two inks after each one stand in for it.
static void add_mixes(void) {
  for (int ink = 0; ink < INKS; ink++) {
    mixes[ink][0] = (nozzles_StandIn){.ink = (ink + 1) % INKS, .percent = 50};
    mixes[ink][1] = (nozzles_StandIn){.ink = (ink + 2) % INKS, .percent = 30};
    inks[ink].mix = (nozzles_StandInList){mixes[ink], 2, 0};
  }
}

static bool may_stand_in(int ink, int x) {
  for (int owner = 0; owner < INKS; owner++)
    for (size_t i = 0; i < inks[owner].mix.size; i++)
      if (inks[owner].mix.data[i].ink == ink && tones[owner][x] != 0) return true;
  return false;
}

// Grainy patches, from bare to far over the limit.
static void draw_row(int y) {
  for (int ink = 0; ink < INKS; ink++)
    for (int x = 0; x < WIDTH; x++) {
      int patch = (x / 300 * (ink + 2) + y / 200 + ink) % 7;
      tones[ink][x] = (uint8_t)(patch == 0 ? 0 : patch * patch * 6 + (int)random_below(40));
      requested[ink] += tones[ink][x] * TONE;
    }
}

static int code_of(int ink, int head, int n) { return (buffers[ink][head][n / 2] >> (n % 2 == 0 ? 4 : 0)) & 15; }
static int column_of(int ink, int head, int n) { return head * (NOZZLES - OVERLAP) + n - (int)inks[ink].margin; }

// Outside the overlaps, a due nozzle only rests if it's dead, its spot is bare or its drop wouldn't fit.
static void check_rests(int ink, const int64_t *totals) {
  for (int head = 0; head < HEADS; head++)
    for (int n = OVERLAP; n < NOZZLES - OVERLAP; n++) {
      int x = column_of(ink, head, n), smallest = drops[0] * strengths[ink][head][n];
      int *rest = &rests[ink][head][n];
      *rest = code_of(ink, head, n) == 0 ? *rest + 1 : 0;
      if (*rest <= inks[ink].idle_limit || x < 0 || x >= WIDTH) continue;
      EXPECT(smallest == 0 || tones[ink][x] == 0 || totals[x] + smallest > LIMIT);
    }
}

static void check_row(void) {
  int64_t totals[WIDTH] = {0};
  for (int ink = 0; ink < INKS; ink++)
    for (int head = 0; head < HEADS; head++)
      for (int n = 0; n < 2 * BUFFER_SIZE; n++) {
        int code = code_of(ink, head, n), x = column_of(ink, head, n);
        if (code == 0) continue;
        EXPECT(code <= 7 && n < NOZZLES && 0 <= x && x < WIDTH);
        EXPECT(strengths[ink][head][n] != 0);
        EXPECT(tones[ink][x] != 0 || may_stand_in(ink, x));
        int volume = drops[code - 1] * strengths[ink][head][n];
        placed[ink] += volume;
        totals[x] += volume;
        EXPECT(totals[x] <= LIMIT);
      }

  for (int ink = 0; ink < INKS; ink++)
    if (inks[ink].idle_limit != 0) check_rests(ink, totals);
}

static void test_refusals(nozzles_Printer printer) {
  nozzles_JobOrBadSetup made = nozzles_Job_new(&printer, -1);
  EXPECT(made.kind == nozzles_JobOrBadSetup_failed && made.failed.kind == nozzles_BadSetup_no_width);
  made = nozzles_Job_new(&printer, INT64_MAX);
  EXPECT(made.kind == nozzles_JobOrBadSetup_failed && made.failed.kind == nozzles_BadSetup_tile_not_covered);

  // First the tile is too wide, and then each head is. Their strengths are never read.
  uint16_t *many = calloc(nozzles_max_count + 1, sizeof *many);
  EXPECT(many != NULL);
  for (size_t size = nozzles_max_count; size <= nozzles_max_count + 1; size++) {
    nozzles_Head wide_heads[] = {{0, {many, size, 0}}, {0, {many, size, 0}}};
    nozzles_Ink wide_ink = inks[0];
    wide_ink.heads = (nozzles_HeadList){wide_heads, 2, 0};
    nozzles_Printer wide = printer;
    wide.inks = (nozzles_InkList){&wide_ink, 1, 0};
    made = nozzles_Job_new(&wide, size == nozzles_max_count ? nozzles_max_count + 1 : WIDTH);
    EXPECT(made.kind == nozzles_JobOrBadSetup_failed && made.failed.kind == nozzles_BadSetup_too_large);
  }
  free(many);

  heads[4][2].overlap = UINT32_MAX;
  made = nozzles_Job_new(&printer, WIDTH);
  EXPECT(made.kind == nozzles_JobOrBadSetup_failed && made.failed.kind == nozzles_BadSetup_bad_overlap);
  EXPECT(made.failed.bad_overlap.ink == 4 && made.failed.bad_overlap.head == 2);
  heads[4][2].overlap = OVERLAP;

  const char *expected = "head 2 of ink 4 has too large an overlap";
  nozzles_Text message = nozzles_BadSetup_message(&made.failed);
  EXPECT(message.size == strlen(expected) && memcmp(message.data, expected, message.size) == 0);
  nozzles_drop_Text(&message);

  nozzles_StandIn itself = {.ink = 3, .percent = 50};
  inks[3].mix = (nozzles_StandInList){&itself, 1, 0};
  made = nozzles_Job_new(&printer, WIDTH);
  EXPECT(made.kind == nozzles_JobOrBadSetup_failed && made.failed.kind == nozzles_BadSetup_bad_mix);
  EXPECT(made.failed.bad_mix == 3);
  inks[3].mix.size = 0;

  // A new reason goes last, since callers may have logged the others by number.
  EXPECT(nozzles_BadSetup_no_width == 0 && nozzles_BadSetup_too_large == 9 && nozzles_BadSetup_bad_mix == 10);

  made = nozzles_Job_new(&printer, WIDTH - 1);
  EXPECT(made.kind == nozzles_JobOrBadSetup_ok);
  nozzles_NothingOrBadCall call = nozzles_Job_add_row(&made.ok, (nozzles_BytesSlice){planes, INKS});
  EXPECT(call.kind == nozzles_NothingOrBadCall_failed && call.failed == nozzles_BadCall_wrong_plane_width);
  call = nozzles_Job_fill_buffer(&made.ok, 0, 0, (nozzles_MutableBytes){buffers[0][0], BUFFER_SIZE - 1});
  EXPECT(call.kind == nozzles_NothingOrBadCall_failed && call.failed == nozzles_BadCall_wrong_buffer_size);
  nozzles_drop_Job(&made.ok);
}

static void test_job_keeps_its_own_copy(void) {
  uint16_t sizes[] = {28, 56, 84}, measured[] = {1000, 1000, 0, 1000, 1000};
  nozzles_Head head = {0, {measured, 5, 0}};
  nozzles_Ink ink = {.drop_picoliters = {sizes, 3, 0}, .tone_femtoliters = 400, .heads = {&head, 1, 0}};
  nozzles_Printer printer = {.inks = {&ink, 1, 0}, .limit_femtoliters = 100000, .reach = 1, .tolerance_percent = 10};
  nozzles_JobOrBadSetup made = nozzles_Job_new(&printer, 5);
  EXPECT(made.kind == nozzles_JobOrBadSetup_ok);
  memset(sizes, 0, sizeof sizes);
  memset(measured, 0, sizeof measured);

  uint8_t row[] = {0, 140, 140, 140, 140}, buffer[3];
  nozzles_Bytes plane = {row, 5};
  EXPECT(nozzles_Job_add_row(&made.ok, (nozzles_BytesSlice){&plane, 1}).kind == nozzles_NothingOrBadCall_ok);
  EXPECT(nozzles_Job_fill_buffer(&made.ok, 0, 0, (nozzles_MutableBytes){buffer, 3}).kind == nozzles_NothingOrBadCall_ok);
  EXPECT(buffer[0] == 0x03 && buffer[1] == 0x03 && buffer[2] == 0x20);
  nozzles_drop_Job(&made.ok);
}

static void test_tile(nozzles_Printer printer, int rows) {
  nozzles_JobOrBadSetup made = nozzles_Job_new(&printer, WIDTH);
  EXPECT(made.kind == nozzles_JobOrBadSetup_ok && nozzles_buffer_size(NOZZLES) == BUFFER_SIZE);

  memset(requested, 0, sizeof requested);
  memset(placed, 0, sizeof placed);
  clock_t spent = 0;
  for (int y = 0; y < rows; y++) {
    draw_row(y);
    clock_t start = clock();
    EXPECT(nozzles_Job_add_row(&made.ok, (nozzles_BytesSlice){planes, INKS}).kind == nozzles_NothingOrBadCall_ok);
    for (int ink = 0; ink < INKS; ink++)
      for (int head = 0; head < HEADS; head++) {
        nozzles_MutableBytes buffer = {buffers[ink][head], BUFFER_SIZE};
        EXPECT(nozzles_Job_fill_buffer(&made.ok, ink, head, buffer).kind == nozzles_NothingOrBadCall_ok);
      }
    spent += clock() - start;
    check_row();
  }

  nozzles_BalanceList balances = nozzles_Job_balances(&made.ok);
  nozzles_ReplacementList replacements = nozzles_Job_replacements(&made.ok);
  EXPECT(balances.size == INKS);
  for (int ink = 0; ink < INKS; ink++) {
    nozzles_Balance balance = balances.data[ink];
    EXPECT(balance.requested == requested[ink] && balance.placed == placed[ink]);
    EXPECT(requested[ink] == placed[ink] + balance.remainder);
    EXPECT(placed[ink] >= (requested[ink] - balance.over_limit) / 100 * 90);

    int64_t listed = 0;
    for (size_t i = 0; i < replacements.size; i++)
      if (replacements.data[i].ink == ink) listed += replacements.data[i].amount;
    bool has_mixes = inks[ink].mix.size > 0;
    EXPECT(listed == balance.replaced && (listed > 0) == has_mixes && (balance.stood_in > 0) == has_mixes);
  }

  nozzles_StripeList stripes = nozzles_Job_stripes(&made.ok);
  EXPECT(stripes.size > 0);
  double seconds = (double)spent / CLOCKS_PER_SEC;
  printf("%d rows, %zu stripes and %zu replacements in %.2f s, or %.1f ns for each ink at each spot\n", rows,
         stripes.size, replacements.size, seconds, seconds * 1e9 / rows / WIDTH / INKS);

  nozzles_drop_ReplacementList(&replacements);
  nozzles_drop_StripeList(&stripes);
  nozzles_drop_BalanceList(&balances);
  nozzles_drop_Job(&made.ok);
}

int main(int argc, char **argv) {
  nozzles_Printer printer = worn_printer();
  test_refusals(printer);
  test_job_keeps_its_own_copy();
  int rows = argc > 1 ? atoi(argv[1]) : 1400;
  test_tile(printer, rows);
  add_mixes();
  test_tile(printer, rows);
  for (int ink = 0; ink < INKS; ink++) inks[ink].idle_limit = (uint16_t)(2 + 4 * ink);
  test_tile(printer, rows);
}
