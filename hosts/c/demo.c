// Prepares a three-ink tile for a worn printer, and draws how it would come out.
// The picture's left tile is printed without the measurements, and its right one with them.
#include <math.h>
#include <stdio.h>
#include <stdlib.h>
#include "nozzles.h"

enum { INKS = 3, HEADS = 3, NOZZLES = 224, OVERLAP = 32, MARGIN = 4, SIDE = 600 };

typedef struct { uint16_t of[INKS][HEADS][NOZZLES]; } Strengths;

static const char *const ink_names[INKS] = {"blue", "ochre", "brown"};
static uint16_t drop_picoliters[] = {12, 24, 36, 48, 60, 72, 84};
static nozzles_StandIn brown_mix[] = {{.ink = 0, .percent = 30}, {.ink = 1, .percent = 80}};
static Strengths healthy, measured;
static float landed[2][INKS][SIDE][SIDE];  // Picoliters, for each of the two tiles.

// The artwork is an eight-petaled flower with a hairline stem, on a wash, inside a border with a bare edge.
static uint8_t tone_at(int ink, int x, int y) {
  double dx = x - SIDE / 2, dy = y - SIDE / 2, radius = hypot(dx, dy), square = fmax(fabs(dx), fabs(dy));
  double petal = 150 + 80 * fabs(cos(4 * atan2(dy, dx)));
  if (square > 288) return 0;
  if (square > 262) return (uint8_t[]){200, 0, 160}[ink];
  if (radius < 55) return (uint8_t[]){0, 150, 30}[ink];
  if (radius < petal) return ink == 0 ? (uint8_t)(20 + 130 * radius / petal) : 0;
  if (dy > 0 && fabs(dx) < 4) return dx == 0 && ink == 2 ? 230 : 0;
  if (radius < petal + 8) return 0;
  return (uint8_t[]){0, 90, 14}[ink];
}

static void measure_nozzles(void) {
  for (int ink = 0; ink < INKS; ink++)
    for (int head = 0; head < HEADS; head++)
      for (int n = 0; n < NOZZLES; n++) {
        healthy.of[ink][head][n] = 1000;
        measured.of[ink][head][n] = (uint16_t)((head == 1 ? 820 : 980) + (n * 37 + ink * 11) % 41);
      }

  for (int n = 120; n < 128; n++) measured.of[0][2][n] = 550;                       // A weak patch
  measured.of[0][0][140] = measured.of[0][1][70] = measured.of[1][0][70] = 0;       // Dead, and alone
  measured.of[0][0][205] = 0;                                                       // Dead, in an overlap
  for (int n = 160; n < 166; n++) measured.of[1][2][n] = 0;                         // Too wide to hide
  measured.of[2][1][112] = 0;                                                       // Dead, under the stem
}

static void check(bool is_ok, const char *what) {
  if (is_ok) return;
  fprintf(stderr, "couldn't %s\n", what);
  exit(1);
}

// This stands in for the printer, whose nozzles are as measured whatever the library was told.
static void fire(int tile, int ink, int head, int y, const uint8_t *buffer) {
  for (int n = 0; n < NOZZLES; n++) {
    int code = n % 2 == 0 ? buffer[n / 2] >> 4 : buffer[n / 2] & 15;
    int x = head * (NOZZLES - OVERLAP) + n - MARGIN;
    if (code != 0) landed[tile][ink][y][x] += drop_picoliters[code - 1] * measured.of[ink][head][n] / 1000.0f;
  }
}

// The caller has to free the job that this returns.
static nozzles_Job print_tile(int tile, Strengths *strengths) {
  nozzles_Head heads[INKS][HEADS];
  nozzles_Ink inks[INKS];
  for (int ink = 0; ink < INKS; ink++) {
    for (int head = 0; head < HEADS; head++)
      heads[ink][head] = (nozzles_Head){
        .overlap = head == 0 ? 0 : OVERLAP,
        .strengths = {.data = strengths->of[ink][head], .size = NOZZLES},
      };
    inks[ink] = (nozzles_Ink){
      .drop_picoliters = {.data = drop_picoliters, .size = 7},
      .tone_femtoliters = 260,
      .margin = MARGIN,
      .heads = {.data = heads[ink], .size = HEADS},
    };
  }
  inks[2].mix = (nozzles_StandInList){.data = brown_mix, .size = 2};

  nozzles_Printer printer = {
    .inks = {.data = inks, .size = INKS}, .limit_femtoliters = 120000, .reach = 2, .tolerance_percent = 15,
  };
  nozzles_JobOrBadSetup made = nozzles_Job_new(&printer, SIDE);
  if (made.kind == nozzles_JobOrBadSetup_failed) {
    nozzles_Text why = nozzles_BadSetup_message(&made.failed);
    fprintf(stderr, "%.*s\n", (int)why.size, why.data);
    nozzles_drop_Text(&why);
    exit(1);
  }
  nozzles_Job job = made.ok;

  for (int y = 0; y < SIDE; y++) {
    uint8_t tones[INKS][SIDE], buffer[(NOZZLES + 1) / 2];
    nozzles_Bytes planes[INKS];
    for (int ink = 0; ink < INKS; ink++) {
      for (int x = 0; x < SIDE; x++) tones[ink][x] = tone_at(ink, x, y);
      planes[ink] = (nozzles_Bytes){tones[ink], SIDE};
    }

    check(nozzles_Job_add_row(&job, (nozzles_BytesSlice){planes, INKS}).kind == nozzles_NothingOrBadCall_ok, "add a row");
    for (int ink = 0; ink < INKS; ink++)
      for (int head = 0; head < HEADS; head++) {
        nozzles_MutableBytes out = {buffer, sizeof buffer};
        check(nozzles_Job_fill_buffer(&job, ink, head, out).kind == nozzles_NothingOrBadCall_ok, "fill a buffer");
        fire(tile, ink, head, y, buffer);
      }
  }

  return job;
}

static void report(const nozzles_Job *job) {
  nozzles_BalanceList balances = nozzles_Job_balances(job);
  for (size_t ink = 0; ink < balances.size; ink++) {
    nozzles_Balance balance = balances.data[ink];
    printf("%s: %lld fL requested = %lld placed + %lld remainder\n", ink_names[ink],
           (long long)balance.requested, (long long)balance.placed, (long long)balance.remainder);
    if (balance.replaced > 0) printf("  %lld fL was replaced by other inks\n", (long long)balance.replaced);
    if (balance.stood_in > 0) printf("  %lld fL stood in for other inks\n", (long long)balance.stood_in);
  }
  nozzles_drop_BalanceList(&balances);

  nozzles_StripeList stripes = nozzles_Job_stripes(job);
  for (size_t i = 0; i < stripes.size; i++) {
    nozzles_Stripe stripe = stripes.data[i];
    printf("stripe in %s: columns %lld-%lld, rows %lld-%lld (%s)\n", ink_names[stripe.ink],
           (long long)stripe.first_column, (long long)stripe.last_column, (long long)stripe.first_row,
           (long long)stripe.last_row, stripe.cause == nozzles_Cause_nozzle ? "nozzle" : "crowding");
  }
  nozzles_drop_StripeList(&stripes);

  nozzles_ReplacementList replacements = nozzles_Job_replacements(job);
  for (size_t i = 0; i < replacements.size; i++) {
    nozzles_Replacement place = replacements.data[i];
    printf("check the hue of %s: columns %lld-%lld, rows %lld-%lld (%lld fL)\n", ink_names[place.ink],
           (long long)place.first_column, (long long)place.last_column, (long long)place.first_row,
           (long long)place.last_row, (long long)place.amount);
  }
  nozzles_drop_ReplacementList(&replacements);
}

// Returns one color of a spot, after its drops have spread a little in the glaze.
static int color_at(int tile, int x, int y, int color) {
  static const double absorbs[INKS][3] = {{.050, .028, .008}, {.003, .013, .050}, {.020, .030, .040}};
  static const double spread[5] = {.1, .25, .3, .25, .1};
  double density = 0;
  for (int ink = 0; ink < INKS; ink++)
    for (int v = y - 2; v <= y + 2; v++)
      for (int u = x - 2; u <= x + 2; u++)
        if (0 <= u && u < SIDE && 0 <= v && v < SIDE)
          density += landed[tile][ink][v][u] * spread[u - x + 2] * spread[v - y + 2] * absorbs[ink][color];
  return (int)(250 * exp(-density));
}

int main(int argc, char **argv) {
  if (argc != 2) return fputs("usage: demo PICTURE.ppm\n", stderr), 2;

  measure_nozzles();
  nozzles_Job unaware = print_tile(0, &healthy), aware = print_tile(1, &measured);
  report(&aware);
  nozzles_drop_Job(&unaware);
  nozzles_drop_Job(&aware);

  FILE *picture = fopen(argv[1], "wb");
  check(picture != NULL, "open the picture");
  fprintf(picture, "P6\n%d %d\n255\n", 2 * SIDE, SIDE);
  for (int y = 0; y < SIDE; y++)
    for (int x = 0; x < 2 * SIDE; x++)
      for (int color = 0; color < 3; color++) fputc(color_at(x / SIDE, x % SIDE, y, color), picture);
  check(!ferror(picture) && fclose(picture) == 0, "write the picture");
}
