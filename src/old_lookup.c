// The C side of old_lookup.stet, which passes its calls on to the lookup in legacy/.
// files: legacy
// cc: -Ilegacy legacy/mct.c
#include <stdlib.h>
#include <string.h>
#include "mct.h"
#include "stet.h"

// Nothing changes it once it's loaded, so several threads can look things up at once.
struct OldTable {
  size_t count;
  struct mct_row rows[];
};

// A Code has only letters and digits, so it has no zero byte to cut a C string short.
static char *copy_code(TextOrNone code) {
  if (!code.is_some) return NULL;
  char *copy = strdup(code.value.data);
  if (!copy) abort();
  return copy;
}

static struct mct_range to_range(Span span) {
  return (struct mct_range){span.first, span.last};
}

static struct mct_side copy_side(Side side) {
  return (struct mct_side){
    .terminal = copy_code(side.terminal),
    .airline = copy_code(side.airline),
    .flights = to_range(side.flights),
  };
}

static void free_side(struct mct_side side) {
  free(side.terminal);
  free(side.airline);
}

static struct mct_flight to_flight(Leg leg) {
  return (struct mct_flight){
    .terminal = leg.terminal.data,
    .airline = leg.airline.data,
    .number = leg.number,
  };
}

static OldTable *old_lookup_OldTable_load(RowList rows) {
  OldTable *table = malloc(sizeof *table + rows.size * sizeof table->rows[0]);
  if (!table) abort();
  table->count = rows.size;
  for (size_t i = 0; i < rows.size; i++) {
    table->rows[i] = (struct mct_row){
      .arrival = copy_side(rows.data[i].arrival),
      .departure = copy_side(rows.data[i].departure),
      .days = to_range(rows.data[i].days),
      .minutes = rows.data[i].minutes,
    };
  }
  return table;
}

static void old_lookup_free_OldTable(OldTable *self) {
  for (size_t i = 0; i < self->count; i++) {
    free_side(self->rows[i].arrival);
    free_side(self->rows[i].departure);
  }
  free(self);
}

static IntOrNone old_lookup_OldTable_first_match(OldTable *self, Journey journey) {
  struct mct_flight arrival = to_flight(journey.arrival), departure = to_flight(journey.departure);
  const struct mct_row *row = mct_lookup(self->rows, self->count, journey.day, &arrival, &departure);
  if (!row) return (IntOrNone){.is_some = false};
  return (IntOrNone){.is_some = true, .value = row - self->rows};
}
