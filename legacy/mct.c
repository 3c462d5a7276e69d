#include "mct.h"

#include <string.h>

static int in_range(struct mct_range range, long value) {
  return range.first <= value && value <= range.last;
}

static int code_matches(const char *wanted, const char *code) {
  return wanted == NULL || strcmp(wanted, code) == 0;
}

static int side_matches(const struct mct_side *side, const struct mct_flight *flight) {
  return in_range(side->flights, flight->number) && code_matches(side->airline, flight->airline) &&
         code_matches(side->terminal, flight->terminal);
}

const struct mct_row *mct_lookup(const struct mct_row *rows, size_t count, long day,
                                 const struct mct_flight *arrival,
                                 const struct mct_flight *departure) {
  for (size_t i = 0; i < count; i++) {
    const struct mct_row *row = &rows[i];
    if (in_range(row->days, day) && side_matches(&row->arrival, arrival) &&
        side_matches(&row->departure, departure))
      return row;
  }
  return NULL;
}
