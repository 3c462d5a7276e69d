/* The airport's older lookup of minimum connection times. The first row that matches wins. */
#ifndef MCT_H
#define MCT_H

#include <stddef.h>

/* Includes both ends. A row that doesn't care has the widest range there is. */
struct mct_range {
  long first, last;
};

/* A terminal or an airline that's NULL matches any. */
struct mct_side {
  char *terminal;
  char *airline;
  struct mct_range flights;
};

struct mct_row {
  struct mct_side arrival, departure;
  struct mct_range days; /* since 1970-01-01 */
  long long minutes;
};

struct mct_flight {
  const char *terminal;
  const char *airline;
  long number;
};

/* Returns the first row that matches the connection, or NULL if none does. */
const struct mct_row *mct_lookup(const struct mct_row *rows, size_t count, long day,
                                 const struct mct_flight *arrival,
                                 const struct mct_flight *departure);

#endif
