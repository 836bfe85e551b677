// The C side of log_factorials.stet.
// cc: -lm
#include <math.h>
#include "stet.h"

// lgamma also sets the global signgam. Nothing here reads that, and calls come one at a time.
static F64List log_factorials_through(int64_t first, int64_t last) {
  F64List logs = {0};
  for (int64_t k = first; k <= last; k++) stet_push(&logs, lgamma((double)k + 1.0));
  return logs;
}
