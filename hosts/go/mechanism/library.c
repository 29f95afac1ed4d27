#include "lib/mechanism_rt.c"
#include "lib/mechanism_try.c"
