#include "lib/reach_rt.c"
#include "lib/reach_try.c"
