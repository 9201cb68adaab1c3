#include "lib/shardmove_rt.c"
#include "lib/shardmove_try.c"
