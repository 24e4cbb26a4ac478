#include "lib/payout_texts_rt.c"
#include "lib/payout_texts_try.c"
