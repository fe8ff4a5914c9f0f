#!/bin/sh
# Prints what mending costs for each dead pixel, up to a frame that's almost all dead. It can take
# minutes, so it isn't in test/. Run it from the package's folder.
set -eu

stet build --lib c demosaic.stet -o dist/c
cc -O2 -Wall -Wextra -Werror -iquote dist/c hosts/c/dead_costs.c dist/c/demosaic_rt.c \
  dist/c/libdemosaic.a -pthread -lm -o dist/dead_costs
dist/dead_costs
