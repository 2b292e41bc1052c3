#!/bin/sh
# Times the levels that could freeze a game: towns and specks. It runs in the package's folder, beside
# hosts.sh, so it has its own build.
set -eu

out=dist/freezes
stet build --lib c walkways.stet -o $out
cc -O2 -c $out/walkways_rt.c -o $out/walkways_rt.o

for name in towns specks; do
  c++ -std=c++17 -O2 -Wall -Wextra -Werror -fno-exceptions -I$out "hosts/cpp/$name.cpp" \
    $out/walkways_rt.o $out/libwalkways.a -pthread -o "$out/$name"
  "$out/$name"
done
