// Checks and clocks, for the programs that time the library.
#pragma once

#include <algorithm>
#include <chrono>
#include <cmath>
#include <cstdio>
#include <cstdlib>
#include <ctime>

inline void expect(bool is_true, const char *what) {
  if (is_true) return;
  std::printf("FAILED: %s\n", what);
  std::exit(1);
}

// Returns the time on the clock of one try.
template <typename Call>
double milliseconds(Call call) {
  const auto start = std::chrono::steady_clock::now();
  call();
  return std::chrono::duration<double, std::milli>(std::chrono::steady_clock::now() - start).count();
}

// Returns the least processor time of three tries, so that a busy machine doesn't fail a test.
template <typename Call>
double least_milliseconds(Call call) {
  double least = INFINITY;
  for (int i = 0; i < 3; i++) {
    const std::clock_t start = std::clock();
    call();
    least = std::min(least, 1000.0 * (std::clock() - start) / CLOCKS_PER_SEC);
  }
  return least;
}
