// Stands for a part of an engine that's a shared library with hidden symbols, and so has its own
// copy of the code in walkways.hpp and of the library.
#include "walkways.hpp"

using namespace walkways;

[[gnu::visibility("default")]] Result<BarricadeId> raise_in_plugin(Level &level, const Outline &outline) {
  return level.raise_barricade(outline);
}
