# walkways

A navigation library for a C++ game engine. It turns level outlines into walkable ground, and finds
smooth routes that fit each character's width. SPEC.md is the brief, and NOTES.md has the rules.
