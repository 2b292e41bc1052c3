// Turns a level's outlines into walkable ground, and finds routes that fit a character's width.
