# Notes

## Open questions about the spec
None.

## What must always hold
1. A character that follows its route never clips a wall or steps off the floor, even on a tight corner, though it may overhang a welded edge by 0.002. An approach's step never takes it through a wall, except out of a barricade that covers its center.
2. If there's a way through that's wide enough, the character gets a route, and a gap that's exactly as wide as the character is wide enough. Otherwise the engine is told that there's none.
3. A route is pulled taut: it bends only to get around a corner. With no margin, it's the shortest there is.
4. Sloppy outlines, which touch, overlap or cross themselves, never crash the game.
5. A barricade blocks the way from when it goes up until it comes down, and then the level is as if it had never been there, in every route. It comes down only by the id that was given for it.
6. A call that's refused changes nothing.
7. Floors whose seams overlap, or miss by no more than 0.001, are one floor. Welding them takes no ground away and moves no edge by more than 0.002, though a hole that's then no more than 0.001 across is filled.
8. No spot that the character could walk to is nearer the goal than where an approach stops, by more than 0.002.
9. An approach says that it arrives only when its last waypoint is exactly the goal.
10. A character that follows its route and keeps asking again gets to a goal that it can reach and that stays put, with any margin or none. This depends on routes being the shortest.
11. A margin only adds room. In an open courtyard, a character passes every corner with its margin to spare. But whether there's a route, an approach's step and where it stops are all as with no margin, and so is the side on which the route passes every obstacle and barricade, even if another way has more room.

## Other rules

### Levels
- An outline that crosses itself covers everything that it winds around, in either direction.
- An outline with no corners is ignored, though such a barricade still gets an id. A floor with no area is ignored too, and so is one that's only a few millionths thick.
- Cracks between obstacles aren't closed, so a character that's narrow enough goes through one.
- Obstacles and barricades may reach beyond the floor, and barricades may overlap each other.
- A level that's moved or assigned keeps its barricades' ids. An id means nothing in another run of the game.
- A level that runs out of memory while a barricade goes up or down is lost, and says so with `aborted`. Its memory isn't freed, and the engine has to build it again.

### Requests and routes
- A width, a step limit or a margin is bad if it's negative or not finite. A request gets the first of these refusals that applies: `bad_position`, `bad_width`, `bad_limit`, `bad_margin`, `start_blocked`, `goal_blocked` and `no_way`.
- A character that's narrower than 0.0001 counts as that wide, so even one of no width can't slip between obstacles that touch.
- A route turns by about 22.5 degrees at most at each waypoint.
- A gap that's too narrow by less than 0.00002 may or may not let a route through, so a character that stopped at one may go on through when it asks again. Such a gap never costs a character a way that's wide enough.
- A spot that the library picks, to step to or to stop at, may be off by 0.001, and `find_path` accepts it.

### Steps
- A step may leave the barricades that cover the character's center. From every other wall, the center stays as far as it began from the nearest one, or half the width if that's less. To allow for rounding, it may come up to 0.00002 nearer, but it never touches one.
- There's no step from a center that's off the floor, on its edge, or in or on an obstacle. A center that's within a millionth of an obstacle's or a barricade's side, in x and in y, is on it. So is one that's less than two millionths from the floor's edge.
- A step that's exactly as long as the limit is allowed, and both are measured to the nearest millionth. A limit of 0 allows no step.

### Stopping short
- Spots whose distances from the goal differ by 0.0001 or less are a tie, which goes to the shortest walk with no margin. Along one smooth stretch of wall, or around a speck (an outline whose corners all but coincide), only the very nearest spot counts.
- A character that can't arrive stays where it is unless it can get 0.0002 nearer, and its route is then its own start twice.

### Margins
- If a route that goes the same way as with no margin can keep the character's center half its width plus the margin from every wall, it gets the shortest of those. Otherwise a corner still gets the whole margin, unless the start or the goal is nearer to that corner, or the route goes through a narrow gap beside it. Then it gets as much as that end has, or half of the gap. Such a route doesn't bend to keep its margin from a flat wall, from a kink of under 0.0001 radians, or from a corner that's behind a wall.
- A margin is rounded to a millionth, and one that's over 1,000,000 counts as that.
