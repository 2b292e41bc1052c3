# Notes

## Open questions about the spec
None.

## What must always hold
1. A character that follows its path never clips a wall or steps off the floor, even on a tight corner. It may overhang a welded edge by 0.002.
2. If there's a way through that's wide enough, the character gets a route, and a gap that's exactly as wide as the character is wide enough. Otherwise the engine is told that there's none.
3. A route is pulled taut: it bends only to get around a corner.
4. Sloppy outlines, which touch, overlap or cross themselves, never crash the game.
5. A barricade blocks the way from when it goes up until it comes down, and then the level is as if it had never been there, in every route. It comes down only by the id that was given for it.
6. A call that's refused changes nothing.
7. Floors whose seams overlap, or miss by no more than 0.001, are one floor. Welding them takes no ground away and moves no edge by more than 0.002, though a hole that's then no more than 0.001 across is filled.
8. An approach's route never clips a wall, and its step never takes a character through one, except out of a barricade that covers its center.
9. No spot that the character could walk to is nearer the goal than where an approach stops, by more than 0.002.
10. An approach says that it arrives only when its last waypoint is exactly the goal.
11. In an open courtyard, a character that follows its route passes every corner with its margin to spare.
12. A character that follows its route and keeps asking again gets to a goal that it can reach and that stays put, with any margin or none.
13. A margin never changes which way a character goes. Its route passes every obstacle and barricade on the same side as with none, even if another way has more room.

## Other rules
- A call has no time limit and never gives up. The owner would accept a taut route that's up to 5% longer than the shortest in a level of over 1,000 corners, if README.md said so, but today every route is the shortest, and rule 12 depends on that.
- A level is flat, and floors that overlap are one floor.
- The weld distance is fixed, so the engine can't change it or turn welding off.
- An id that a level didn't give gets `unknown_barricade`, even if it's from a level with the same outlines. A level that's moved or assigned keeps its ids. An id means nothing in another run of the game.
- A level that runs out of memory while a barricade goes up or down is lost, and says so with `aborted`. Its memory isn't freed, and the engine has to build it again.
- `find_path` goes exactly to the goal or refuses, and only `approach` steps clear or gets as near as it can. `find_path` refuses a start or a goal that overlaps a wall, as when a barricade goes up on top of a character.
- An outline that crosses itself covers everything that it winds around, in either direction.
- An outline with no corners is ignored, and so is a floor with no area, or one that's only a few millionths thick.
- Cracks between obstacles aren't closed, so a character that's narrow enough goes through one.
- Obstacles and barricades may reach beyond the floor, and barricades may overlap each other.
- A character that's narrower than 0.0001 counts as that wide, so even one of no width can't slip between obstacles that touch.
- If both ends of a request are blocked, the start is the one that's reported.
- A route always has at least two waypoints, even if the start is the goal.
- A route turns by about 22.5 degrees at most at each waypoint.
- For a step, a center that's within a millionth of an obstacle's or a barricade's side, in x and in y, is on it. So is one that's less than two millionths from the floor's edge.
- To allow for rounding, a step may come up to 0.00002 nearer a wall than its rule says, but it never touches one.
- A step that's exactly as long as the limit is allowed, and both are measured to the nearest millionth.
- Spots whose distances from the goal differ by 0.0001 or less are a tie, and a character that can't arrive stays where it is unless it can get 0.0002 nearer.
- Along one smooth stretch of wall, or around a speck, only the very nearest spot counts in a tie.
- A gap that's too narrow by less than 0.00002 may or may not let a route through, but never costs a character a way that's wide enough.
- A character that stopped at a gap that's too narrow by less than 0.00002 may go on through when it asks again.
- If a route that goes the same way as with no margin can keep the character's center half its width plus the margin from every wall, it gets the shortest of those.
- A margin never changes whether there's a route, an approach's step, or where an approach stops. A tie between spots goes to the shortest walk with no margin.
- If that way has no room for the whole margin, a corner still gets all of it, unless the start or the goal is nearer to that corner, or the route goes through a narrow gap beside it. Then it gets as much as that end has, or half of the gap. The route doesn't bend to keep its margin from a flat wall, from a kink of under 0.0001 radians, or from a corner that's behind a wall.
- A margin is rounded to a millionth, and one that's over 1,000,000 counts as that.
- A margin that's negative or not finite gets `bad_margin`, after a bad position, width or limit, and before any other refusal.
