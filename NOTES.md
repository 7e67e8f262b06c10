# Notes

## Open questions
- The spec says both that she marks two things and that the game asks only about events with a readable print. A night that would leave either question unfair is thrown away before she sees it, and another is simulated, so she's always asked both.
- Should a night also be thrown away if a chase in it looks like a fright? The guide says that a hunting fox creeps first, but in about 3 woods in 100 a chase can be read and none of its creeping can, since that was on ice, or is trampled or filled. In about 3 in 1,000 such a chase even starts on a walking print, as a fright does (wood 408, at 3:31). And in about 5 in 1,000 the walking print at the real fright is trampled away (wood 577). They're kept today, since the spec asks for just one readable print.
- Should every animal be home by 7:00? They set off at 6:30, which leaves the deer inside the wood in about 4 woods in 100 (wood 15), and a hare in the open in about 1 in 1,000 (wood 931). The walk shows no animals, so that trail just ends, though the replay has the animal standing there. They could set off earlier, which would change most nights.
- Should the panel say when a dent is past reading? It says "Kneel to read it" on any dent, and she spends 30 seconds to learn that she can't (wood 2, two squares east of the gate). The map draws such a dent as `·`, which the legend leaves out.

## Rules that must always hold
1. Every print that I find comes from a step that an animal really took, on that square.
2. A later print always lies over an earlier one.
3. I'm only asked about an event if it left a print that I can still read when my walk begins, and I can walk to that print.
4. A longer stride means running: an animal's running stride is always longer than its walking stride.
5. Falling snow only takes evidence away. A print that has filled never comes back.
6. The replay is the night that left the prints, and my marks are judged against that night.

## Other rules
- The night runs from 3:00 to 7:00, when the walk begins. The fox is startled once, by the deer or by snow falling from a pine, and never catches a hare.
- A print can be read for three and a half hours. It's then a dent for 40 minutes, and then gone.
- Only the top three prints on a square can be read.
- An animal has room to run from every open square. A hare that's alarmed inside its thicket may have none, and then stays there.
- Ice and brambles take no prints, and the tracker leaves none. She can't enter a thicket or a tree's square.
- Time passes only when she acts: 6 seconds to walk a square, and 30 to kneel or to crawl one. The walk has no time limit.
- She sees six squares around her, as the crow flies. Kneeling notes the prints on her square and the eight around it, and her notes stay on the map after the prints have filled.
- A mark is found within 2 squares of the truth, close within 5, and otherwise missed. A diagonal counts as one square.
- Marks can be moved until they're handed in, and both are needed for that. If they're on one square, only the fright's is drawn.
- In the replay, an answer covers an animal on its square, and an animal covers a mark. Of animals that share a square, the fox is drawn over the deer, and the deer over a hare.
- The next wood is the one with the next number. Nothing is saved.
