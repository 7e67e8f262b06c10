# Notes

## Open questions
- The spec says both that she marks two things and that the game asks only about events with a readable print. A night that would leave either question unfair is thrown away before she sees it, and another is simulated, so she's always asked both.

## Rules that must always hold
1. Every print that I find comes from a step that an animal really took, on that square.
2. A later print always lies over an earlier one.
3. I'm only asked about an event if it left a print that I can still read when my walk begins, and I can walk to that print.
4. A longer stride means running: an animal's running stride is always longer than its walking stride.
5. Falling snow only takes evidence away. A print that has filled never comes back.
6. The replay is the night that left the prints, and my marks are judged against that night.

## Other rules
- The night runs from 3:00 to 7:00, when the walk begins. The fox is startled once, by the deer or by snow falling from a pine, and never catches a hare.
- A print can be read for three and a half hours. It's then a dent for 40 minutes, and then gone.
- Only the top three prints on a square can be read.
- Ice and brambles take no prints, and the tracker leaves none. She can't enter a thicket or a tree's square.
- Time passes only when she acts: 6 seconds to walk a square, and 30 to kneel or to crawl one. The walk has no time limit.
- She sees six squares around her, as the crow flies. Kneeling notes the prints on her square and the eight around it, and her notes stay on the map after the prints have filled.
- A mark is found within 2 squares of the truth, close within 5, and otherwise missed. A diagonal counts as one square.
- Marks can be moved until they're handed in, and both are needed for that.
- In the replay, an answer covers an animal on its square, and an animal covers a mark. Of animals that share a square, the fox is drawn over the deer, and the deer over a hare.
- The next wood is the one with the next number. Nothing is saved.
