# Notes

## Open questions
- The spec says both that she marks two things and that the game asks only about events with a readable print. A night that would leave either question unfair is thrown away before she sees it, and another is simulated, so she's always asked both.

## Rules that must always hold
1. Every print that I find comes from a step that an animal really took, on that square.
2. A later print always lies over an earlier one.
3. I'm only asked about an event if it left a print that I can still read when my walk begins, and I can walk to that print.
4. A longer stride means running: an animal's running stride is always longer than its walking stride.
5. Falling snow only takes evidence away. A print that has filled never comes back.
6. The replay is the night that left the prints, and my marks are judged against that night.
