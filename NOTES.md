# Notes

## Rules that must always hold
1. Every print that I find comes from a step that an animal really took, on that square.
2. A later print always lies over an earlier one.
3. A longer stride means running: an animal's running stride is always longer than its walking stride.
4. Falling snow only takes evidence away. A print that has filled never comes back.
5. I only set out at a fair time, and a night is thrown away only if 7:00 isn't one. A time is fair if all of these hold:
   - Three clues can still be read ten minutes later: the walking print at the fright, a bound from that spot, and a step beside the bed. So if I walk straight to any of them and kneel, I can read it.
   - Any chase that I can read at that time has some creeping that I can read.
   - No chase mimics the fright at that time. One does if I can read its first bound, and it sprang from a square that's more than 2 from the fright, where I can read a walking fox print and no creeping one.
6. On a late walk I find just the snow that an early walker would find in that wood at the same time on the clock.
7. The panel asks me to kneel just when kneeling would let me read a print on my square. If there's one that will fill before I can kneel, it says that instead, and I may still kneel.
8. The notebook shows exactly what I noted, however much snow has fallen since.
9. Until I hand in, the notebook gives away nothing that I didn't read: no print that I haven't noted, no step's time or purpose, and not which hare it was.
10. Using the notebook changes nothing but my marks, and after I hand in, not even those.
11. The replay is the night that left the prints, and my marks are judged against that night.

## Other rules
- After 7:00 no animal moves. One that isn't home by then just ends its trail where it stands.
- The fox is startled by the deer or by snow falling from a pine, and never catches a hare.
- A hare that's alarmed inside its thicket, and has no room to run, stays there.
- The tracker leaves no prints, and her walk has no time limit.
- She sees six squares around her, as the crow flies.
- The notebook opens on the fox's page, with its cursor on her square. The cursor goes anywhere in the wood, and shows what `@` or a mark covers.
- On a page, noted snow with no print of that species is blank. Squares with no note are as on the walk's map, but no flakes drift over them.
- A tree, a thicket or ice that she knelt by has an empty note.
- In the replay, the notebook's map and clock are those of the moment when she handed in. The replay waits while the notebook or the guide is open.
- The message under the map is about her last action, so opening, closing or leafing through the notebook clears it.
- If both marks are on one square, only the fright's is drawn.
- In the replay, an answer covers an animal on its square, an animal covers a mark, and a mark covers a print. Of animals that share a square, the fox is drawn over the deer, and the deer over a hare.
- The replay's summary gives the time when she set out, if that was after 7:00.
- The next wood is the one with the next number, and starts with an empty notebook. Nothing is saved.
- The guide says that the fox sleeps in the thicket that it entered last, and how prints age. It fits at 80 by 24 without scrolling.
