# Notes

## Rules that must always hold
1. Every print that I find comes from a step that an animal really took, on that square.
2. A later print always lies over an earlier one.
3. I'm only asked about an event if it left a print that I can still read when my walk begins, and I can walk to that print.
4. A longer stride means running: an animal's running stride is always longer than its walking stride.
5. Falling snow only takes evidence away. A print that has filled never comes back.
6. The replay is the night that left the prints, and my marks are judged against that night.
7. When my walk begins, I can read both the walking print at the fright and a bound from that spot, and any chase that I can read has some creeping that I can read.
8. A night is thrown away only if it's unfair by these rules.
9. If the panel asks me to kneel and I do, I read a print on my square.
10. The notebook shows exactly what I noted, however much snow has fallen since.
11. Until I hand in, the notebook gives away nothing that I didn't read: no print that I haven't noted, no step's time or purpose, and not which hare it was.
12. Using the notebook changes nothing but my marks, and after I hand in, not even those.
13. Without `--late`, every wood plays just as it does with `--late 0`, from 7:00.
14. On a late walk I find just the snow that an early walker would find in that wood at the same time on the clock.
15. However late I set out, if I walk straight to the fright's walking print, its bound or the step beside the bed, and kneel, I can read it.
16. When I set out, no chase passes for the fright. One does if I can read its first bound, and it sprang from a square that's more than 2 from the fright, where I can read a walking fox print and no creeping one.

## Other rules
- The night runs from 3:00 to 7:00, and after that only snow falls. The fox is startled once, by the deer or by snow falling from a pine, and never catches a hare.
- A start is fair if rules 3, 7 and 16 hold then, and the fright's walking print, a bound from that spot and a step beside the bed can all still be read ten minutes later. Chases are judged only at the start itself.
- A night that's unfair at 7:00 is thrown away before she sees it, and another is lived, so she's always asked both questions. `--late` has no say in which night is kept.
- The walk begins `--late` minutes after 7:00. If that start is unfair, it begins at the latest whole minute before it that's fair, and the message under the map says so. That goes for a wood at random too.
- The replay's summary counts her minutes from when she really set out, and gives that time if it was after 7:00.
- The fox sleeps in the thicket that it entered last. The guide says so, and that prints age from crisp to softened to blurred. It fits at 80 by 24 without scrolling.
- An animal needn't be home by 7:00. Its trail just ends where it then stands.
- A print can be read for three and a half hours. It's then a dent for 40 minutes, and then gone.
- Only the top three prints on a square can be read.
- An animal has room to run from every open square. A hare that's alarmed inside its thicket may have none, and then stays there.
- Ice and brambles take no prints, and the tracker leaves none. She can't enter a thicket or a tree's square.
- Time passes only when she acts: 6 seconds to walk a square, and 30 to kneel or to crawl one. The walk has no time limit.
- She sees six squares around her, as the crow flies. Kneeling notes the prints on her square and the eight around it, and her notes stay on the map after the prints have filled.
- While she stands, the panel asks her to kneel just when her square will still have a print to read once she has knelt. If it has one now but won't then, it says "This print will fill before you can kneel." She may still kneel.
- The notebook opens on the fox's page, with its cursor on her square. The cursor goes anywhere in the wood, and shows what `@` or a mark covers.
- A page shows the latest print of its species in each note, even under another animal's. Noted snow with none is blank. The rest is as on the walk's map, but no flakes drift over it.
- The notebook's panel gives the cursor's whole note on every page, as clear as it was when she noted it. A tree, a thicket or ice that she knelt by has an empty note.
- In the replay, the notebook's map and clock are those of the moment when she handed in. Each noted print also gives its step's time and purpose, and the replay waits.
- The message under the map is about her last action, so opening, closing or leafing through the notebook clears it.
- On the walk a mark goes on her square. In the notebook it goes on the cursor's, which has to be snow or ice that she has seen.
- A mark is found within 2 squares of the truth, close within 5, and otherwise missed. A diagonal counts as one square.
- Marks can be moved until they're handed in, and both are needed for that. If they're on one square, only the fright's is drawn.
- In the replay, an answer covers an animal on its square, and an animal covers a mark. Of animals that share a square, the fox is drawn over the deer, and the deer over a hare.
- The next wood is the one with the next number, and starts with an empty notebook. It's asked for with the same `--late`, even if she had to set out earlier in this one. Nothing is saved.
