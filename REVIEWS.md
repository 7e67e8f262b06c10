# Reviews

## 2027-01-06, of 2187255
**No bug found.** Squares are (across, down), and keys are pressed after closing the guide.

### What I tried
- Woods 0 to 19,999, against a separate model of the prints: unbroken trails, no step onto a tree, one fright, a fox that stays in its bed, a hare that runs at each chase, and the time of setting out at `--late` 0, 30, 60 and 90.
- 24 games of the built program on a terminal, early and late. The clock and the prints in 480 panels, kneeling and in the notebook, matched that model, as did each game's squares off and minutes.
- The ticket's cases 1 and 2, 25 odd command lines, the largest wood's number and the next wood after it, no color, shrinking to 30 by 8 and back, 1,000 keys at once, marking twice, the guide during the replay, and playing the replay again.

### For the owner to decide
These keep the rules as NOTES.md has them, but could hurt a player. The worst is first.

1. **A late walk can ask about a fright that no play can read.** `400 --late 60` begins at 8:00 with no message. Go straight there and kneel, by `kkkkkkkkkkkkykkuuuu` and space: at 8:02, (15, 10) is "Only a dent". So is its only bound on snow, `nnn` further on. Of woods 0 to 999, the walking print and every bound fill before she can note any of them in 4 at `--late 60`, and in 36 at `--late 90`. The walking print is lost that way in 89 and 584. Should fairness allow for the way there? This is NOTES.md's question 2.
2. **A chase can lose its creeping before she can read it, even from 7:00.** In wood 43 the last creep, on (5, 12), fills 40 seconds into the walk. `kkkkkkkyyyyyyy` and space reads a bound of 139 cm at 7:01, and `kkk` then finds only a dent where it began. Of woods 0 to 999, she can reach a chase in time but none of its creeping in 19 from 7:00, and in 143, 65 and 55 at `--late` 30, 60 and 90. README.md names this gap, but NOTES.md's question 2 counts only the fright.
3. **One creeping print anywhere in the stalk meets rule 7, so a chase can still look like the fright.** In wood 5177, `hyyyy` and space shows two walking fox prints on (7, 25) and no creep, and `hhh` shows a bound from there. By the guide that's the fright, but a mark there is "Missed.", 9 squares off. That stalk's only readable creep is three squares back. In 189 of woods 0 to 19,999, a chase more than two squares from the fright springs from a square whose readable fox prints at 7:00 are all walking ones. In 6 of those, none of its creeping can be read within two squares.
4. **`--late` often starts sooner than the ticket says.** `1 --late 90` begins at 7:59, and `43 --late 4` at 7:00, each with a message. I got the same counts as NOTES.md's question 1: 84, 91 and 599 of 1,000.

A small thing: only the last `--late` is checked, so `42 --late soon --late 5` plays from 7:05.
