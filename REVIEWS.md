# Reviews
The owner has decided every gap in the two reviews below. Each is now either fixed, or given as a limit in README.md.

## 2027-01-06, of 2187255
**No bug found.** Squares are (across, down), and keys are pressed after closing the guide.

### What I tried
- Woods 0 to 19,999, against a separate model of the prints: unbroken trails, no step onto a tree, one fright, a fox that stays in its bed, a hare that runs at each chase, and the time of setting out at `--late` 0, 30, 60 and 90.
- 24 games of the built program on a terminal, early and late. The clock and the prints in 480 panels, kneeling and in the notebook, matched that model, as did each game's squares off and minutes.
- The ticket's cases 1 and 2, 25 odd command lines, the largest wood's number and the next wood after it, no color, shrinking to 30 by 8 and back, 1,000 keys at once, marking twice, the guide during the replay, and playing the replay again.

### For the owner to decide
These keep the rules as NOTES.md has them, but could hurt a player. The worst is first.

1. **A late walk can ask about a fright that no play can read.** `400 --late 60` begins at 8:00 with no message. Go straight there and kneel, by `kkkkkkkkkkkkykkuuuu` and space: at 8:02, (15, 10) is "Only a dent". So is its only bound on snow, `nnn` further on. Of woods 0 to 999, the walking print and every bound fill before she can note any of them in 4 at `--late 60`, and in 36 at `--late 90`. The walking print is lost that way in 89 and 584. Should fairness allow for the way there? This is NOTES.md's question 2.
2. **A chase can lose its creeping before she can read it, even from 7:00.** In wood 43 the last creep, on (5, 12), fills 40 seconds into the walk. `kkkkkkkyyyyyyy` and space reads a bound of 139 cm at 7:01, and `kkk` then finds only a dent where it began. Of woods 0 to 999, she can reach a chase in time but none of its creeping in 19 from 7:00, and in 143, 65 and 55 at `--late` 30, 60 and 90. README.md names this gap, but NOTES.md's question 2 counts only the fright.
3. **One creeping print anywhere in the stalk meets rule 7, so a chase can still look like the fright.** In wood 5177, `hyyyy` and space shows two walking fox prints on (7, 25) and no creep, and `hhh` shows a bound from there. By the guide that's the fright, but a mark there is "Missed.", 9 squares off. That stalk's only readable creep is three squares back. In 189 of woods 0 to 19,999, a chase more than two squares from the fright springs from a square whose readable fox prints at 7:00 are all walking ones. In 6 of those, none of its creeping can be read within two squares.
4. **`--late` often starts sooner than the ticket says.** `1 --late 90` begins at 7:59, and `43 --late 4` at 7:00, each with a message. I got the same counts as NOTES.md's question 1: 84, 91 and 599 of 1,000.

A small thing: only the last `--late` is checked, so `42 --late soon --late 5` plays from 7:05.

## 2027-01-06, of 1a3af73
**No bug found.** This review looked where the one above didn't: at the bed, the maps, the replay's story and the terminal. Squares and keys are given as above.

### What I tried
- Woods 0 to 19,999: the prints into and out of every thicket, and the pile at the fright. The fox's first bound and its last step before the bed can always be read at 7:00, no event shares its minute with another, and no animal gets stuck pacing.
- 30 games of the built program, early and late, at six sizes from 80 by 24 to 200 by 60. Every square of 900 maps matched a separate model: on the walk, on all three pages of the notebook, and while winding the replay both ways.
- Ctrl-C, Ctrl-Z and `fg`, four signals, a closed terminal, no terminal, odd values of `TERM`, sizes from 0 by 0 to 1,000 by 300, and 40 KB of random bytes as keys. It never panicked or hung. It stayed at about 3 MB through a whole replay and 500 woods in one sitting.

### For the owner to decide
These keep the rules as NOTES.md has them, but could hurt a player. The worst is first, and the counts are of woods 0 to 19,999 at 7:00.

1. **The guide's "It sleeps in the thicket that it didn't leave" can rule out the bed.** In 5,460 woods, over a quarter, the fox searched its bed's thicket earlier and left a readable print on the way out. In 544 of those, she can read at least as many ways out as in. In wood 44, `kuuuuuuuuuuuuk`, space and `k` shows the only way out, a blurred fox ↗ on (24, 14), and `jj` shows the only readable way in, a crisp fox ← on (24, 16). The fox is asleep in there. The fresher print tells her so, but the guide never says that a fox may come back. Should it say "the thicket that it entered last"?
2. **A thicket that the fox left can look like the bed,** as README.md warns. In 79 woods, one has a readable way in and no readable way out, though the trail nearly always picks up a square further on. In 18 of them the real bed has a way out too, so the guide points to the wrong thicket. In wood 7127, `kkkkuuuuuuu` and space shows the fox walking up to the thicket at (20, 19). Its way out is trampled, and a mark there is "Missed.", 10 squares off.
3. **The fright can look like a chase.** In 159 woods the fox later creeps over the very square, so the fox's page shows `C` there and the walking print is underneath. In wood 259, press `lllllluuuuuuuuuuuu`, space and `o`. In 28 of them, such as (10, 13) in wood 1310, a chase springs from that square as well.
4. **A print can fill while she kneels to it,** as README.md warns. In wood 0, `kkkkkkkkykkkkkuuukkkuuuu` gives "Kneel to read it.", and space then gives "Only a dent", with the clock at 7:02 both times. Should the panel allow for the 30 seconds?
