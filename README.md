# Reading the Snow

This is a tracking game for the terminal. Between 3:00 and 7:00, a fox, three hares and a deer live out a hidden night in a generated wood. You walk the snow afterward, and work out from their prints where the fox was startled and where it now sleeps. Then you watch the true night replayed, and see how close you came.

    stet build
    tmp/main                # a wood at random
    tmp/main 42             # wood 42, which is the same every time
    tmp/main 42 --late 60   # the same wood and night, from 8:00

It needs a terminal with Unicode, of 80 by 24 or more. It can be played without color.

## Play one wood
1. Run `tmp/main 2`. The game opens with a field guide, which says that a fox's stride is about 22 cm when it creeps, 44 cm when it walks and 132 cm when it runs. Press enter to close it.
2. You are the `@`, and each `•` is a dent that you haven't read yet. Type `luukkuuuuukuu` to walk north-east, and press space to kneel. Under a close-up of the prints, the panel says:

       top: fox ← softened
        47 cm ━━━━
       under: fox ↗ blurred
        24 cm ━━

   So the fox crept through here early in the night, and later came back at a walk.
3. A hunting fox creeps before it runs, but a startled one runs straight from a walk. Press `s` to mark this square, and type `nnn` to crawl three squares south-east and test your guess. The panel says:

       fox ↘ softened
       143 cm ━━━━━━━━━━━

   That's a running stride, and it leads straight from the square that you marked.
4. The fox sleeps in the thicket that it entered last. You'd usually follow its trail there, but here is a short cut. Press space to stand, type `yyyyhyyyyybbbhbbbbb`, and kneel again. The top print is `fox ← crisp`, so it's fresh, and it points into the brambles. Press `z` to mark this square.
5. Press enter to hand in your marks and watch the night, and enter again to skip to its end. Both verdicts are "Found it!", and the summary is "You found 2 of 2 in 5 minutes. You can read the snow."

## The keys
| Key | On the walk | In the replay | In the notebook |
|-|-|-|-|
| arrows | move, as do `h j k l`, and `y u b n` diagonally | left and right wind | move the cursor, as do those letters |
| space | kneel or stand | pause or play | |
| `s` | mark where the fox was startled | jump to that moment | mark it at the cursor, or in the replay go to it |
| `z` | mark where it sleeps | jump to its going to sleep | mark it at the cursor, or in the replay go to it |
| enter | hand in both marks | skip to the end | hand in both marks, if you haven't yet |
| `o` | open the notebook | the same | close it |
| `p` | | | turn the page |
| `n` | | go on to the next wood | |
| `?` | open the field guide | the same | the same |
| `q` | quit | the same | the same |

## How tracking works
**Prints.** A print can be read for three and a half hours. It's then a dent for 40 minutes, and then gone. Only the top three prints on a square can be read, and ice and brambles take none. You can walk on snow and ice, but not into a thicket or a tree.

**Time.** The clock moves only when you do. Walking a square takes 6 seconds, and kneeling or crawling a square takes 30. Kneeling notes the prints on your square and the eight around it, and your notes stay on the map after the prints have filled.

**The notebook.** It has a page each for the fox, the hares and the deer. A page shows that species' latest print in each note, even under another animal's: `c` for a creep, `w` for a walk or `r` for a run, and then its heading. A capital says that the note has several of that species. On every page, the panel gives the whole note under the cursor, and in the replay it adds when each step was taken and why.

**Marks.** A mark goes on your own square, or in the notebook on any snow or ice that you've seen. You need both marks to hand them in, and can move them until then. A mark is "Found it!" within two squares of the answer, "Close." within five, and otherwise "Missed." A diagonal counts as one square.

**A fair start.** The fox is startled once, and we call that *the fright*. It also runs when it chases a hare, and visits thickets that it doesn't sleep in. So the game picks a night, and a time for you to set out, that are *fair*:
- Three clues can be read for ten more minutes: the walking print at the fright, a running print from that spot, and a step beside the fox's bed.
- Any chase that can be read has some creeping before it that can be read, if only one print.
- No chase that's more than two squares from the fright seems to break straight out of a walk.

These limits are part of tracking:
- Snow goes on falling once you've set out, so the creeping before a chase may fill before the chase does, even before you can get there.
- The fox may later creep or spring over the fright's square, which can make the fright look like a chase.
- A way out of a thicket may be lost.

## Setting out late
For a harder walk, `--late MINUTES` asks to set out that long after 7:00. It takes a whole number from 0 to 90, with or without a wood's number, and is refused if you give it twice. The wood and its night don't change, but more snow has fallen. The summary counts your minutes from when you set out.

If the time that you ask for wouldn't be fair, you set out at the latest minute before it that is, and the line under the map says so. That happens in about three woods in ten at `--late 60`, and seven in ten at `--late 90`. The next wood goes by the time that you first asked for.

## What's proved
Stet's prover has shown that these hold in every wood, whatever you do.
- **The prints are true.** Each one that you read comes from a step that the night recorded on that square, and points the way that the step went. Later prints lie over earlier ones, in the close-up too. A running stride is over twice as long as any other stride of that species.
- **Snow only takes evidence away.** A step onto snow can be read until it's three and a half hours old or has three prints on top of it, and never again after that.
- **No animal is trapped by the trees.** One that means to take a step does, unless it would have to run from inside a thicket.
- **You set out at a fair time.** It's the time that you asked for, or else the latest fair minute before it, and it doesn't change the wood's night. No night that's fair at 7:00 is judged unfair. Each of the three clues lasts long enough for you to walk straight to it and kneel.
- **The walk keeps its rules.** Moving and kneeling take the times above, and while you stand, the panel asks you to kneel just when that would let you read a print on your square.
- **A note never changes.** It holds exactly the prints that could be read when you first knelt by its square. Using the notebook changes nothing about your walk but your marks, and after you hand in, not even those.
- **The maps show what you know.** Unless you or a mark is in the way, a square shows the latest print that you noted there, or on a page the latest of that species. One that you haven't seen shows only fog. A print's letter on a page and its description in the panel depend only on what you could read, and not on why the step was taken, or by which hare, or exactly when.
- **The replay is the night that left the prints,** and your marks are judged against that night, by the distances above.

The proofs stop at which print or message is chosen, and say nothing about a run that crashes or never ends. The order of the prints rests on each step being later than the last, which the game checks as it runs.

## What's only tested
- The animals behave as the guide says. Their trails are unbroken and avoid the trees, each event is recorded where the fox was, and the creeping before a chase belongs to that chase. The fox is startled once, and stays in its bed.
- A fair night turns up for every wood's number, and the wood keeps the first one. The guide's advice solves most nights at 7:00.
- A late walk and an early one find the same snow at the same time on the clock.
- You see the right squares as you walk.
- The notebook's panel shows a note as kneeling showed it. No panel adds the line with a step's time and purpose until you hand in.
- The command line, the keys and all that's drawn on the screen work as described, including the example above. The three maps are compared, square by square, with a plain model of the night.
- Nothing that you need on the map is the same color as its background, even with 16 colors. Nothing checks that the shades are easy to tell apart.

NOTES.md has the rules that the game must keep, and AGENTS.md describes the code.
