# Reading the Snow

A tracking game for the terminal. Before dawn, a fox, three hares and a deer live out a hidden night in a generated wood. You walk the snow afterward, kneeling to read each print's stride and heading, and which print lies on top. Mark where the fox was startled and where it now sleeps, before fresh flakes fill the evidence. Then watch the true night replayed.

    stet build
    tmp/main                # a wood at random
    tmp/main 42             # wood 42, which is the same every time
    tmp/main 42 --late 60   # the same wood and night, from 8:00

It needs a terminal with Unicode, of 80 by 24 or more. It can be played without color.

| Key | On the walk | In the replay | In the notebook |
|-|-|-|-|
| arrows | move, as do `h j k l`, and `y u b n` diagonally | left and right wind | move the cursor, as do those letters |
| space | kneel or stand | pause or play | |
| `s` | mark where the fox was startled | jump to the fright | mark it at the cursor, or in the replay go to it |
| `z` | mark where it sleeps | jump to its going to sleep | mark it at the cursor, or in the replay go to it |
| enter | hand in both marks | skip to the end | hand in both marks, if you haven't yet |
| `o` | open the notebook | the same | close it |
| `p` | | | turn the page |
| `n` | | go on to the next wood | |
| `?` | open the field guide | the same | the same |
| `q` | quit | the same | the same |

The notebook lets you study what you noted on your knees, and no time passes while it's open. It has a page each for the fox, the hares and the deer. A page shows that species' latest print in each note, even under another animal's: `c` for a creep, `w` for a walk or `r` for a run, and then its heading. A capital says that the note has several of that species. The panel gives the whole note under the cursor, and in the replay it adds when each step was taken and why.

The fox also runs when it hunts, visits thickets that it doesn't sleep in, and may come back to one that it has left. The field guide, which opens the game, says how to tell. When your walk begins, there are prints to read at the fright and beside the bed, any chase that can be read has some creeping before it, and no chase passes for the fright.

These limits are part of tracking:
- Snow goes on falling once you've set out, so a stalk may fill before its chase, even before you can get there.
- The fox may later creep or spring over the fright's square, which can make the fright look like a chase.
- A way out of a thicket may be lost.

## Setting out late
For a harder walk, `--late MINUTES` asks to set out that long after 7:00. It takes a whole number from 0 to 90, before or after the wood's number or without one, and the next wood is asked for with the same. Giving it more than once is refused, as a bad value is. The wood and its night don't change, so you can compare your walk with a friend's early one. More snow has fallen, and that's all. The replay still runs from 3:00 to 7:00, and its summary counts your minutes from when you set out.

You may have to set out sooner than you asked. If the fright's prints wouldn't last another ten minutes, or a chase would have lost all its creeping or would pass for the fright, you set out at the latest minute that's still fair, and the line under the map says so. That happens in about three woods in ten at `--late 60`, and seven in ten at `--late 90`. Ten minutes is enough to walk straight to any square and kneel, but not to search the wood.

## What's proved
**The night**
- No animal is trapped by the trees. Whenever one sets out to walk, creep or run, it takes that step, unless it would have to run from inside a thicket.

**The prints**
- Every print that you can read or have noted comes from a step that the night recorded on that square. Every step onto snow can be read there, until it's three and a half hours old or has three prints on top of it.
- The prints on a square are in the order of their steps' times, and the top one is the last that was made there.
- A print's heading is the way that its step went. The step covered three squares if it has a running stride, and otherwise one.
- A running stride is over twice as long as any other stride of the same species.
- A print that can't be read any more never becomes readable again, and no print fills before an older one. The walk's clock never goes back.

**The questions**
- The night is *fair* at 7:00, and when you set out. That means four things:
  - The fright is an event of that night, and two of its prints can be read for the next ten minutes, if only under others: the fox's last step before it, which is a walking one onto the spot, and a bound of the fleeing fox from there.
  - Going to sleep is an event of that night too, and a step beside the bed can be read for as long.
  - If any bound of a chase can be read at that moment, so can a creeping print that the fox made before it, with nothing but creeping and chasing in between. It may be just one print, several squares from where the fox sprang.
  - No chase passes for the fright at that moment. If a chase's first bound can be read, and the square that it sprang from has a walking fox print to read and no creeping one, that square is within two of the fright.
- A night that's fair at 7:00 is never judged unfair, and a wood's night is the same however late you are.
- In each wood that you play, you set out at the time that you asked for if the night is fair then. Otherwise you set out at the latest whole minute before it that's fair, which is never before 7:00.
- As you set out, each answer has a fox's print on it or beside it that's less than three and a half hours old.
- You can walk from the gate to any square of snow or ice in 77 moves or fewer. However late you set out, the fright's walking print, its bound and a step beside the bed last long enough for you to walk that far and kneel. Other prints may not.

**The walk**
- You can move exactly when the next square is snow or ice. Walking a square takes 6 seconds, and kneeling or crawling takes 30.
- Kneeling notes your square and the eight around it, and no others. A note holds the time when you first knelt by its square and exactly the prints that could be read then, and never changes.
- Where neither you nor a mark is in the way, the map shows the latest print that you noted on a square, or else the snow as it is now. A square that you haven't seen shows only fog, and a drifting flake hides nothing.
- While you stand, the panel asks you to kneel and read exactly when kneeling would let you read a print on your square. It says "This print will fill before you can kneel." exactly when there's one now but wouldn't be then, and "Only a dent" exactly when the top print is past reading but not yet gone.
- In the close-up that you see when you kneel, an earlier print never shows through a later one.

**The notebook**
- On a square that you've seen and noted, a page shows the latest print of its species in the note, or else ground with no dent, whatever the time. Any other square shows only fog, or the snow as it is now. You and your marks cover the page, except under the cursor.
- A print's letter and arrow depend only on its gait, its heading and whether the note has more of its species. Its words in the panel depend only on its species, heading, stride, clarity and place in the pile, apart from the replay's line with the step's time and purpose. That this line is left out until you hand in is only tested.
- While it's open, nothing about your walk can change but your marks, and a replay stays where it is. Once you've handed in, nothing about your walk can change until you go on to the next wood.
- It puts a mark on the cursor's square if that's snow or ice that you've seen, and otherwise leaves the marks alone.

**The replay**
- Its snow at each moment has just the steps that your night had recorded by then. Each square shows the first of these that's on it: an answer that has been reached, an animal whose last step came down there, your mark, the latest print, or the ground.
- A mark that you place on the walk goes where you stand. No mark can move once it's handed in. Its verdict reads "Found it!" within two squares of its event, "Close." within five, and otherwise "Missed." The number of squares off is the distance from the mark to the event, where a diagonal counts as one.

The proofs about the screen stop at which print, animal, verdict or message is chosen. Turning that into characters and colors, and putting those on the screen, is only tested. A proof also says nothing about a call that panics or never ends, such as one for a time near the end of a 64-bit number's range.

## What's checked as it runs
- That each new step is later than the last. The order of the prints rests on this.

## What's only tested
- That the animals' trails are unbroken and avoid the trees, that each event is recorded where the fox was, that the fox and a hare both run when the replay tells of a chase, and that the fox is startled once and stays in its bed.
- That the fox walks between hunts, so that the creeping before a chase is from that chase's own stalk.
- That the bound which the fright left is the fox's first, and that playing the moves of a shortest way to each of those three prints, early or late, does end in reading it.
- That a fair night turns up for every wood's number, that the wood keeps the first one, that the guide's advice is true of the fox, and that it solves most nights at 7:00.
- Reading `--late` from the command line, what the screen says about when you set out, and that a late walk and an early one find the same prints and dents at the same time on the clock.
- Which squares you've seen.
- All the keys, and what's on the screen: the letters and arrows, the prints' shapes, the color of a character that two prints share, and the panels. The walk's map, the replay's and the notebook's pages are compared, square by square, with a plain model of the night.
- That the notebook's panel shows a note as kneeling showed it, close-up and all. The close-up's flakes are scattered by each step's time, as they are when you kneel.
- The verdicts' colors, and that nothing that you need on the map is the same color as its background, even on a terminal with 16 colors. Nothing checks that the shades are easy to tell apart.

NOTES.md has the rules that the game must keep.
