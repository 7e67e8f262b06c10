# Reading the Snow

A tracking game for the terminal. Before dawn, a fox, three hares and a deer live out a hidden night in a generated wood. You walk the snow afterward, kneeling to read each print's stride and heading, and which print lies on top. Mark where the fox was startled and where it now sleeps, before fresh flakes fill the evidence. Then watch the true night replayed.

    stet build
    tmp/main        # a wood at random
    tmp/main 42     # wood 42, which is the same every time

It needs a terminal with Unicode, of 80 by 24 or more. It can be played without color.

| Key | On the walk | In the replay |
|-|-|-|
| arrows | move, as do `h j k l`, and `y u b n` diagonally | left and right wind |
| space | kneel or stand | pause or play |
| `s` | mark where the fox was startled | jump to the fright |
| `z` | mark where it sleeps | jump to its going to sleep |
| enter | hand in both marks | skip to the end |
| `n` | | go on to the next wood |
| `?` | open the field guide | the same |
| `q` | quit | the same |

The fox also runs when it hunts, and visits thickets that it doesn't sleep in. The field guide, which opens the game, says how to tell.

## What's proved
- Every print that you can read or have noted comes from a step that the night recorded on that square. Every step onto snow can be read there, until it's too old or has three prints on top of it.
- The prints on a square are in the order of their steps' times. That each new step is later than the last is checked on every step.
- Each question is about an event of that night, and a print that the event left can be read at the time when your walk begins. For the fright that's the fox's first bound, and for its sleep a step beside its bed.
- A running stride is over twice as long as any other stride of the same species.
- A print that can't be read any more never becomes readable again, and no print fills before an older one.
- The replay's snow at each moment has just the steps that the night had recorded by then.
- A mark counts as found exactly when it's within two squares of its event.

## What's only tested
- That the animals' trails are unbroken and avoid the trees, and that each event is recorded where the fox was.
- That you can walk to every print, and reach the fox's first bound before it fills.
- That a fair night turns up for every wood's number, and that the guide's advice solves most nights.
- All that's drawn, including which print is shown on top, and all the keys.

NOTES.md has the rules that the game must keep.
