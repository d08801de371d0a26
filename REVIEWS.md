# Reviews

## 2027-01-09, of d5c3a10

Three bugs, all in Wait here. Each is in the sold-out crowd when it isn't bouncing. A place is meters
from the back, and then from the side. `luck` is the throw that's given to `tossing.toss`, which the
page picks at random.

### 1. A mattress that lands on a waiting mattress stays there, and both end up at the wall

- **Input:** press `x`, then `2`. Press `w` 1 s later, and `2` again 1 s after that. It happened for
  10 of 60 random pairs of throws, and in Chromium on the 14th try. A luck of 0 for both always
  gives it.
- **Right answer:** the second mattress reaches the stage, and the first is brought back to its
  place. The ticket has "A thing only waits if I asked for that thing to wait" and "the others go on
  as usual", and README.md's third reading says the same.
- **What it did:** the first was stopped at (2.63, 3.25). Within 10 s the crowd had carried both to
  the side wall, at (2.62, -0.04), 3.3 m away. Ten minutes later they were still there, and "Made
  it" was 0. The top one's news was "The air mattress is on top of the pile.", with the button off,
  and the other's was "The air mattress is waiting here." Ending the first one's wait sent both on.

### 2. A ride that waits near the stage loses its rider, and can be carried off and onto the stage

- **Input:** toss in a sofa with a luck of 0.8, and a surfer 2 s later. Press `w` 12.45 s after the
  first toss, when the surfer is riding and the sofa is at (11.90, 4.15), half a meter short of the
  stage.
- **Right answer:** both wait and "Made it" stays 0, as in the ticket's third case, and the sofa
  keeps within half a meter. Nothing else is in the hall to knock it, and README.md only excuses a
  thing that's within about 10 cm of the stage.
- **What it did:** the sofa went 2.2 m, mostly sideways, and was on the stage 11 s after the press.
  Its wait ended, and "Made it" was 2.
- **How often:** I tried 168 one-minute waits of a sofa or a mattress with a rider, 40 to 80 cm short
  of the stage. In 96, "Made it" went up. In 19 the ride strayed over half a meter, and in 2 of
  those it reached the stage. In Chromium, one of three sofas lost its rider this way. Rides that
  were stopped 1.1 m or more from the stage kept their riders and their places.

### 3. A surfer who's stopped just after being helped up waits over half a meter too high

This one is small, and needs a press within about 0.2 s of the end of the lift.

- **Input:** lay a surfer on the floor at (5, 3.25), and press `w` as soon as the help is over.
- **Right answer:** their center keeps within half a meter of where it was, "in every direction".
  They're in the crowd's hands, so the reading on mid-air doesn't apply.
- **What it did:** they were stopped 1.50 m up, rose by as much as 0.72 m, and were still 2.16 m up
  20 s later. It was much the same at 3 m and 8 m from the back.

### For the owner to decide

- **After you use a select, `w` doesn't make anything wait.** With the focus on Camera, it picks
  "Whole hall", and the thing goes on. The other letter keys are lost too, and the help doesn't say
  so.
- **A thing that's taken off the stage stays in "Made it" while the crowd holds it up.** Drag a surfer
  back from the stage and have them wait, and it still says 1, even after Clear the hall. README.md
  only says that one who falls off comes out of the count.
- **A press in mid-air holds a thing well away from that place,** as the first reading says. A sofa
  that was stopped 0.25 s after its toss went 1.9 m from it, and settled 1.3 m under it.
- **A thin patch may drop what's waiting.** In Thin patches, a sofa with a rider at (6.75, 3.63) came
  down after 52 s, and pinned the rider.

### What else I tried, and found nothing in

- Each kind of thing tossed at, dropped on and following each other kind while it waited, a second
  rider, a press as a toss lands, and long waits in School trip and while bouncing.
- 100 runs of random tosses, drags, waits and turnouts. I checked the proved rules on spots, reach,
  helpers, walls, eight things and starting a wait after every tick. With every wait ended and the
  crowd refilled, all that was left after 90 s was grounded, pinned or short of helpers.
- The gaps that README.md names: 300 hard throws at the stage left nothing inside it, 40 piles of
  eight surfers all arrived, and so did 40 surfers who were dropped from 4 m at the crowd's sides.
- In Chromium: keys while the help is open, opening the help or moving to a select during a drag by
  keys, and three phone sizes. At 320 wide, the side buttons overlap the "Made it" label.

I didn't listen to the music, or try another browser.
