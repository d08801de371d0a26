# Reviews

## 2027-01-09, of d5c3a10

Three bugs, all in Wait here. Each is in the sold-out crowd when it isn't bouncing. A place is meters
from the back, and then from the side. `luck` is the throw that's given to `tossing.toss`, which the
page picks at random.

### 1. A mattress that lands on a waiting mattress stays there, and both end up at the wall

- **Input:** press `x`, then `2`. Press `w` 1 s later, and `2` again 1 s after that. It happened for
  10 of 60 random pairs of throws, and in Chromium on the 14th try. A luck of 0 for both always
  gives it.
- **Right answer:** the second mattress reaches the stage, and the first is brought back to its
  place. The ticket has "A thing only waits if I asked for that thing to wait" and "the others go on
  as usual", and README.md's third reading says the same.
- **What it did:** the first was stopped at (2.63, 3.25). Within 10 s the crowd had carried both to
  the side wall, at (2.62, -0.04), 3.3 m away. Ten minutes later they were still there, and "Made
  it" was 0. The top one's news was "The air mattress is on top of the pile.", with the button off,
  and the other's was "The air mattress is waiting here." Ending the first one's wait sent both on.

### 2. A ride that waits near the stage loses its rider, and can be carried off and onto the stage

- **Input:** toss in a sofa with a luck of 0.8, and a surfer 2 s later. Press `w` 12.45 s after the
  first toss, when the surfer is riding and the sofa is at (11.90, 4.15), half a meter short of the
  stage.
- **Right answer:** both wait and "Made it" stays 0, as in the ticket's third case, and the sofa
  keeps within half a meter. Nothing else is in the hall to knock it, and README.md only excuses a
  thing that's within about 10 cm of the stage.
- **What it did:** the sofa went 2.2 m, mostly sideways, and was on the stage 11 s after the press.
  Its wait ended, and "Made it" was 2.
- **How often:** I tried 168 one-minute waits of a sofa or a mattress with a rider, 40 to 80 cm short
  of the stage. In 96, "Made it" went up. In 19 the ride strayed over half a meter, and in 2 of
  those it reached the stage. In Chromium, one of three sofas lost its rider this way. Rides that
  were stopped 1.1 m or more from the stage kept their riders and their places.

### 3. A surfer who's stopped just after being helped up waits over half a meter too high

This one is small, and needs a press within about 0.2 s of the end of the lift.

- **Input:** lay a surfer on the floor at (5, 3.25), and press `w` as soon as the help is over.
- **Right answer:** their center keeps within half a meter of where it was, "in every direction".
  They're in the crowd's hands, so the reading on mid-air doesn't apply.
- **What it did:** they were stopped 1.50 m up, rose by as much as 0.72 m, and were still 2.16 m up
  20 s later. It was much the same at 3 m and 8 m from the back.

### For the owner to decide

- **After you use a select, `w` doesn't make anything wait.** With the focus on Camera, it picks
  "Whole hall", and the thing goes on. The other letter keys are lost too, and the help doesn't say
  so.
- **A thing that's taken off the stage stays in "Made it" while the crowd holds it up.** Drag a surfer
  back from the stage and have them wait, and it still says 1, even after Clear the hall. README.md
  only says that one who falls off comes out of the count.
- **A press in mid-air holds a thing well away from that place,** as the first reading says. A sofa
  that was stopped 0.25 s after its toss went 1.9 m from it, and settled 1.3 m under it.
- **A thin patch may drop what's waiting.** In Thin patches, a sofa with a rider at (6.75, 3.63) came
  down after 52 s, and pinned the rider.

### What else I tried, and found nothing in

- Each kind of thing tossed at, dropped on and following each other kind while it waited, a second
  rider, a press as a toss lands, and long waits in School trip and while bouncing.
- 100 runs of random tosses, drags, waits and turnouts. I checked the proved rules on spots, reach,
  helpers, walls, eight things and starting a wait after every tick. With every wait ended and the
  crowd refilled, all that was left after 90 s was grounded, pinned or short of helpers.
- The gaps that README.md names: 300 hard throws at the stage left nothing inside it, 40 piles of
  eight surfers all arrived, and so did 40 surfers who were dropped from 4 m at the crowd's sides.
- In Chromium: keys while the help is open, opening the help or moving to a select during a drag by
  keys, and three phone sizes. At 320 wide, the side buttons overlap the "Made it" label.

I didn't listen to the music, or try another browser.

## 2027-01-09, of 1009a47

A second review of the same code, which looks where the one above didn't. It found two more bugs.
Places and `luck` are as above.

### 1. A surfer who lands hard on a mattress can get stuck in it

- **Input:** drag a mattress to the far side, at (5, 5.6), and have it wait. Toss a surfer onto it.
  Drag the surfer to the top of the picture, right above it, and let go. Then lift them with Shift
  and the up arrow. It happened in 16 of 120 tries, and in 2 of 8 in Chromium. In the middle of the
  crowd it happened in 4 of 160.
- **Right answer:** the surfer comes off, and the mattress stays on the crowd. README.md also says
  that a surfer on a grounded mattress "lets go of it and is lifted off", and that "the crowd doesn't
  pick up mattresses or sofas".
- **What it did:** the mattress went up too, and hung from the surfer with "Hands on" at 0. All 16
  were still hanging a minute later. Shaking the surfer hard freed them.
- **On the floor, it defeats Help up.** I dropped 60 surfers flat from 5 or 6.4 m onto a mattress in
  a hole, and then filled the crowd in. In 18, the helpers raised the mattress with the surfer. Ten
  of those mattresses were carried to the stage and counted, and seven of the surfers were still
  down after a minute. It never happened from 3.6 m or less, or with a sofa.
- **It needs neither a drag nor a wait.** In the sold-out crowd, press `2 2 1 1 1 2 1 1`, 0.15 s
  apart, with lucks of 0.27, 0.08, 0.27, 0.89, 0.84, 0.33, 0.81 and -0.88. The seventh thing, a
  surfer, ends up stuck in the sixth, and 16 lifts in four minutes all failed. That's rare: 2 of 80
  such bursts left a surfer like that after two minutes, and none of 160 slower ones.

### 2. `w` can start or end the wait of a thing that the news isn't about

This one is small, and needs a press just after a thing is cleared from the stage.

- **Input:** open the page, press `3` after 8 s, and then `n` to follow the surfer. Press `w` as the
  surfer vanishes from the stage, while the news is still "The surfer made it to the stage!"
- **Right answer:** nothing happens. The button "acts on the thing that the news is about", it does
  nothing for a thing on the stage, and "a thing only waits if I asked for that thing to wait".
- **What it did:** in Chromium, the sofa began to wait. If the sofa was waiting already, the button
  came on under the news of the surfer, and the press sent the sofa on. The news was behind the
  button for up to 0.15 s in my runs, and 0.6 s in slow motion.

### For the owner to decide

- **A tossed surfer ignores an empty ride in the last 2 m before the stage, even one that's
  waiting.** Press `3`, `w` 11 s later, and then `1`. The surfer goes in at the back and passes the
  sofa by. README.md says that they aim for one "if one is being carried".
- **At the very edge of a sold-out crowd, a wait can fail.** I dragged 240 things to the back or the
  side, and pressed 0.4 s after letting go. Three surfers came down and lost their waits, and three
  more things strayed 0.6 to 1 m. All six were within about half a meter of a side. README.md
  excuses the edge for catching a thing, but not for holding it.
- **On a small phone that's on its side, the picture is cramped.** At 667 by 375 the controls take
  three rows, and the figures and Wait here lie over the middle of the crowd.

### What else I tried, and found nothing in

- Each kind in each turnout, still and bouncing, 400 presses on the crowd and the stage, 540 things
  set down about the stage's edge, and 240 tosses with a thinned front row. Everything arrived and
  was counted once, or lay where there were too few people to help.
- 320 fallen surfers, half of them near the stage, among adults and children, still and bouncing,
  and 96 under or beside a waiting thing. All were helped up and arrived.
- Two to eight waits at once, ten-minute waits with a rider, waits after bouncing stops, and whether
  a rider stays "riding" on every tick of a bounce. 200 wild drags bent no sofa or mattress for good.
- Proved rules that the first review didn't try, on every tick of 20 random runs: free fall, that
  only fresh arms take spots, when help may start, and what a ninth thing replaces.
- In Chromium: a capital `W`, keys after the help closes, a drag that ends over the controls, a
  change of camera, a resize and a pause during a drag, and a brush held by touch.

I didn't listen to the music, or try another browser.
