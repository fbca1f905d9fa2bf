# The Aphid Dairy

A four-minute game on a 2D canvas. Ants milk aphids on a growing plant, and you have from May to the
first day of fall to fill their nest with honeydew. They take no orders. All you can do is lay scent.

It's written in Stet, whose pages are experimental. This one has been tried only in Chromium.

    stet run --watch       # serves it at http://127.0.0.1:8080 (needs Node 22.15 or later)
    stet test --scripts    # the page's tests need Chromium
    stet prove

## Limits

The page is made for any window of at least 360 by 640 or 844 by 390 CSS pixels, by mouse or touch. There
no lesson, label, gauge or instruction is cut off or printed over another, though the side panel and the
report may scroll. These three limits stay:

- In a smaller window, parts of the page may overlap, and the plant may be too small to play on.
- In high contrast mode, the meters and the report's bars are blank, and the legend's colors look alike.
- A tap that slides onto the next ring is a sweep, and dabs both.

## How to play

- **Dab.** Click a branch, or sweep up a whole route, to draw ants that way. The ring on each branch
  shows the share of climbing ants that take it. You hold ten dabs, and get one back each second.
- **Carry.** Drag from a herd to another shoot, or click one and then the other. That lays a blue
  trail for two dabs, and ants that come by take up to three aphids along it.
- **Guard.** Pick a herd and press "Guard". That lays orange alarm scent on its shoot for three dabs,
  which fades evenly over 20 seconds. Up to three empty ants on that shoot stand guard until it's gone,
  and no ladybug eats there meanwhile. Alarm draws no ant at a fork, so you still have to dab them to it.

An ant that brings a drop home scents its whole route, so old routes keep their ants long after
they've stopped paying. Fresh shoots yield six times what woody ones do. A tip feeds four aphids,
wilts under five, and feeds fewer if a herd sits below it. Every eighth drop hatches a worker, up to
fifty.

A ladybug never gets full. It takes 120 bites to drive one off, and a guard's bite counts five. Once its
shoot is bare it flies for six seconds to a herd that has no ladybug, keeping the bites that it has
taken. If there's no such herd it leaves, and doesn't count as driven off.

At fall there's a last call. The ants that have a drop walk on home, past any ladybug and laying no
scent, while everything else stands still and every move is refused. The report opens when the last of
them is in, or after six seconds of play. What they bring in counts like any other drop, in September.

The arrows, D, C and G play it from the keyboard, and P pauses. There are 999 plants, and an address
such as `?plant=42` picks one. The browser keeps your best harvest.

## The rules, and what's proved

The rules are in site/src/rules, which knows nothing of the page. The page can change a season only by
its three moves and by `Game.advance`, which plays one tick, so begin with the claims on those four in
game.stet. They hold on every shoot of any plant. Below, "every tick" means every tick before fall,
unless the last call is named.

All the proofs have these limits:
- They count time in ticks, and say nothing of what the page shows. It's only tested that the page plays
  thirty ticks a second, that it waits for the last call, and that the gauges, the report and your best
  give the right figures.
- They share numbers and small helpers with the code, such as a dab's strength, a shoot's length and
  when the season ends, which only tests check.
- They don't rule out a panic.

**An ant chooses at each fork from the local scent and seeded chance alone.**
- Proved of every tick: at a fork, an ant with a drop goes downhill. Any other goes by its own random
  draw and the milking or carrying scent there, and nothing else counts, not even alarm (ant.stet,
  colony.stet). No move, and nothing that happens, changes the draws to come (game.stet).
- Proved of every tick: each ant but a guard walks on, unless it's resting, fighting a ladybug beside
  it, or picking up or putting down a load. It turns back only at a tip, in the nest, on picking something
  up, or on a shoot where it may put its aphid down.
- Proved of one ant's turn: it does the same whatever herds and ladybugs are on other shoots, and
  whatever the scent is beyond the fork ahead (chores.stet).
- Proved of the odds: neither way is ever closed, and the one with more scent gets at least half the
  ants. If it leads by a tenth of the strongest scent, it gets at least 54% (scent.stet).
- Adding scent to a way never lowers its odds. That's proved for the left branch going up, and for the
  way downhill. For a fork's other way it rests on the formula for the odds, which is only tested.
- Only tested, at each tick of three seasons: that the draws come from the plant's seed, and that in a
  whole tick nothing far off changes what the ants do.

**Sap taken low on a stem is unavailable above it.**
- Proved of the game's own herds: each drinks its fill or all that reaches it, the two branches above
  share exactly what's left, and together they never drink more than the roots give (plant.stet,
  pasture.stet). On one shoot, an aphid gets only what those below it leave (sap.stet).
- Proved of every tick: a drop swells by just its own aphid's sap times the shoot's sweetness, and an
  aphid that's born or flies in has none. The two herds that you start with have drops already.
- Only tested, against a plain model on plants of all sizes: how much the roots give, and how a fork
  splits its sap.

**A drop counts only when an ant has carried it all the way to the nest.**
- Proved of every tick, and of the last call: the store gains exactly one drop for each ant that stands
  in the nest with one. An ant moves at most a stride along joined stems, and the ants pick up no more
  drops than the herds lose. The store and the ants start with no drops, and every drop milked is
  stored, spilled or still being carried (colony.stet, game.stet).
- Proved of one ant's turn, and tested of a whole tick: its drop comes from the herd that it stands in.
- Only tested: that ants do find drops and get home with them.

**Nothing is milked, spilled or eaten during the last call.**
- Proved of each of its ticks: an ant with a drop finishes picking it up, walks down toward the nest at
  the usual stride whatever is in its way, or stores it there. No other ant stirs and none hatches. The
  plant, the herds, the ladybugs, the scent, the date and the dabs stay as they are (colony.stet,
  game.stet).
- Proved too: it lasts while an ant has a drop, for six seconds at most, and its count of drops is just
  what the store gains in it. No move is accepted from fall on, and once it has ended nothing changes.
- Only tested: that its drops go in September's bar, the reason that's given for a refusal, and that
  with no moves your harvest is the report's figure for ants left to themselves.

**Up to fall, a season plays as it did before there was a last call.**
- Only tested, against a recording of ten plants, left alone and guarded.

**The player has only scent, and it fades.**
- Proved of each move: when it's accepted, and what it costs. It changes nothing but the scent on its
  shoot or route, the dabs left and the count of alarms, and a refused move changes nothing at all
  (game.stet). The compiler checks that a move is made only through the functions for the pointer, the
  keys and the "Guard" button (app.stet).
- Proved of every tick: a shoot gains scent only as an ant carries a drop off it, and then all its
  scents fade. Where no ant has a drop, any scent that isn't gone gets weaker.
- Only tested: which route a carrying trail takes, and that it points the right way along it.

**No aphid is eaten on a shoot that has a guard.**
- Proved of every tick: a herd loses no aphid to a ladybug if its shoot has a guard as the tick begins
  or ends. Its aphids can still be carried away, or fly off hungry (game.stet).
- Proved of one ladybug's turn: under guard, its meal goes back to the start (ladybug.stet).

**A shoot never has more than three guards, or any once its alarm is gone.**
- Proved after every tick and every move (colony.stet, game.stet). It's also proved that no guard
  carries anything, that alarm lasts 20 seconds unless fall stops the clock, and that a guard stays on
  duty on its shoot until the alarm is gone.
- Proved of the step that picks guards: each empty ant on a shoot with alarm is picked unless that shoot
  has three, and no other ant is (colony.stet).
- Only tested: that an ant that's picked does stay on as a guard past that first tick, that it gets to
  its post, and how often and how hard it bites.

**With no alarm, a season plays as it did before there were guards, until the first ladybug lands.**
- Only tested, against a recording of forty plants, tended and untended.

It's also proved that carrying neither loses an aphid nor makes one, and that a herd starts by itself
only when no aphid is left.

**No lesson, label, gauge or instruction is cut off or printed over another.**
- Proved of every frame: the spaces that are found for the lessons, the odds and the troubles are on the
  canvas, below a strip that's left for the gauges, and clear of one another (art/labels.stet).
- Only tested, through whole seasons on many plants and canvases: that a label fits in its space, that
  the worst trouble and both percentages always find room, and that each percentage is by its own branch.
  That all three lessons find room and keep their lines is tested on every plant.
- Only tested, in fifteen windows by mouse and by touch: that the gauges are whole and keep to their
  strip, and that the caption and the parts of the side panel fit (fit.tests).

**A lesson or a trouble label never hides a ring or an aphid.**
- Proved: the space that's found for a label overlaps no area that's listed to be kept in sight, and a
  label that's given a place to hold stays there while it's clear (art/room.stet).
- Only tested, on many plants and canvases: that the list has every ring and aphid, and that a trouble
  label holds its place and stays near its herd as the plant grows.

**The caption never says that all is well when no aphid is left.**
- Proved of the choice of advice: it says that no aphids are left just when no herd has one and no ant is
  carrying one. Otherwise it gives the trouble's remedy, or says that all is well if it's given no trouble
  (advice.stet).
- Only tested: that the caption shows that advice, and what comes before it.

**The warning gives the odds that carriers really go by, and looking at it changes nothing.**
- Proved of each fork: the odds used are a carrier's true chance of keeping to the trail there, with the
  scent as it is now (ant.stet). The compiler checks that working out a warning can't change the season.
- Only tested, against carriers that walk with every draw: that the right forks are multiplied, the
  rounding, and the line at 90%.

Growth, wilting, breeding, hatching, the rest of what ladybugs do, where carried aphids end up and the
gestures are only tested. game.tests also has the recorded tallies of six seasons, to show when a change
alters play. The page tests read back the figures and sample the canvas, and test/tap.mjs takes pictures
to see that a tap doesn't tint it. The lettering on the plant and the passing effects were only checked
by eye, and nobody has listened to the sound.

## Where the brief is silent

- An ant with a drop has no choice to make at a fork. It goes downhill.
- Aphids are carried by ants, along a second scent that fades too. A carrier that loses its trail, or
  finds the shoot full at six, puts its aphid on another tip. A shoot holds one trail, the newest,
  so one that's laid through a waiting herd calls off that herd's move.
- A new trail doesn't rub out an older one where they part, since old scent that misleads is the heart
  of the game. Carriers smell both there, and some go the old way.
- So the caption warns you. With a herd picked, and the pointer or the arrows on another shoot that
  isn't full, it takes the trail as if it were laid now, and multiplies a carrier's odds of keeping to it
  at each fork. If that's under 90% it gives the figure, to the nearest whole number, as the scent fades.
- A finger can't point first, so the warning also stays for three seconds of real time after such a
  trail is laid, with the figure as it was then. A refusal, picking a herd, fall or a new season ends it.
- A season under way isn't saved. It lasts four minutes and its last call, and the browser asks before
  you leave one. If it's given up, even during the last call, it doesn't count.
- A drop that's still on its way when the last call's six seconds are up doesn't count, since it hasn't
  reached the nest. The report has it under "Drops that didn't get home in time". Its total, "stored by
  fall", takes in those that did.
- An ant that's still picking up its drop at fall finishes that first. One that's in stays in the nest.
- During the last call no scent fades, no dab comes back and no trouble is named.
- From fall on, a click on the plant, D, C and G all say "The season is over." for the usual three
  seconds, whether or not the arrows are on a shoot. No herd is picked, but you can still look at shoots.
- Passing effects, such as a falling drop, end at fall. A drop that comes in still makes its ripple.
- An unmilked drop falls in the end, and an ant that meets a ladybug spills its drop to fight.
- Aphids fly off a dry or wilted shoot. If the plant loses them all, one arrives to start again, and
  until then the caption says so in place of any advice. An aphid that's being carried still counts.
  Whatever comes before advice, such as a refusal, a pause or the last call, comes before this too.
- You can lay scent while paused, but get no dabs back. The trunk takes no dab, as all ants climb it,
  but it does take alarm.
- The "Guard" button needs a picked herd. Only G falls back on the shoot that the pointer or the arrows
  are on. Fall, and then too few dabs, are given as the reason for a refusal before any other.
- Alarm that's laid again lasts the full 20 seconds, keeps its guards, and counts in "Alarms laid".
- An empty ant becomes a guard at the next tick, even if it's resting or fighting, so none does while
  you're paused. If more than three could, the oldest do. The nest counts as part of the trunk.
- A guard stands at the top aphid, or at the lowest seat if the herd has gone, and goes to meet a ladybug
  that has landed on its shoot. A ladybug's meal starts over when a guard comes, or when it flies on.
- A herd with a ladybug on it or bound for it is labeled "Ladybug!", or "Needs guards" if it has alarm.
  With a guard, only its other troubles are named. Advice on a ladybug goes when its label does,
  where other advice stays for four seconds.
- A sweep straight up or down the plant dabs every branch between, however quick it is.
- The three worst troubles are named on the plant. A label covers no ring, no other trouble label and no
  aphid, whether that's in a herd, carried or flying off. It stays on the canvas and below the gauges.
- A label stands near its herd, with a line to it if it isn't beside it, and keeps its place by the plant
  while that's clear. A lesser one may be left out for want of room, but the worst never is.
- Lessons, odds and trouble labels never overlap. The first screen's three lessons are whole on the
  canvas, below the gauges and clear of rings and aphids, and each has a line to what it teaches.
- A fork's two percentages stand by their own branches, where they may cover a ring or an aphid, and stay
  after a finger lifts. At the canvas's edge they slide in, with lines to their rings if that's far. A
  trouble label makes way for them, and the lessons leave them room.
- For two seconds of real time after the report opens by itself, no click or tap closes it or works its
  buttons, and nor does a press that began by then, however late it's released. The keys work at any
  time, and a report that's reopened by "Harvest" answers at once.

## The code

In site/src, play.stet holds the season and its clock, hand.stet the gestures, and stage.stet the
canvas. art/ draws, and places.stet tells both the drawing and the pointer where things are.
art/labels.stet lists the words on the canvas and what each mustn't cover, and art/room.stet finds them
places.

The page uses Stet's look, icons, dialog, tooltips and shortcuts. It leaves out extra/zoomable,
because a drag on the plant is already a move, and toasts, because advice comes every few seconds and
one line under the plant covers nothing.
