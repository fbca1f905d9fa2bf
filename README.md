# The Aphid Dairy

The Aphid Dairy is a four-minute game for the browser, drawn on a 2D canvas. Ants milk aphids on a
growing plant, and you have from May to the first day of fall to fill their nest with honeydew. The ants
take no orders, so all that you can do is lay scent for them to follow.

It's written in Stet, whose pages are experimental, and it has been tried only in Chromium.

## Run it and play

You need Stet, and Node 22.15 or later. This is a whole season with one move in it.

1. Run `stet run --watch` in this folder.
2. Open http://127.0.0.1:8080/?plant=1.
3. Drag from the five aphids on the trunk's left branch to the right-hand tip above them, as the blue
   arrows show. That starts the season, and the ants carry three of the aphids there.
4. Make no other move. Wait four minutes, or press "Double speed" and wait two.
5. The report reads "110 drops stored by fall", and says that the ants would have stored 55 by themselves.

To do better, use all three of your moves.

- **Dab** a branch to draw ants that way. Click it, or sweep up a whole route.
- **Carry** aphids to a better shoot. Drag from a herd to the shoot, or click one and then the other.
- **Guard** a herd from a ladybug. Click the herd to pick it, and press "Guard".

On the keyboard, the arrows choose a shoot, D dabs, C carries, G guards and P pauses. There are 999 plants,
and the number in the address picks one.

## What is proved and what is only tested

The three rules of the brief are proved for every plant. An ant chooses at each fork from the local scent
and its own random draw, sap that's taken low on a stem is unavailable above it, and a drop counts only
when an ant has carried it to the nest. It's also proved that your moves lay scent and touch no creature,
that no aphid is eaten beside a guard, that the last call only brings drops home, and that the spaces
found for labels never overlap.

Growth, wilting, breeding, hatching, most of what ladybugs do, where carried aphids end up and the
gestures are only tested. So is all that the page shows: the tests read back its figures and sample its
canvas. The lettering on the plant and the passing effects were only checked by eye, and nobody has
listened to the sound.

`stet prove` checks the proofs, and `stet test --scripts` runs the tests, which need Chromium.

All the proofs have three limits.

- They count time in ticks. It's only tested that the page plays thirty ticks a second, that it waits for
  the last call, and that the gauges, the report and your best give the right figures.
- They share numbers and small helpers with the code, such as a dab's strength, a shoot's length and when
  fall comes. Only tests check those.
- They don't rule out a panic.

## The rules

Each subject below gives its rules, including those that the brief is silent on, and then how they're
checked. Nothing is proved unless it says so, and "every tick" means every tick before fall.

### Ants and forks

An ant with a drop goes downhill at a fork. Any other ant chooses from the milking or carrying scent there
and from seeded chance, and nothing else counts, not even alarm. The ring on each branch shows the share
of climbing ants that take it.

- It's proved that ants choose in that way at every tick, and that no move or event changes the draws to
  come. Each ant but a guard walks on unless it's resting, fighting a ladybug beside it, or handling a
  load. It turns back only at a tip, in the nest, on picking something up, or on a shoot where it may put
  its aphid down (ant.stet, colony.stet, game.stet).
- It's proved of one ant's turn that it's the same whatever herds and ladybugs are on other shoots, and
  whatever the scent is beyond the fork ahead (chores.stet).
- It's proved that neither way is ever closed, and that the one with more scent gets at least half the
  ants, or 54% if it leads by a tenth of the strongest scent. Adding scent never lowers the odds of the
  left branch going up, or of the way downhill (scent.stet). For a fork's other way, that's only tested.
- It's only tested, at each tick of three seasons, that the draws come from the plant's seed, and that in
  a whole tick nothing far off changes what the ants do.

### Sap and herds

Each herd drinks its fill or all the sap that reaches it, and the two branches above share what's left.
So a tip feeds four aphids, wilts under five, and feeds fewer if a herd sits below it. Fresh shoots yield
six times what woody ones do. Aphids fly off a dry or wilted shoot, and if the plant loses them all, one
arrives to start again.

- What each herd drinks and passes on is proved, and so is that the herds never drink more than the roots
  give (plant.stet, pasture.stet). On one shoot, an aphid gets only what those below it leave (sap.stet).
- It's proved of every tick that a drop swells by just its own aphid's sap times the shoot's sweetness,
  and that an aphid that's born or flies in has none. The two herds that you start with have drops
  already. A herd starts by itself only when no aphid is left (game.stet).
- How much the roots give, and how a fork splits its sap, are only tested, against a plain model on plants
  of all sizes.

### Drops and the store

A drop counts only when an ant has carried it all the way to the nest. An unmilked drop falls in the end,
and an ant that meets a ladybug spills its drop to fight. Every eighth drop hatches a worker, up to fifty.

- It's proved of every tick, and of the last call, that the store gains exactly one drop for each ant that
  stands in the nest with one. An ant moves at most a stride along joined stems, and the ants pick up no
  more drops than the herds lose. The store and the ants start with no drops, and every drop that's milked
  is stored, spilled or still being carried (colony.stet, game.stet).
- That an ant's drop comes from the herd that it stands in is proved of one ant's turn, and tested of a
  whole tick. It's only tested that ants do find drops and get home with them.

### Scent and dabs

You hold ten dabs, and get one back each second. You can lay scent while paused, but get no dabs back.
Dabbing a branch costs one, and a sweep straight up or down the plant dabs every branch between, however
quick it is. The trunk takes no dab, since all the ants climb it.

All scent fades. But an ant that brings a drop home scents its whole route, so old routes keep their ants
long after they've stopped paying.

- It's proved of each of the three moves when it's accepted and what it costs. It changes nothing but the
  scent on its shoot or route, the dabs left and the count of alarms, and a refused move changes nothing
  at all (game.stet). The compiler checks that a move is made only through the functions for the pointer,
  the keys and the "Guard" button (app.stet).
- It's proved of every tick that a shoot gains scent only as an ant carries a drop off it, and that all
  its scents then fade. Where no ant has a drop, any scent that isn't gone gets weaker.

### Carrying

A carrying trail is blue, and costs two dabs. Ants that come by take up to three aphids along it. A
carrier that loses its trail, or finds the shoot full at six, puts its aphid on another tip. A shoot holds
only its newest trail, so one that's laid through a waiting herd calls off that herd's move.

A new trail doesn't rub out an older one where they part, since old scent that misleads is the heart of
the game. Carriers smell both there, and some go the old way, so the caption warns you. With a herd picked,
and the pointer or the arrows on another shoot that isn't full, it takes the trail as if it were laid now,
and multiplies a carrier's odds of keeping to it at each fork. If that's under 90% it gives the figure, to
the nearest whole number, as the scent fades.

A finger can't point first, so the warning also stays for three seconds of real time after such a trail is
laid, with the figure as it was then. A refusal, picking a herd, fall or a new season ends it.

- It's proved that carrying neither loses an aphid nor makes one (colony.stet). It's only tested which
  route a trail takes, and that it points the right way along it.
- It's proved that the warning's odds at each fork are a carrier's true chance, with the scent as it is
  now (ant.stet), and the compiler checks that working out a warning can't change the season. The choice
  of forks, the rounding and the line at 90% are only tested, against carriers that walk with every draw.

### Ladybugs and guards

A ladybug never gets full. It takes 120 bites to drive one off, and a guard's bite counts five. Once its
shoot is bare, it flies for six seconds to a herd that has no ladybug, keeping the bites that it has
taken. If there's no such herd it leaves, and doesn't count as driven off. Its meal starts over when a
guard comes, or when it flies on.

Guarding a herd costs three dabs, and lays orange alarm on its shoot, even if that's the trunk. The alarm
fades evenly over 20 seconds. Laid again, it lasts the full 20 seconds, keeps its guards, and counts in
"Alarms laid". The "Guard" button needs a picked herd, while G falls back on the shoot that the pointer or
the arrows are on. Fall, and then too few dabs, are given as the reason for a refusal before any other.

Up to three empty ants on that shoot stand guard until the alarm is gone, and no ladybug eats there
meanwhile. You may have to dab them to it. An ant becomes a guard at the next tick, even if it's resting or
fighting, so none does while you're paused. If more than three could, the oldest do, and the nest counts
as part of the trunk. A guard stands at the top aphid, or at the lowest seat if the herd has gone, and goes
to meet a ladybug that has landed on its shoot.

- It's proved of every tick that a herd loses no aphid to a ladybug if its shoot has a guard as the tick
  begins or ends. Its aphids can still be carried away, or fly off hungry (game.stet). It's proved of one
  ladybug's turn that under guard its meal starts over (ladybug.stet).
- It's proved that after every tick and every move, no shoot has more than three guards, or any once its
  alarm is gone. No guard carries anything, or leaves its duty or its shoot while there's alarm, and alarm
  lasts its 20 seconds unless fall stops the clock (colony.stet, game.stet).
- It's proved of the step that picks guards that it picks each empty ant on a shoot with alarm, unless
  that shoot has three, and no other ant (colony.stet). It's only tested that such an ant stays a guard
  past that first tick, that it gets to its post, and how often and how hard it bites.

### Fall and the last call

At fall there's a last call, which lasts while any ant has a drop, and for six seconds of play at most.
Each of those ants finishes picking its drop up, walks home past any ladybug without laying scent, and
stays in the nest. Everything else stands still: no other ant stirs or hatches, nothing is milked, spilled
or eaten, no scent fades and no dab comes back. Passing effects end at fall too, though a drop that comes
in still makes its ripple.

A drop that gets home in time counts in September, and in the total that's "stored by fall". The report
lists any other under "Drops that didn't get home in time".

From fall on, no trouble is named and every move is refused. A click on the plant, D, C and G all say "The
season is over." for the usual three seconds, whether or not the arrows are on a shoot. No herd can be
picked, but you can still look at shoots.

- It's proved how long the last call lasts, that in each of its ticks the ants with drops go home at the
  usual stride and nothing else in the game stirs, and that its count of drops is just what the store
  gains. No move is accepted from fall on, and once the last call has ended nothing changes (colony.stet,
  game.stet).
- September's bar and the reason that's given for a refusal are only tested.

### The report and your best

The report opens when the last call ends. For two seconds of real time, no click or tap closes it or works
its buttons, and nor does a press that began by then, however late it's released. The keys work at any
time, and a report that's reopened by "Harvest" answers at once. With no moves, your harvest is the
report's figure for ants left to themselves.

The browser keeps your best harvest. A season under way isn't saved, so the browser asks before you leave
one. A season that's given up doesn't count, even during the last call.

### The caption's advice

Advice on a ladybug goes when its label does, and other advice stays for four seconds. While no aphid is
left, the caption says so in place of any advice, and an aphid that's being carried still counts. Whatever
comes before advice, such as a refusal, a pause or the last call, comes before this too.

- It's proved that the advice says that no aphids are left just when that's so. Otherwise it gives the
  trouble's remedy, or says that all is well if it's given no trouble (advice.stet). It's only tested that
  the caption shows that advice, and what comes before it.

### Labels on the plant

There are three kinds of label: lessons, odds and troubles. They're all whole on the canvas and below the
gauges, and they never overlap. A lesson or a trouble covers no ring and no aphid, whether that's in a herd,
carried or flying off.

The first screen has three lessons, and each has a line to what it teaches.

A fork's odds are two percentages that stand by their own branches, where they may cover a ring or an
aphid, and they stay after a finger lifts. At the canvas's edge they slide in, with lines to their rings if
that's far. The lessons leave them room, and a trouble makes way for them.

The three worst troubles are named. Each label stands near its herd, with a line to it if it isn't beside
it, and keeps its place by the plant while that's clear. A lesser one may be left out for want of room, but
the worst never is. A herd with a ladybug on it or bound for it is labeled "Ladybug!", or "Needs guards" if
it has alarm. Once it has a guard, only its other troubles are named.

- It's proved of every frame that the spaces found for labels are on the canvas, below a strip that's left
  for the gauges, and clear of one another (labels.stet). A space overlaps no area that's listed to be kept
  in sight, and a label gets its first choice of place whenever that's clear (room.stet).
- The rest is only tested, through whole seasons on many plants and canvases, and for the lessons on every
  plant. That includes that a label finds room and fits in its space, that the list has every ring and
  aphid, and that a trouble's first choice is the place that it had.

## Limits

The page is made for any window of at least 360 by 640 or 844 by 390 CSS pixels, by mouse or touch. There
no gauge or instruction is cut off or printed over another, though the side panel and the report may
scroll. That, and that the gauges keep to their strip, is only tested, in sixteen windows (fit.tests).
These four limits stay:

- In a smaller window, parts of the page may overlap, and the plant may be too small to play on.
- In high contrast mode, the meters and the report's bars are blank, and the legend's colors look alike.
- A tap that slides onto the next ring is a sweep, and dabs both.
- "New plant" can drop to a second row of buttons, and the others then shift. It does on "Pause" in a
  window of 1280 by 800 whose scroll bars take up room.

## The code

The rules are in site/src/rules, which knows nothing of the page. The page can change a season only by its
three moves and by `Game.advance`, which plays one tick, so begin with those four in game.stet.

In site/src, play.stet holds the season and runs its clock, and instant.stet says what stands still at
fall. hand.stet has the gestures, and stage.stet has the canvas. art/ draws, and places.stet tells both the
drawing and the pointer where things are. In art/, labels.stet lists a frame's labels, obstacles.stet lists
what they mustn't cover, and room.stet finds them places.

A test is filed beside the code that it checks, or else under its subject. helpers.tests drives the page,
and rules/players.tests plays a game on. rules/recordings.tests has seasons as they were once recorded, to
show when a change alters play. test/tap.mjs takes pictures to see that a tap doesn't tint the canvas.

The page uses Stet's look, icons, dialog, tooltips and shortcuts. It leaves out extra/zoomable, because a
drag on the plant is already a move, and toasts, because advice comes every few seconds and one line under
the plant covers nothing.
