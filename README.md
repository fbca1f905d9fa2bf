# The Aphid Dairy

A four-minute game on a 2D canvas. Ants milk aphids on a growing plant, and you have from May to the
first day of fall to fill their nest with honeydew. They take no orders. All you can do is lay scent.

It's written in Stet, whose pages are experimental. This one has been tried only in Chromium.

    stet run --watch    # serves it at http://127.0.0.1:8080 (needs Node 22.15 or later)
    stet test           # the page's tests need Chromium
    stet prove

## How to play

- **Dab.** Click a branch, or sweep up a whole route, to draw ants that way. The ring on each branch
  shows the share of climbing ants that take it. You hold ten dabs, and get one back each second.
- **Carry.** Drag from a herd to another shoot, or click one and then the other. That lays a blue
  trail for two dabs, and ants that come by take up to three aphids along it.

An ant that brings a drop home scents its whole route, so old routes keep their ants long after
they've stopped paying. Fresh shoots yield six times what woody ones do. A tip feeds four aphids,
wilts under five, and feeds fewer if a herd sits below it. Ladybugs eat aphids until enough ants
come to bite them. Every eighth drop hatches a worker, up to fifty.

The arrows, D and C play it from the keyboard, and P pauses. There are 999 plants, and an address
such as `?plant=42` picks one. The browser keeps your best harvest, but not a season under way.

## The rules, and what's proved

The rules are in site/src/rules, which knows nothing of the page. The proofs are about calls that
return, so they don't rule out a panic.

**An ant chooses at each fork from the local scent and seeded chance alone.**
- Proved: with the same luck, an ant goes the same way on any two plants of the same shape that
  smell the same at the fork ahead, and nothing else that an ant does takes it through a fork
  (ant.stet, chores.stet). The odds never close a way, and more scent never lowers them (scent.stet).
- Only tested: that an ant goes by those odds and heeds the right scent, and that the same seed and
  moves give the same season.

**Sap taken low on a stem is unavailable above it.**
- Proved: a herd drinks its fill or all that reaches it, the two branches above share exactly what's
  left, and the herds together never drink more than the roots give. On one shoot, an aphid gets only
  what those below it leave (sap.stet).
- Only tested: how a fork splits its sap, and that each herd's drops are made from its own share.

**A drop counts only when an ant has carried it all the way to the nest.**
- Proved: the store starts empty, and each tick adds exactly one drop for each ant that stands in the
  nest with one, until fall. An ant gets a drop only by taking a ripe one from the herd on its shoot,
  and moves at most a stride at a time along joined stems. Every drop milked is stored, spilled or
  still being carried (chores.stet, colony.stet, game.stet).
- Only tested: that ants do find drops and get home with them.

**The player has only scent, and it fades.**
- Proved: a move changes nothing but the scent on the plant and the dabs left, and a refused move
  changes nothing at all (game.stet). Each step of fading weakens a scent that isn't gone (scent.stet).
- Only tested: where a move's scent goes, and that every shoot's scent does fade as time passes.

Growth, wilting, breeding, ladybugs, carrying, the gestures and what the page shows are only tested.
The page tests read back the figures and sample the canvas. The labels on the plant and the passing
effects were only checked by eye, and nobody has listened to the sound.

## Where the brief is silent

- An ant with a drop has no choice to make at a fork. It goes downhill.
- Aphids are carried by ants, along a second scent that fades too. A carrier that loses its trail, or
  finds the shoot full at six, puts its aphid on another tip. Where two trails cross, the newer wins.
- An unmilked drop falls in the end, and an ant that meets a ladybug spills its drop to fight.
- Aphids fly off a dry or wilted shoot. If the plant loses them all, one arrives to start again.
- You can lay scent while paused, but get no dabs back. The trunk takes none, as all ants climb it.

## The code

In site/src, play.stet holds the season and its clock, hand.stet the gestures, and stage.stet the
canvas. art/ draws, and places.stet tells both the drawing and the pointer where things are.

The page uses Stet's look, icons, dialog, tooltips and shortcuts. It leaves out extra/zoomable,
because a drag on the plant is already a move, and toasts, because advice comes every few seconds and
one line under the plant covers nothing.
