# Reviews

## 2027-01-08, at 7582aac

Three bugs, all in the layout. I found none in the rules, the score or the last call.

**Tried,** on the built page in Chromium: the ticket's plants 1, 2 and 42 through the last call, with
a pause, moves, "New plant", a reload and early clicks on the report; two tabs that finish in turn; a
second season on one plant; storage that's full, blocked or garbled; odd `?plant=` values; drags that
end off the canvas, two mouse buttons at once, and keys under a dialog; and eleven window sizes, by
mouse or touch. In a test that isn't committed, I played all 999 plants with scripted and random moves.
None panicked, and every drop, aphid and ladybug was accounted for.

### Bugs

Sizes are in CSS pixels, and depend a little on the fonts.

1. **On a tablet or phone held sideways, the instructions for Guard are printed over the legend.**
   - Input: open `/?plant=1` on a touch screen of 1024 by 768, 1180 by 820 or 844 by 390. In a test,
     that's `open_blank_tab()`, `add_touch_screen()`, `resize(1024, 768)` and then `visit`.
   - Right: "Your three moves" ends before "Reading the plant" begins. It's the first screen, and this
     is where the page says what Guard costs and does.
   - Seen: the Guard paragraph runs 69 pixels into the legend. Its last two lines, the legend's heading
     and the "Fresh" row are on top of each other, and can hardly be read. With a mouse, at 1280 by 800
     or 1366 by 650, it runs in by 15 pixels, and the dividing line strikes through "20 seconds."

2. **On an upright phone, the dabs gauge is pushed off the screen in September.**
   - Input: play `/?plant=2` with no moves on a touch screen of 360 by 640, and look from September 4 on.
   - Right: all three gauges stay on the screen, and the page is no wider than it, as in May. README.md
     counts 360 by 640 as a size that the game is played at.
   - Seen: the page grows to 370 pixels wide, and to 379 by September 16. The end of "10 dabs" and of
     its meter is cut off, and the report then opens off center, against the right edge. At 375 wide the
     page overflows too. With a three-figure store typed into the gauge it needed 395.

3. **Pausing moves the buttons.**
   - Input: with a mouse, in a window of 1280 by 800 whose scroll bars take up room, press "Start" and
     then "Pause".
   - Right: the five buttons stay in one row, as panels.tests expects "whatever the first button says".
   - Seen: "New plant" drops to a second row, "Sound" takes its place, and "Guard" and "Double speed"
     shift right by a button's width. "Resume" puts them back.

### For the owner to decide

- **The last call still loses drops,** as README.md's open question says. Of the 5,579 drops en route
  at fall in my 999 seasons, 647 didn't get home in six seconds, and 368 seasons lost at least one.
- **Not every try at a move after fall gets "The season is over."** Fall clears the shoot that the
  arrows were on, so D says nothing until an arrow is pressed again. Once the report is closed, a click
  on a herd still asks "Where to?", and C on a bare shoot says that there are no aphids. No scent is laid.
- **The total reads "drops stored by fall",** though it includes those that came in at last call.

## 2027-01-08, a second look, at ef8f936

Three more bugs, all in what the page tells the player. I found none in the rules or the score. The
three above are still open, and I saw each again.

**Tried,** on the built page in Chromium, where the first review didn't look: the first screen of 100
plants on two phones; the odds at every fork beside the trouble labels; the caption once the aphids are
gone; double clicks and taps on the dialogs' buttons; a finger that's held under a dialog or while the
phone is turned; Caps Lock, Ctrl and a Russian layout; the keys after each dialog; dark mode, high
contrast, larger text and very small windows; leaving a season and coming Back; and whether the sound
starts after a first tap. With the processor slowed four times, a season at double speed kept time, and
its longest stall was half a second. In a test that isn't committed, I played 150 plants with random
trails. No ant held an aphid for over 29 seconds or a drop for over nine, and a press on the middle of
any aphid in a herd picked that herd. Touch was emulated, and I didn't listen to the sound.

### Bugs

Sizes are in CSS pixels, and depend a little on the fonts.

1. **On an upright phone, the first screen's lesson on carrying runs off the left edge.**
   - Input: open `/?plant=879` on a touch screen of 360 by 640 or 390 by 844, and touch nothing.
   - Right: "Drag from here…" and "…to a fresh tip" can both be read, as on plant 1. They're all that
     the first screen says of carrying, and a newcomer gets a plant at random.
   - Seen: at 360 wide the second reads "esh tip", with 67 of its 124 pixels off the screen. Of plants 1
     to 100, a lesson is cut by over ten pixels on 56 at 360 wide, and on 36 at 390.

2. **The caption says "All is well" when the last aphid has just been eaten.**
   - Input: play `/?plant=15` with no moves, and read the caption from August 17 to 26.
   - Right: it doesn't say that all is well. The herd that the game is about is gone, and nothing on
     the page says that another aphid will come.
   - Seen: "A ladybug! Pick that herd and press Guard." turns straight into "All is well. Keep the herds
     small, on fresh tips, and on the ants' way." That stays for all 15 seconds that "Aphids" is 0.
     Left alone, 198 of plants 1 to 200 lose every aphid at some point.

3. **On a phone, a fork's odds are printed over a trouble label.**
   - Input: on a touch screen of 360 by 640, play `/?plant=42` with no moves for 160 seconds, to
     August 5. Tap the right ring of the fork on top of the trunk's right branch, and lift the finger.
   - Right: "Ladybug!" can still be read. README.md says that the worst trouble is always named on the
     plant at this size.
   - Seen: "2%" and "98%" cover both ends of it, and leave about "ady". They stay after the finger has
     lifted, and the label doesn't move aside. Plants 1 and 2 lose a third to a half of a label at times.

### For the owner to decide

- **A small window that's wider than it's tall can't be played in.** At 412 by 400, about half of a
  phone's split screen, the side panel leaves the plant 100 pixels, the gauges lie over the title, and
  the caption lies over the plant. README.md promises nothing below 360 by 640.
- **Late in a season, a tap on a phone can cost two dabs.** At 390 by 844 the rings are about eight
  pixels across by then. On plant 1 in late August, a tap on the trunk's right ring that slid eight
  pixels to the left counted as a sweep, and cost two. One that slid six cost one.
- **In high contrast mode the meters and the report's bars are blank,** and the legend's four colors
  look alike. The figures can still be read.
