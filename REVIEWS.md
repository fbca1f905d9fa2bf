# Reviews

## 2027-01-08, at 7582aac

Three bugs, all in the layout. I found none in the rules, the score or the last call.

**Tried,** on the built page in Chromium: the ticket's plants 1, 2 and 42 through the last call, with
a pause, moves, "New plant", a reload and early clicks on the report; two tabs that finish in turn; a
second season on one plant; storage that's full, blocked or garbled; odd `?plant=` values; drags that
end off the canvas, two mouse buttons at once, and keys under a dialog; and eleven window sizes, by
mouse or touch. In a test that isn't committed, I played all 999 plants with scripted and random moves.
None panicked, and every drop, aphid and ladybug was accounted for.

### Bugs

Sizes are in CSS pixels, and depend a little on the fonts.

1. **On a tablet or phone held sideways, the instructions for Guard are printed over the legend.**
   - Input: open `/?plant=1` on a touch screen of 1024 by 768, 1180 by 820 or 844 by 390. In a test,
     that's `open_blank_tab()`, `add_touch_screen()`, `resize(1024, 768)` and then `visit`.
   - Right: "Your three moves" ends before "Reading the plant" begins. It's the first screen, and this
     is where the page says what Guard costs and does.
   - Seen: the Guard paragraph runs 69 pixels into the legend. Its last two lines, the legend's heading
     and the "Fresh" row are on top of each other, and can hardly be read. With a mouse, at 1280 by 800
     or 1366 by 650, it runs in by 15 pixels, and the dividing line strikes through "20 seconds."

2. **On an upright phone, the dabs gauge is pushed off the screen in September.**
   - Input: play `/?plant=2` with no moves on a touch screen of 360 by 640, and look from September 4 on.
   - Right: all three gauges stay on the screen, and the page is no wider than it, as in May. README.md
     counts 360 by 640 as a size that the game is played at.
   - Seen: the page grows to 370 pixels wide, and to 379 by September 16. The end of "10 dabs" and of
     its meter is cut off, and the report then opens off center, against the right edge. At 375 wide the
     page overflows too. With a three-figure store typed into the gauge it needed 395.

3. **Pausing moves the buttons.**
   - Input: with a mouse, in a window of 1280 by 800 whose scroll bars take up room, press "Start" and
     then "Pause".
   - Right: the five buttons stay in one row, as panels.tests expects "whatever the first button says".
   - Seen: "New plant" drops to a second row, "Sound" takes its place, and "Guard" and "Double speed"
     shift right by a button's width. "Resume" puts them back.

### For the owner to decide

- **The last call still loses drops,** as README.md's open question says. Of the 5,579 drops en route
  at fall in my 999 seasons, 647 didn't get home in six seconds, and 368 seasons lost at least one.
- **Not every try at a move after fall gets "The season is over."** Fall clears the shoot that the
  arrows were on, so D says nothing until an arrow is pressed again. Once the report is closed, a click
  on a herd still asks "Where to?", and C on a bare shoot says that there are no aphids. No scent is laid.
- **The total reads "drops stored by fall",** though it includes those that came in at last call.
