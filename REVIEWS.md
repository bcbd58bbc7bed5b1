# Reviews

Nothing below is still open. The three bugs have been fixed, as has the toolbar over the sun, and
README.md has the owner's answers to the other questions.

## 2027-01-08, of 512ce28

I drove the built site in headless Chromium, with a mouse, keys and emulated touch.

- Eighteen games of random pieces, with every request and skill, against a separate model. Your
  scores, gains, expected scores, lucks, Missed, Scored and totals all agreed with it. The model
  didn't play the rivals.
- The ticket's cases 1, 2 and 4, a practice of a practice, and reloads in play and in a practice.
- The results of a game and of a practice in 43 windows, from 320 by 568 to 2560 by 1300. Play again
  was always in view, and nothing scrolled sideways.
- Double presses, keys over dialogs, odd links, damaged saves, full storage, two tabs, and the
  browser's Back and Forward.

### Bugs

**1. The browser's Back brings back an old game, which then erases the newer one without asking.**
It needs a real browser that keeps pages for Back, as Chromium does by default. Use one tab.

1. Open `/`, begin a game from the menu, and finish it.
2. Open `/?deal=999999&request=teapot&rivals=masters`, begin, and play five rounds.
3. Press the browser's Back, and then Play again. Reload.

*Right:* the game at round 6 goes on, or the page asks before it's dropped. README.md says that a
game outlasts a reload of its tab, and Leave and a friend's link both ask first.

*Seen:* Back shows the first game's results. Play again asks nothing and erases the unfinished game's
save, and the reload shows the menu. Forward can still show the game, if the browser kept that page.

If the first game is unfinished, Back shows it even though you agreed to leave it, and its next pin
replaces the newer game's save, again without asking.

The same steps take back a pin in a real game, and turn a loss into a star:

1. Play deal 3, with the hare, against novices: Wedge (9, 5), Fish (14, 15), Boot (9, 19), Bowl
   (16, 11), Ribbon (10, 16), Comb (3, 17) and Crescent (16, 18). Reload.
2. Open the link above, and press Begin the eclipse and then Stay.
3. Pin the Key at (21, 15), and lose with 94, 103, 101. Press the browser's Back.

*Right:* the same results, since a pinned cutout never moves.

*Seen:* round 8 again. The Key at (8, 18) then wins with 111, replaces the result and earns a star.

A game that was begun from a link needed that reload. Without it, Chromium loaded the page afresh on
Back, and all was well.

**2. A slow double press on the last Pin rewinds the suns.** This one is minor. In round 8 of the
ticket's case 1, pick the Key, and press the middle of Pin twice, 0.6 or 0.8 seconds apart.

*Right:* the final shadows stay. README.md says that for the results' first second, a double press on
Pin neither dismisses the verdict nor rewinds the suns.

*Seen:* the second press chooses a note. With a mouse at 1366 by 650, it's note 7. With a finger at
390 by 844 it's note 2, so the suns go back to after round 1, and the plaques say −9, 27, 26.
Presses up to 0.45 seconds apart did no harm.

### For the owner to decide

- **Who scores an overlap?** The ticket gives a cutout a point for each of its lit cells in the
  request. The page gives a shared cell only to the cutout that was pinned first, as README.md says.
  In the game above that ends with 111, the Key is scored +7, where the ticket's words give +15. By
  those words the total would be +122, and no longer the final score.
- **Should Enter pin wherever the focus is?** README.md says that Enter pins, but it does so only
  while the sun has the focus. After a click on the sky it does nothing, and after a click on Turn it
  presses Turn again. An arrow key gives the focus back.

## 2027-01-08, a second review, of feed753

The code is the same as above, so those two bugs stand, and I didn't try them again. I drove the built
site in headless Chromium. These all held:

- The rivals, in 72 games against a separate model that plays them, with every request and skill, 28
  of the moon's 32 courses and ten shared wins. All three plaques agreed at every step of the replay,
  and so did the verdicts. The model took each deal's packs and course from the program.
- About 2,900 random steps through games, notes, practices, dialogs, reloads and resizes. The page
  always matched its save, no practice changed the real game, and nothing panicked.
- Sixteen games in one tab by keys alone, with no pile-up of elements or canvases.
- A whole game with storage blocked, Caps Lock, the number pad, a held Enter, the other mouse buttons,
  two fingers, a long press, and turning the phone during a slide.

### Bugs

**3. A double click that closes a dialog also pins the held cutout, for good.** Use a mouse, in a
window of 1920 by 1080.

1. Open `/?deal=3&request=hare&rivals=novices`, and begin.
2. Click the Fan, and press Left once and Down three times. It shows +30 right now.
3. Click Leave the game, and double-click the middle of Stay.

*Right:* it's still round 1, with the Fan in your hand, as it is after a single click. You only
answered a question, and Stay is the answer that should cost you nothing. A pin can't be taken back.

*Seen:* the Fan is pinned at (22, 16), where Stay was. It's round 2, you have −23, and a reload keeps
that. Clicks 0.15, 0.35 and 0.6 seconds apart all did it.

It happens wherever Stay lies over your sun, as it also does at 1920 by 950 and 2560 by 1300, but not
at 1366 by 768. In that window the help does it instead: in step 3, open How to play, and close it by
a double click on the strip of sun to its left, halfway down. The Fan is pinned at (1, 12), for −22.

### For the owner to decide

- **Should the results fit with larger text?** With the browser's font at 24 pixels in place of 16, a
  practice's results at 360 by 640 have Play again out of view, and the notes scroll sideways. At 20
  pixels both are right there, but the notes scroll sideways at 320 by 568.
- **Should the keys work in every layout?** With a Russian layout, the R and F keys neither turn nor
  flip. With a French one, the number row picks a card only with Shift. I emulated both.
- **May the toolbar cover the top of the sun on a small phone?** At 320 by 568, a tap on (16, 1) opens
  the help, and at 568 by 320 so does one on (12, 0). Both are on the sun's disc.
