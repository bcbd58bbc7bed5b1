# Reviews

## 2027-01-08, of 512ce28

I drove the built site in headless Chromium, with a mouse, keys and emulated touch.

- Eighteen games of random pieces, with every request and skill, against a separate model. Your
  scores, gains, expected scores, lucks, Missed, Scored and totals all agreed with it. The model
  didn't play the rivals.
- The ticket's cases 1, 2 and 4, a practice of a practice, and reloads in play and in a practice.
- The results of a game and of a practice in 43 windows, from 320 by 568 to 2560 by 1300. Play again
  was always in view, and nothing scrolled sideways.
- Double presses, keys over dialogs, odd links, damaged saves, full storage, two tabs, and the
  browser's Back and Forward.

### Bugs

**1. The browser's Back brings back an old game, which then erases the newer one without asking.**
It needs a real browser that keeps pages for Back, as Chromium does by default. Use one tab.

1. Open `/`, begin a game from the menu, and finish it.
2. Open `/?deal=999999&request=teapot&rivals=masters`, begin, and play five rounds.
3. Press the browser's Back, and then Play again. Reload.

*Right:* the game at round 6 goes on, or the page asks before it's dropped. README.md says that a
game outlasts a reload of its tab, and Leave and a friend's link both ask first.

*Seen:* Back shows the first game's results. Play again asks nothing and erases the unfinished game's
save, and the reload shows the menu. Forward can still show the game, if the browser kept that page.

If the first game is unfinished, Back shows it even though you agreed to leave it, and its next pin
replaces the newer game's save, again without asking.

The same steps take back a pin in a real game, and turn a loss into a star:

1. Play deal 3, with the hare, against novices: Wedge (9, 5), Fish (14, 15), Boot (9, 19), Bowl
   (16, 11), Ribbon (10, 16), Comb (3, 17) and Crescent (16, 18). Reload.
2. Open the link above, and press Begin the eclipse and then Stay.
3. Pin the Key at (21, 15), and lose with 94, 103, 101. Press the browser's Back.

*Right:* the same results, since a pinned cutout never moves.

*Seen:* round 8 again. The Key at (8, 18) then wins with 111, replaces the result and earns a star.

A game that was begun from a link needed that reload. Without it, Chromium loaded the page afresh on
Back, and all was well.

**2. A slow double press on the last Pin rewinds the suns.** This one is minor. In round 8 of the
ticket's case 1, pick the Key, and press the middle of Pin twice, 0.6 or 0.8 seconds apart.

*Right:* the final shadows stay. README.md says that for the results' first second, a double press on
Pin neither dismisses the verdict nor rewinds the suns.

*Seen:* the second press chooses a note. With a mouse at 1366 by 650, it's note 7. With a finger at
390 by 844 it's note 2, so the suns go back to after round 1, and the plaques say −9, 27, 26.
Presses up to 0.45 seconds apart did no harm.

### For the owner to decide

- **Who scores an overlap?** The ticket gives a cutout a point for each of its lit cells in the
  request. The page gives a shared cell only to the cutout that was pinned first, as README.md says.
  In the game above that ends with 111, the Key is scored +7, where the ticket's words give +15. By
  those words the total would be +122, and no longer the final score.
- **Should Enter pin wherever the focus is?** README.md says that Enter pins, but it does so only
  while the sun has the focus. After a click on the sky it does nothing, and after a click on Turn it
  presses Turn again. An arrow key gives the focus back.
