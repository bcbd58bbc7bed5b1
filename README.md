# Shadows for the Eclipse

A drafting game on a canvas. You and two rival puppeteers each try to cast the best hare, ship or
teapot, while the moon eats the sun. A game has eight rounds, and takes a few minutes.

    stet run --watch    # serves it at http://127.0.0.1:8080, and needs Node 22.15 or later
    stet test --scripts # the page's tests need Chromium
    stet prove

It's written in Stet, whose pages are experimental. It has only been tried in Chromium.

## Playing

Pick a card, and click your sun to pin it. With a finger, or a pen on a tablet, slide on the sun and
then press Pin. With keys, 1 to 9 pick, the arrows move, R turns, F flips, Enter pins and Escape puts
the cutout back.

Enter pins only while the sun has the focus, so that it can still press buttons. While you hold a
cutout, an arrow key gives the sun the focus. The letter and number keys go by the character that's
typed, so R and F do nothing in a Russian layout, and a French one needs Shift to pick a card.

The promises below about what fits a window are for the browser's usual text size.

Cover the orange cells and keep off the pale ones. The bigger a cell's dot, the likelier the moon is
to take it. Afterward you can replay the eclipse, read notes on your picks and practice from one, or
copy a link that gives a friend the same packs and the same moon. If the link can't be copied, it's
shown in a field.

A game outlasts a reload of its tab, and a friend's link asks before it replaces an unfinished one.
Each request keeps one to three stars, for the hardest rivals that you've won against. If a win can't
be saved, the page says so, and tries again whenever you begin a game, pin or leave in that tab.

A tab has one game. After the browser's Back or Forward, the page shows what a reload would, with an
empty hand and no dialog. If the browser refuses to save a game, the page says so, and a reload or a
link then goes on from the last save that worked. Back keeps such a game, if the browser kept its
page and nothing has been saved in the tab since.

After Play again or Leave, the menu offers the request and rivals of the game that you've just come
from, even if you reload in that game or on the menu. A friend's link offers its own, and a new tab
offers Hare and Novices.

## Learning from a game

**Expected scores.** In play and in the replay, each plaque gives the final score of the pieces so
far, averaged over the endings that were then possible. It's exact, in quarters, and is left out
after round 8.

**Notes.** The results have a note for each round, and none shows during play.

- A note gives your cutout and its expected gain, the best cutout and its gain, and the difference
  that you missed. The best is what a master would have pinned from your pack, over your earlier
  pieces, by that round's forecast. If yours gained as much, yours is the best.
- Scored is what that cutout scored in the final light: a point for each of its lit cells in the
  request, less one for each outside it. Paper that ends under the moon or off the sun counts for
  nothing. It's always for the end of the game that's showing, wherever the replay stands.
- Where your cutouts overlap, a cell counts just once, for the one that was pinned first, as it does
  in the gains. So Scored adds up to exactly your final score.
- The Total line adds up Missed and Scored. It isn't a note, and can't be chosen.
- The biggest miss is marked, the earliest on a tie. If you missed nothing, the page says so.
- Two lines give the moon's luck: how each veer changed the expected score of your pieces, including
  the one just pinned. Your eight gains and the two lucks add up to exactly your final score.
- Choosing a note moves the replay to just before that pick, and makes your sun as large as it is in
  play. Your piece is striped, with a solid edge, and the best has diamonds and a dashed edge. If
  yours was best, it's shown alone. Moving the slider clears the choice.
- On a phone the results scroll under the sky, so your sun stays in view. The whole table fits a
  window that's 320 wide.

**Play again** is right under the verdict, so it's in view when the results open in a window of 360
by 640 or larger. For their first second it's disabled, and the replay's slider ignores the pointer.

**Practice.** A chosen note offers Practice from here, which resumes just before that pick, with an
empty hand and the same moon. The usual rules apply, and the rivals answer your new picks.

- A practice never earns a star, and never changes your real game.
- It's labeled Practice, and its results also give your real game's score. It has its own notes,
  for all eight rounds. Practicing from one replaces the practice, and the real game stays the first.
- Back to my game forgets the practice, and returns to the real game's results.
- If a practice is unfinished, Back to my game, Leave and a friend's link ask first. Leave, Play
  again and beginning a link's game forget both the practice and the real game.
- Both outlast a reload. Old saves and links are real games. If a saved practice can't be read, or
  the rules refuse it, the real game opens without it.

**Shadows only.** This switch in the results shows each lit cell of all three suns as plain shadow or
plain sunlight, at any point of the replay. The ghosts of what's under the moon go too. Switching it
on clears the chosen note, and choosing a note switches it off. Results always open on the final
shadows, with the switch off and no note chosen, even after a reload or Back to my game.

## Aiming

Here "the sun" is the whole square of your grid, and "the mouse" includes a pen that pins as a mouse
does. However you pin, the piece is the cutout that was shown, in the place and pose in which it was
shown. With any mix of mouse, keys and fingers, you can always aim a held cutout and pin it.
In a window of at least 320 by 568, or 568 by 320, a tap in the middle of any cell aims there.

- **A click** on the sun pins the cutout where it's shown, which needn't be under the mouse.
- **The mouse** carries the cutout when it comes onto the sun or moves into another cell. Movement
  within one cell doesn't, so a tremble doesn't undo the arrow keys. Nor does a finger's tremble, or a
  dialog that opens and closes over a resting mouse.
- **A new cutout** appears under the mouse, if you pick it by its number while the mouse is on the
  sun, and otherwise in the middle. A finger's last touch doesn't count as a mouse. One that replaces
  a held cutout takes its place.
- **Pin** is disabled while the mouse is off the sun, if the mouse was what last put the cutout in its
  place. Turning, flipping or swapping it doesn't change that. An arrow key, a finger's tap or slide,
  or the mouse's return enables Pin again, and Enter and dragging a card pin regardless. A cutout
  that's newly picked into an empty hand can be pinned by Pin, even if it appeared under the mouse.

After a reload, a browser may not say where the mouse is until it's moved or pressed. Until then it
counts as off the sun. A pen that doesn't hover comes onto the sun as it lands, and carries the
cutout there.

## Double presses

For a second after a click or tap closes a dialog, another that begins within 24 CSS pixels of it does
nothing. A press that's further away or later works as usual, and so do the keys, and a press on a
dialog that you've opened since.

The same goes for a click or tap that makes the last pin of a game or a practice. And for a second
after that pin, however you made it, no click or tap anywhere in the results does anything. So a
double press on Pin neither dismisses the verdict nor rewinds the suns. That second begins once the
results are drawn, however slow that is.

## The rules

- **The draft.** There are three packs of nine different cutouts. Everyone pins one at the same
  time, and passes the rest to the left. A pinned cutout never moves. The last in each pack goes
  unused.
- **The score** counts whole cells on one grid of 25 by 25. A lit cell in your shadow earns a point
  if it's in the request, and costs one if it isn't. Paper that's over other paper, under the moon or
  off the sun makes no difference. The best final score wins, and a tie is a win for each.
- **The moon** hides more after every round. It veers left or right after rounds 3 and 6, so there
  are four possible endings, then two, and then one.
- **Rivals** take the piece that most improves their final score, averaged over the endings that are
  still possible. Masters weigh every place, turn and flip. Apprentices never turn or flip, and
  novices also pin only on every fourth row and column. None of them plans past the current pick.

## What's proved

These hold for every input, in any call that returns. They're about the rules. That the page hands
the rules what you chose, shows their answers, and saves and reads back games and wins is only
tested.

- **The draft.** Each pack is dealt nine different cutouts, and a deal's number alone decides the
  packs and the moon. In each round, every pack loses exactly the cutout that its holder pinned, and
  the rest go to the next puppeteer. A round never moves an earlier piece, or changes the request,
  the rivals or the moon's course. It's refused just when your pick isn't in your pack or the game is
  over, and then nothing changes. (`game.stet`, `draft.stet`)
- **The score.** In every round, a puppeteer's matches are the lit cells that their pieces cover
  inside the request, and their spills are those outside it. Each cell counts once, however many
  cutouts overlap on it. What went under the moon is counted in the same way, on the dark cells. The
  possible score is the number of lit cells in the request, and only an exact likeness gets it. The
  winners are just those whom nobody outscores, and there's always at least one. (`Game.score`,
  `Game.tally`, `Game.swallowed`, `Game.leaders`, `scoring.stet`)
- **The moon.** A cell that has gone dark is never lit again. The forecast lists every course that
  fits where the moon has been so far, once each, and no others. So it includes the true course,
  without giving it away. An *ending* is the light that one of those courses leaves after the last
  round. (`eclipse.stet`)
- **Expected scores and gains.** An expected score is exactly the final score of the pieces pinned
  so far, averaged over the endings that were then possible. An expected gain is what one more piece
  adds to that. Neither uses a veer that hadn't happened. The gain "right now" is what the piece adds
  in this round's light. (`Game.expected_score`, `Game.outlook`, `Game.present_outlook`,
  `outlook.stet`, `eclipse.stet`)
- **The rivals.** In each round, a rival pins a piece that their pack and skill allow, and no other
  such piece has a larger expected gain for them. (`Game.play`, `rivals.stet`)
- **The notes.** A note gives the expected gains of your piece and of the best, as the game stood
  when you picked. The best is yours unless a piece from your pack gains more, and nothing in that
  pack beats it in any place or pose. A luck is how much its veer changed your expected score, and
  your eight gains and two lucks add up to your final score. The biggest miss is the earliest note
  with the largest Missed, and there's none just when no Missed is above 0. Working out Missed and
  its total is only tested, as is which of several equally good pieces is shown. (`notes.stet`,
  `Game.play`, `Game.rewound`)
- **Scored** counts a cutout's cells in the final light that none of your earlier cutouts covers: a
  point up inside the request, and a point down outside it. Paper that ends under the moon or off the
  sun never changes it. The eight figures add up to your final score. (`notes.stet`,
  `scoring.scored_by`)
- **The stars.** A game earns a win just when it's over and nobody outscores you, and the win is for
  that game's request and rivals. A request's stars are for the hardest rivals among its wins. A new
  win never takes a star away, or gives one to another request. Merging two records of wins loses
  none and adds none. (`wins.stet`)
- **A practice** begins as the game stood before the chosen pick, and keeps the real game's deal,
  request, rivals and moon. It never earns a win, and beginning, playing or ending it leaves the real
  game as it was. (`sitting.stet`)
- **A restored game or practice** has the saved deal, request and rivals, that deal's moon, and just
  the pieces that you saved in it. A practice's pieces never decide whether the real game opens. That
  a valid save of either is accepted, that the real game is still read when its practice can't be,
  and that the rivals pin the same pieces again, is only tested. (`game.replay`, `sitting.restore`)

These also rely on Stet's experimental model of a page.

- **Leaving.** Beginning a game, Leave, Play again and Back to my game go ahead only if the page
  finds no unfinished game or practice, or you say yes to its question. Finding that game is only
  tested, and it's not proved that nothing else replaces your save. (`app.stet`)
- **A new win** is recorded only if the round that was just played earned it. That every earned win
  is recorded is only tested. (`app.stet`)
- **A link** is said to be copied only if the browser reports that it was. What the link says, and
  that it's otherwise shown in a field, is only tested. (`links.stet`)

## What's only tested

The proofs take these as they're defined:

- Which cells a piece covers. Every cutout is compared with a plain model, in every pose and at
  every pin.
- Where the moon goes and what it hides. All 32 courses are tried for hiding strictly more in each
  round, and for veering after rounds 3 and 6.
- The shape of the sun, which silhouette each request has, and that they fit on the sun.
- Whose pack and pieces are whose (`Trio.of`), and who comes next at the table.

These have no claims:

- That deals vary.
- Which request and rivals the menu offers.
- The page: that the menu and a link start the game that they name, that a friend's link names the
  game that was played, and that games and wins are saved and read back, from several tabs too. Also
  the mouse, touch and keys, windows from 320 by 200 up, and which notes are struck. Its tests read
  back the figures that it shows, and from the canvas's pixels, dots and rows of cells of each
  request.
- Back and Forward. Two scripts in `site/test` drive a real Chromium, which keeps pages for Back as a
  page test's tab doesn't. Random mixes of play, links, reloads, Back and Forward are compared with
  a plain model.
- What the results show: the notes' words, the Total line, a chosen note's pieces and Shadows only.
  The pieces' marks and the plain cells are read back from the pixels. Also that the table fits and
  your sun stays in view on a phone, and that Play again is in view.
- Double presses. Each dialog is closed in each way, by a mouse and by a finger, and a second press
  has to change nothing. So do presses all over the results, just after a last pin.
- The rules of aiming. Games with a random mix of mouse, keys and fingers are compared with a plain
  model after every step. That the toolbar is clear of the grid is tried in 25 windows.

These are checked as the page runs, and would end that event with a panic: that the cutout you pin is
on offer, that a round which is asked about has been played, that notes and practices come from a
finished game, and that an average is over one, two or four endings. The last is also tested for
every course and round.

The scenery was only looked at. A page test has no pen, and can't let go of the mouse outside the
window, so those were only tried by sending events to Chromium. Nobody has listened to the gongs, or
tried a screen reader.

## The code

It's all in `site/src`. The rules are `grid`, `cutouts`, `requests`, `draft`, `scoring`, `eclipse`,
`outlook`, `rivals`, `game`, `notes`, `sitting`, `replay` and `wins`, which have no vars or views.
`session` holds the real game and any practice, and `theater` and the `_picture` files draw them.
`menu`, `play` and `results` are the three panels, and `notebook` is the results' table of notes.
`presses` drops the rest of a double press before anything else hears it.

The page uses Stet's look, icons, dialog, toasts, tooltips, shortcuts and extra/data_table.
