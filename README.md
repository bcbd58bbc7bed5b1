# Shadows for the Eclipse

Shadows for the Eclipse is a drafting game for one player, on a web page. You and two rival
puppeteers, Vesper and Moth, pin paper cutouts against your suns. Each of you tries to cast the best
hare, ship or teapot while the moon eats the light. A game has eight rounds, and takes a few minutes.

## How to run it

    stet run --watch    # serves it at http://127.0.0.1:8080, and needs Node 22.15 or later
    stet test --scripts # runs the tests, which need Chromium
    stet prove          # proves the claims

It's written in Stet, whose pages are experimental, and it has only been tried in Chromium.

## How to play

- **The draft.** There are three packs of nine different cutouts. Everyone pins one at the same
  time, and passes the rest to the left. A pinned cutout never moves. The last in each pack goes
  unused.
- **The score** counts whole cells on one grid of 25 by 25. A lit cell in your shadow earns a point
  if it's in the request, which is orange, and costs one if it's pale. Paper that's over other paper,
  under the moon or off the sun makes no difference. The best final score wins, and a tie is a win
  for each.
- **The moon** hides more after every round. It veers left or right after rounds 3 and 6, so there
  are four possible endings, then two, and then one. The bigger a cell's dot, the likelier the moon
  is to take it.
- **Rivals** take the piece that most improves their final score, averaged over the endings that are
  still possible. Masters weigh every place, turn and flip. Apprentices never turn or flip, and
  novices also pin only on every fourth row and column. None of them plans past the current pick.

Pick a card, and click your sun to pin it. With a finger, or a pen on a tablet, slide on the sun and
then press Pin. With keys, 1 to 9 pick, the arrows move, R turns, F flips, Enter pins and Escape puts
the cutout back.

### An example

1. Open <http://127.0.0.1:8080/?deal=3&request=hare&rivals=novices>, and press Begin the eclipse.
2. With the mouse off the sun, press 5. The Fan appears in the middle of your sun.
3. Press Left once and Down three times. The Fan is now all on the hare, and worth 30.
4. Press Enter to pin it. It's round 2, and the plaques give these figures.

| | You | Vesper | Moth |
|-|-|-|-|
| Score | 30 | 27 | 26 |
| Expected | 23.25 | 26 | 25.5 |

You lead for now, but you're expected to end with less, since the moon may take part of the Fan.

## The finer rules

What these say about a window's size is for the browser's usual text size.

### Aiming

Here "the sun" is the whole square of your grid, and "the mouse" includes a pen that pins as a mouse
does. However you pin, the piece is the cutout that was shown, in the place and pose in which it was
shown, even if you click somewhere else on the sun. With any mix of mouse, keys and fingers, you can
always aim a held cutout and pin it. In a window of at least 320 by 568, or 568 by 320, a tap in the
middle of any cell aims there.

- **The mouse** carries the cutout when it comes onto the sun or moves into another cell. Movement
  within one cell doesn't, so a tremble doesn't undo the arrow keys. Nor does a finger's tremble, or a
  dialog that opens and closes over a resting mouse. After a reload, the mouse counts as off the sun
  until the browser says where it is, which may take a move or a press. A pen that doesn't hover
  comes onto the sun as it lands.
- **A new cutout** appears under the mouse, if you pick it by its number while the mouse is on the
  sun, and otherwise in the middle. A finger's last touch doesn't count as a mouse. One that replaces
  a held cutout takes its place.
- **Pin** is disabled while the mouse is off the sun, if the mouse was what last put the cutout in its
  place. Turning, flipping or swapping it doesn't change that. An arrow key, a finger's tap or slide,
  or the mouse's return enables Pin again, and Enter and dragging a card pin regardless. A cutout
  that's newly picked into an empty hand can be pinned by Pin, even if it appeared under the mouse.
- **Enter** pins only while the sun has the focus, so that it can still press buttons. While you hold
  a cutout, an arrow key gives the sun the focus.
- **Letters and numbers** go by the character that's typed, so R and F do nothing in a Russian
  layout, and a French one needs Shift to pick a card.

### The results

The results open on the final shadows, with no note chosen and Shadows only off, even after a reload
or Back to my game. Play again is right under the verdict, so it's in view as they open in a window of
360 by 640 or larger. On a phone they scroll under the sky, so your sun stays in view, and the table
of notes fits a window that's 320 wide.

- **The replay's slider** shows the suns after any round. There and in play, each plaque gives an
  *expected score*, which is the final score of the pieces so far, averaged over the endings that were
  then possible. It's exact, in quarters, and is left out after round 8.
- **Shadows only** shows each lit cell of all three suns as plain shadow or plain sunlight, at any
  point of the replay. The ghosts of what's under the moon go too.
- **A link for a friend** gives them the same packs and the same moon. If it can't be copied, it's
  shown in a field.

### Notes

The results have a note for each round, and none shows during play.

- A note gives your cutout and its expected gain, the best cutout and its gain, and the difference,
  which is Missed. The best is what a master would have pinned from your pack, over your earlier
  pieces, by that round's forecast. If yours gained as much, yours is the best.
- Scored is what that cutout scored in the final light of the game that's showing, wherever the
  replay stands. Where your cutouts overlap, a cell counts for the one that was pinned first, as it
  does in the gains. So Scored adds up to exactly your final score.
- The Total line adds up Missed and Scored. It isn't a note, and can't be chosen.
- The biggest miss is marked, the earliest on a tie. If you missed nothing, the page says so.
- Two lines give the moon's luck, which is how each veer changed the expected score of your pieces,
  including the one just pinned. Your eight gains and the two lucks add up to exactly your final
  score.
- Choosing a note moves the replay to just before that pick, switches Shadows only off, and makes
  your sun as large as it is in play. Your piece is striped, with a solid edge, and the best has
  diamonds and a dashed edge. If yours was best, it's shown alone. Moving the slider, or switching
  Shadows only on, clears the choice.

### Practice

A chosen note offers Practice from here, which resumes just before that pick, with an empty hand and
the same moon. The usual rules apply, and the rivals answer your new picks.

- A practice never earns a star, and never changes your real game.
- It's labeled Practice, and its results also give your real game's score. It has its own notes,
  for all eight rounds. Practicing from one replaces the practice, and the real game stays the first.
- Back to my game forgets the practice, and returns to the real game's results.

### Leaving and saving

- **Leaving.** Leave, Play again and beginning a link's game forget both the real game and any
  practice. They and Back to my game ask first if the game or practice is unfinished.
- **The menu** then offers the request and rivals of the game that you've just come from, even if you
  reload in that game or on the menu. A friend's link offers its own, and a new tab offers Hare and
  Novices.
- **A reload.** A tab has one game, which outlasts a reload, as does its practice. Old saves and links
  are real games. If a saved practice can't be read, or the rules refuse it, the real game opens
  without it.
- **After the browser's Back or Forward,** the page shows what a reload would, with an empty hand and
  no dialog.
- **If the browser refuses to save a game,** the page says so, and a reload or a link then goes on
  from the last save that worked. Back keeps such a game, if the browser kept its page and nothing has
  been saved in the tab since.
- **Stars.** Each request keeps one to three stars, for the hardest rivals that you've won against.
  If a win can't be saved, the page says so, and tries again whenever you begin a game, pin or leave
  in that tab.

### Double presses

- **In the same spot.** For a second after a click or tap closes a dialog, or makes the last pin of a
  game or a practice, another that begins within 24 CSS pixels of it does nothing. A press that's
  further away or later works as usual, and so do the keys, and a press on a dialog that you've opened
  since.
- **In the results' first second.** However the results open, Play again is disabled for a second,
  and the replay's slider ignores the pointer. If a last pin opened them, however you made it, no
  click or tap anywhere in them does anything for that second. So a double press on Pin neither
  dismisses the verdict nor rewinds the suns.

After a last pin, the second begins once the results are drawn, however slow that is.

## What's proved

These hold for every input, in any call that returns. They're about the rules, and not about what the
page hands them or shows.

- **The draft.** Each pack is dealt nine different cutouts, and a deal's number alone decides the
  packs and the moon. In each round, every pack loses exactly the cutout that its holder pinned, and
  the rest go to the next puppeteer. A round never changes an earlier piece, the request, the rivals
  or the moon's course. It's refused just when your pick isn't in your pack or the game is over, and
  then nothing changes. (`game`, `draft`)
- **The score** follows the rule above in every round, as do its matches and spills, and those that
  went under the moon. No cell counts twice. The possible score is the number of lit cells in the
  request, and only an exact likeness gets it. The winners are just those whom nobody outscores, and
  there's always at least one. (`game`, `scoring`)
- **The moon** never lights a dark cell again. Its forecast lists just the courses that fit where it
  has been, once each, so that includes the true course without giving it away. (`eclipse`)
- **Expected scores** are exactly as described, and an expected gain is what one more piece adds to
  one. Neither uses a veer that hadn't happened. The gain "right now" is what the piece adds in this
  round's light. (`game`, `outlook`, `eclipse`)
- **A rival** pins a piece that their pack and skill allow, and no other such piece has a larger
  expected gain for them. (`game`, `rivals`)
- **The notes'** gains, lucks and Scored are as described, and add up to your final score in both
  ways. The best is yours unless a piece from your pack gains more, and nothing in that pack beats it
  in any place or pose. Paper under the moon or off the sun never changes Scored. The biggest miss is
  the earliest with the largest Missed, and there's none just when no Missed is above 0. (`notes`,
  `game`, `scoring`)
- **The stars.** A game earns a win, for its own request and rivals, just when it's over and nobody
  outscores you. A request's stars are for the hardest rivals among its wins. A new win never takes a
  star away, or gives one to another request, and merging two records of wins loses none and adds
  none. (`wins`)
- **A practice** begins as the game stood before the chosen pick, with the same deal, request, rivals
  and moon. It never earns a win, or changes the real game. (`sitting`)
- **A restored game or practice** has the saved deal, request and rivals, that deal's moon, and just
  the pieces that you saved. A practice's pieces never decide whether the real game opens. (`game`,
  `sitting`)

These also rely on Stet's experimental model of a page.

- Beginning a game, Leave, Play again and Back to my game go ahead only if the page finds no
  unfinished game or practice, or you say yes. It's not proved that nothing else replaces your save.
  (`app`)
- A win is recorded only if the round that was just played earned it. (`app`)
- A link is said to be copied only if the browser reports that it was. (`links`)

## What's only tested

- **What the proofs take as defined.** Which cells a piece covers is compared with a plain model, in
  every pose and at every pin. All 32 of the moon's courses are tried for hiding strictly more in each
  round, and for when they veer. The sun's shape, the requests' silhouettes, whose pack and pieces
  are whose, and who comes next at the table have plain tests.
- **The rest of the rules.** This covers that deals vary, how Missed and its total are worked out, and
  which of several equally good pieces is shown.
- **Saving.** Tests check that games and wins are saved and read back, from several tabs too, that
  a valid save is accepted, and that the rivals then pin the same pieces. They also check that the
  real game is read when its practice can't be, that an unfinished game is found before you leave,
  and that every earned win is recorded.
- **The page.** Tests read back its figures, words and links, what the menu offers and starts, and
  which gongs are struck. They read dots, cells and a note's marks from the canvas's pixels, and try
  what fits in windows from 320 by 200 up.
- **Aiming.** Games with a random mix of mouse, keys and fingers are compared with a plain model after
  every step. That the toolbar is clear of the grid is tried in 25 windows.
- **Double presses.** Each dialog is closed in each way, by a mouse and by a finger, and the results
  are pressed all over just after a last pin.
- **What needs a real Chromium** is in the scripts of `site/test`. `back.mjs` tries Back and Forward,
  and `wandering.mjs` compares random mixes of those with play, links and reloads against a plain
  model. `slow_results.mjs` checks that slow drawing doesn't use up the results' first second.

Some things are checked as the page runs, and would end that event with a panic. The cutout that you
pin has to be on offer, a round that's asked about has to have been played, notes and practices have
to come from a finished game, and an average has to be over one, two or four endings.

The scenery was only looked at. A pen, and letting go of the mouse outside the window, were only tried
by sending events to Chromium. Nobody has listened to the gongs, or tried a screen reader.

## The code

It's all in `site/src`, and begins at `app.stet`.

| Part | Modules |
|-|-|
| The rules, which have no vars or views | `grid`, `cutouts`, `requests`, `draft`, `scoring`, `eclipse`, `outlook`, `rivals`, `game`, `notes`, `sitting`, `replay`, `wins` |
| The game in play, and the held cutout | `session`, `hand` |
| This tab's save, every tab's wins, and a friend's link | `saving`, `saved_wins`, `links` |
| The pointer, and the keyboard | `aiming`, `keys` |
| Double presses, and the results' first second | `presses`, `first_second` |
| The three panels | `menu`, `play`, `results` |
| The other views, their words and the gongs | `toolbar`, `help`, `notebook`, `practice_bar`, `thumbnail`, `words`, `sound` |
| The sky | `theater`, `playback`, `lighting`, `stage_picture`, `sun_picture`, `figures`, `landscape`, `paint` |
| The tests' sample games, steps and readers of pixels | `samples`, `steps`, `canvases` |

The page uses Stet's look, icons, dialog, toasts, tooltips, shortcuts and extra/data_table.
