# Shadows for the Eclipse

A drafting game on a canvas. You and two rival puppeteers each try to cast the best hare, ship or
teapot, while the moon eats the sun. A game has eight rounds, and takes a few minutes.

    stet run --watch    # serves it at http://127.0.0.1:8080, and needs Node 22.15 or later
    stet test           # the page's tests need Chromium
    stet prove

It's written in Stet, whose pages are experimental. It has only been tried in Chromium.

## Playing

Pick a card, and click your sun to pin it. With a finger, slide on the sun and then press Pin. With
keys, 1 to 9 pick, the arrows move, R turns, F flips, Enter pins and Escape puts the cutout back.

Cover the orange cells and keep off the pale ones. The bigger a cell's dot, the likelier the moon is
to take it. Afterward you can replay the eclipse, or copy a link that gives a friend the same packs
and the same moon. A game outlasts a reload of its tab. Each request keeps one to three stars, for
the hardest rivals that you've won against.

## The rules

- **The draft.** There are three packs of nine different cutouts. Everyone pins one at the same
  time, and passes the rest to the left. A pinned cutout never moves. The last in each pack goes
  unused.
- **The score** counts whole cells on one grid of 25 by 25. A lit cell in your shadow earns a point
  if it's in the request, and costs one if it isn't. Paper that's over other paper, under the moon or
  off the sun makes no difference. The best final score wins, and a tie is a win for each.
- **The moon** hides more after every round. It veers left or right after rounds 3 and 6, so there
  are four possible endings, then two, and then one.
- **Rivals** take the piece that most improves their final score, averaged over the endings that are
  still possible. Masters weigh every place, turn and flip. Apprentices never turn or flip, and
  novices also pin only on every fourth row and column. None of them plans past the current pick.

## What's proved

These hold for every input, in any call that returns.

- Every pack loses exactly the cutout that was picked, and the rest go to the next puppeteer. Earlier
  pieces stay where they were. A round is refused just when a pick isn't in its pack or the game is
  over, and then nothing changes. (`draft.stet`, `game.stet`)
- Each lit cell of a shadow is counted once, as a match or a spill. Two heaps of cutouts that cover
  the same lit cells score the same, however they overlap. Only an exact likeness of the lit part
  gets the perfect score. (`scoring.stet`)
- A cell that has gone dark is never lit again. The forecast includes the moon's true course, and
  depends only on where the moon has been so far. (`eclipse.stet`)
- Given a shadow, a request and some endings, a piece's expected gain is exactly the change in the
  scores for those endings. No piece that a rival's skill allows has a greater gain than the one that
  they pin. Giving them the right shadow, request and endings is only tested. (`outlook.stet`,
  `rivals.stet`, `game.stet`)
- The winners are just those whom nobody outscores. (`game.stet`)

## What's only tested

- That the moon hides strictly more in each round, which is tried on all 32 of its courses.
- The shapes, their turns and flips, the dealing, and the direction in which packs pass.
- That a game scores the right pieces in the right light, which is compared with a plain count.
- The page: the mouse, touch and keys, saving, links and small screens. Its tests read back the
  figures that it shows, and rows of cells from the canvas's pixels.

The scenery was only looked at. Nobody has listened to the gongs, or tried a screen reader.

## The code

It's all in `site/src`. The rules are the files above, with `grid`, `cutouts` and `requests`, and
have no vars or views. `session` holds the game in play, `theater` and the `_picture` files draw it,
and `menu`, `play` and `results` are the three panels.

The page uses Stet's look, icons, dialog, toasts, tooltips and shortcuts. It leaves out
extra/data_table, since each score stands under its own sun and there's no table.
