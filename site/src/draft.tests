fn sample_draft() -> Draft {
  Draft(Trio<List<Cutout>> {
    you: Cutout.all[0..9],
    vesper: Cutout.all[9..18],
    moth: List.filled(9, Cutout.wedge),
  })
}

fn first_picks(draft: Draft) -> Trio<Piece> {
  Trio {
    you: Piece { cutout: draft.packs.you[0] },
    vesper: Piece { cutout: draft.packs.vesper[0] },
    moth: Piece { cutout: draft.packs.moth[0] },
  }
}

test "a pack comes back after three rounds, with three cutouts gone" {
  var draft = sample_draft()
  for _ in 0..3 { draft.play(first_picks(draft)) }
  expect draft.packs.you == Cutout.all[3..9]
  expect draft.pieces.you.map(piece => piece.cutout) == [:arch, :wedge, :fish]
  expect draft.pieces.vesper.map(piece => piece.cutout) == [:egg, :bell, :wedge]
}

test "a pack of twins loses just one of them" {
  var draft = sample_draft()
  draft.play(first_picks(draft))
  expect draft.packs.you == List.filled(8, Cutout.wedge)
}

test "if anyone picks from the wrong pack, nobody's pick is taken" {
  var draft = sample_draft()
  picks = Trio { ..first_picks(draft), vesper: Piece { cutout: :arch } }
  expect draft.play(picks) fails Refusal.not_in_pack
  expect draft == sample_draft()
}

test "the draft ends after eight rounds, with a cutout left in each pack" {
  var draft = sample_draft()
  for _ in 0..8 { draft.play(first_picks(draft)) }
  expect draft.is_over() and draft.packs.you.size == 1
  expect draft.play(first_picks(draft)) fails Refusal.over
}
