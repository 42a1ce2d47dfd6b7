import ./chronicle { Chapter }
import ./folio { Word }
import ./forecast
import ./support/choosing { picture_tools }
import ./support/folios { crowned, doodled, folio_of, word }
import ./support/model
import ./support/squares { at }

test "a picture earns a leaf above, below or after its word" {
  var folio = folio_of([word(2, names: :pond)])
  square = each(at(1, 5), at(1, 6), at(3, 5), at(3, 6), at(2, 7))
  folio.draw(square, :pond)
  expect leaves_on(folio, square) == 1 and total(folio) == 1 and given_by(folio, 0) == 1
}

test "a corner doesn't count, and nor does a picture of something else" {
  var folio = folio_of([word(2, names: :pond)])
  folio.draw(at(3, 7), :pond)
  folio.draw(at(3, 6), :tower)
  expect total(folio) == 0 and given_by(folio, 0) == 0
}

test "gold goes when its word is pushed away, and comes back with it" {
  var folio = folio_of([word(1), word(1, names: :vine)])
  folio.draw(at(1, 6), :vine)
  expect total(folio) == 1
  folio.draw(at(2, 5), :tower)
  expect total(folio) == 0
  folio.scrape(at(2, 5))
  expect total(folio) == 1
}

test "each word gives its own leaf, even if they share a square" {
  half = Word { text: "ivy", width: 2, names: :vine }
  var folio = folio_of([half, half])
  folio.draw(at(3, 5), :vine)
  expect total(folio) == 2
}

test "an island earns one leaf for itself, and doubles what stands on it" {
  var folio = folio_of([word(1, names: :island), word(1, names: :tower)])
  folio.add_print(at(2, 6))
  folio.draw(at(2, 6), :island)
  expect total(folio) == 1
  folio.draw(at(2, 6), :tower)
  expect total(folio) == 3
}

// By the plain model: what each word gilds each square with, and the tribute in all.
fn gilding_and_tribute(folio: Folio) -> (List<List<Int>>, Int) {
  writing = model.write(folio.words, folio.plots)
  gilding =
    writing.map(it => List.filled_by(210, square => model.leaves(it, square, folio.plots[square])))
  (gilding, model.accounts(writing, folio.plots).sum(it => it.sum()) - gilding.sum(it => it.sum()))
}

test "whatever stroke loses gold on a crowded leaf, the reason that's given is true" {
  set_time_limit(120s)
  presses = picture_tools().flat_map(tool => grid.all_squares().map(square => (tool, square)))
  var seen = Set<Loss>()
  for chapter in Chapter.all {
    before = crowned(doodled(chapter, 400))
    (gilded, tribute_before) = gilding_and_tribute(before)
    for (tool, pressed) in presses {
      :changed(after, gain) = forecast.of(before, tool, pressed) else continue
      if gain >= 0 { continue }
      (gilds, tribute_after) = gilding_and_tribute(after)
      var truths = Set<Loss>()
      if tribute_after < tribute_before { truths.add(:less_tribute) }
      for i, written in before.words {
        subject = written.names else continue
        for square, drawn in after.plots {
          if gilded[i][square] == 0 or gilds[i][square] > 0 { continue }
          truths.add(if drawn.shows(subject) { :word_parted } else { :picture_gone })
        }
      }

      expect truths.has(loss_between(before, after))
      seen.add(loss_between(before, after))
    }
  }

  expect seen.size == 3
}
