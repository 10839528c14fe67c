import ./book
import ./deal { Deal }
import ./move { Move }
import ./samples { ten_pile_deal }

fn places_after(trick: Trick, moves: Size) -> List<Int> {
  places = check(trick).places[moves]
  List.filled_by(places.size, place => place + 1).filter(number => places[number - 1])
}

test "the classic tricks are certain" {
  trick = each(book.nine_cards, book.twenty_one, book.baby_hummer, book.hummers_ten, book.spelling)
  expect check(trick).verdict is :certain
}

test "the twenty-one card trick closes in on the middle" {
  expect places_after(book.twenty_one, 0).is_empty()
  expect places_after(book.twenty_one, 1).size == 21
  expect places_after(book.twenty_one, 2) == [8, 9, 10, 11, 12, 13, 14]
  expect places_after(book.twenty_one, 3) == [10, 11, 12]
  expect places_after(book.twenty_one, 4) == [11]
}

test "with a deal left out, it's spoiled by a run that fails" {
  trick = Trick { ..book.twenty_one, moves: book.twenty_one.moves[..3] }
  :spoiled(run) = check(trick).verdict else panic("it should be spoiled")
  expect run == [1, 1, 1]
  expect trick.replay(run)?.layout.chosen_at == 9
}

test "the limit is exact, and a trick past it is unchecked even though it works" {
  // 21 choices of card, and then one deal from each of 21, 7 and 3 layouts.
  expect check(book.twenty_one, limit: 52).verdict is :certain
  report = check(book.twenty_one, limit: 51)
  expect report.verdict is :unchecked and report.places.size == 4
}

test "ten piles in any order are too many" {
  expect check(Trick { ..book.hummers_ten, moves: [ten_pile_deal], finale: :face_up(0) }).verdict
    is :unchecked
}

test "a flaw is reported, with the places up to it" {
  report = check(Trick { ..book.twenty_one, size: 2 })
  expect report.verdict is :unplayable(Flaw { moves_before: 1, .. }) and report.places.size == 2
}

test "the book's puzzle can be spoiled, and can be mended" {
  expect check(book.nearly).verdict is :spoiled(_)
  moves = book.nearly.moves + book.nearly.moves[3..]
  expect check(Trick { ..book.nearly, moves }).verdict is :certain
}

test "a flaw is reported even if there are too many choices before it" {
  report = check(Trick { ..book.twenty_one, finale: :chosen_at(22) }, limit: 21)
  expect report.verdict is :unplayable(Flaw { moves_before: 4, .. }) and report.places.size == 2
}

// With no card chosen or turned there's only one layout, so the deals' choices just add up.
test "500,000 choices are followed, and one more is too many" {
  set_time_limit(120s)

  // 362,880 + 3 × 40,320 + 3 × 5,040 + 720 + 2 × 120 + 3 × 24 + 6 + 2
  pile_counts = [9, 8, 8, 8, 7, 7, 7, 6, 5, 5, 4, 4, 4, 3, 2]
  deals = pile_counts.map(piles => Move.deal(Deal { piles, gather: :any_order }))
  trick = Trick { name: "", size: 9, moves: deals, finale: :face_up(0) }
  expect check(trick).verdict is :certain

  // The extra move comes first, and the last deal's two choices then pass the limit.
  expect check(Trick { ..trick, moves: [Move.down_under] + deals }).verdict is :unchecked
}
