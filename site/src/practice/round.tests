import ../rules/parse { parse }
import ./captions

fn places_in(choice: Int, size: Int) -> List<Int> {
  List.filled_by(size, place => place).filter(place => (choice >> place) % 2 == 1)
}

// Tries every set of books, for the smallest ones that leave the rest in order.
fn best_answers(numbers: [Int]) -> List<List<Int>> {
  var answers = List<List<Int>>()
  all = (1 << numbers.size) - 1
  for choice in 0..=all {
    rest = places_in(all - choice, numbers.size).map(place => numbers[place])
    if rest == rest.sorted() { answers.push(places_in(choice, numbers.size)) }
  }

  fewest = answers.map(it => it.size).min()
  answers.filter(it => it.size == fewest)
}

fn inspected(numbers: [Int], flags: [Int]) -> Round {
  var round = Round(:inspect, none, numbers.map(number => parse("Q{number}")))
  for place in reverse flags { round.toggle_flag(place) }
  round.check()
  round
}

fn expect_fair_marking(numbers: [Int], flags: [Int]) {
  answers = best_answers(numbers)
  misplaced = answers[0].size
  found = answers.map(it => it.count(place => flags.has(place))).max() else 0

  round = inspected(numbers, flags)
  expect round.errors().size == misplaced - found
  expect round.needless_flags().size == flags.size - found
  expect round.is_perfect() == answers.any(it => it == flags)

  heading = captions.heading(round)
  expect misplaced < 2 or heading.starts_with("You found {found} of the {misplaced} ")
  expect heading.contains("with {flags.size - found} needless") == (flags.size > found)
}

test "every way to flag every shelf of four is marked by the answer that suits it best" {
  for code in 0..256 {
    numbers = List.filled_by(4, place => 8 + (code >> (2 * place)) % 4)
    for choice in 0..16 { expect_fair_marking(numbers, places_in(choice, 4)) }
  }
}

test "so is a longer shelf" (drawn: [u8; 8], choice: u8) {
  expect_fair_marking(drawn.map(it => 1 + Int(it) % 12), places_in(choice, 8))
}

test "an empty shelf is perfect" { expect_fair_marking([], []) }
