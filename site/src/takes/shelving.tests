import ../choices { Choices }
import ./examples { triangle }

fn shelf_of(numbers: [Int]) -> List<Entry> {
  numbers.map(number => Entry { key: key_for(number, "id"), number, kept: triangle(number) })
}

const twelve = List.filled_by(12, i => i + 1)

test "a new take is numbered one above the highest, whatever gaps there are" {
  expect verdict_on(triangle(50), []) == :added(1)
  expect verdict_on(triangle(50), shelf_of([1, 10, 4])) == :added(11)
}

test "only the same line with the same choices is there already" {
  expect verdict_on(triangle(4), shelf_of([1, 4, 7])) == :there_already(4)
  expect verdict_on(triangle(4, choices: Choices { detail: :study }), shelf_of([4])) == :added(5)
}

test "the twelfth take is the last, and a full shelf still names one that it has" {
  expect verdict_on(triangle(50), shelf_of(twelve[1..])) == :added(13)
  expect verdict_on(triangle(50), shelf_of(twelve)) == :full
  expect verdict_on(triangle(12), shelf_of(twelve)) == :there_already(12)
}

test "a damaged take keeps its number and its place" {
  damaged = shelf_of(twelve).map(entry => Entry { ..entry, kept: none })
  expect verdict_on(triangle(3), damaged[..3]) == :added(4)
  expect verdict_on(triangle(3), damaged) == :full
}

test "the highest number of all can be used, and then its take has to go, even from a full shelf" {
  last = Entry { key: "junk", number: Int.max_value(), kept: none }
  expect verdict_on(triangle(50), [Entry { ..last, number: last.number - 1 }])
    == :added(last.number)
  for others in [twelve[..0], twelve[1..]] {
    expect verdict_on(triangle(50), shelf_of(others) + [last]) == :no_number_above(last.number)
  }
}

test "a key gives back its number" (number: Int, id: Text) {
  expect number_in(key_for(number, id)) == number
}
