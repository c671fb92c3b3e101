import ./samples { round }

test "a lineage has just the rounds that it was given" (numbers: List<u8>, asked: u8) {
  var lineage = Lineage.new()
  for number in Set.of(numbers).keys().sorted() { lineage = lineage.followed_by(round(number)) }
  expect numbers.all(number => lineage.has(round(number)))
  expect lineage.has(round(asked)) == numbers.has(asked)
}
