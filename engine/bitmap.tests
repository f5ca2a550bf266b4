test "it holds just the numbers that were added" (numbers: List<u8>) {
  var words = new(256)
  for number in numbers { add(edit words, number) }
  for number in 0..256 { expect has(words, number) == numbers.has(u8(number)) }

  size = each(0, 1, 63, 64, 65, 256)
  var missing = List<u8>()
  for first in 0..size by 64 {
    var word = missing_word(words, first, size)
    while word != 0 { missing.push(u8(first + pop_lowest(edit word))) }
  }

  expect missing
    == List.filled_by(size, number => u8(number)).filter(number => not numbers.has(number))
}
