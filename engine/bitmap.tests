test "it holds just the numbers that were added" (numbers: List<u8>) {
  var words = new(256)
  for number in numbers { add(edit words, number) }
  for number in 0..256 { expect has(words, number) == numbers.has(u8(number)) }

  size = each(0, 1, 63, 64, 65, 256)
  var missing = List<u8>()
  each_missing(words, size, number => missing.push(u8(number)))
  expect missing
    == List.filled_by(size, number => u8(number)).filter(number => not numbers.has(number))
}
