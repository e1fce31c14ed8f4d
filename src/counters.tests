test "it counts past each power of ten" {
  first = 10.pow(each(1..=16)) - 9
  var counter = Counter(first), out = [u8(0); 64]
  for number in first..first + 120 {
    size = counter.write(edit out)
    expect out[..size] == "{number}".bytes
    counter.advance()
  }
}
