test "a field is unset if it's all blanks or all zero bytes, whatever is around it" {
  (size, filling) = (each(1, 2, 64, 65, 200), each(u8(0), u8(0x40)))
  optional = Optional { at: 2, size, blank: 0x40 }
  bytes = concat([[1, 2, 3], List.filled(size, filling), [4]])
  expect optional.is_unset(bytes, 1)

  for at in 3..3 + size {
    for other in [0x40 - filling, 0x20, 0x0c] {
      var changed = copy bytes
      changed[at] = other
      expect optional.is_unset(changed, 1) == (size == 1 and other == 0x40 - filling)
    }
  }
}
