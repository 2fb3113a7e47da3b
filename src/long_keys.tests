import extra/tui { InputParser }

test "whatever extra/tui reads as a long key is waited for at every byte" {
  front = each("[", "[1", "[3", "[15;2", "[1;2:1", "[<0;1;1", "[[", "[M12", "O", "O1;2", "[57376")
  for last in 0..256 {
    bytes = concat(["\x1b{front}", [u8(last)]])
    var parser = InputParser.new(100)
    parser.push(bytes)
    is_long = match parser.next() {
      some(:key(:char(_) | :enter | :tab, _)) => false
      some(:key(..) | :mouse(_)) => true
      else => false
    }

    if is_long {
      expect long_key_in(bytes) == :finished
      for size in 1..bytes.size { expect long_key_in(bytes[..size]) == :unfinished }
    }
  }
}
