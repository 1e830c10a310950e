test "a pass gets the last slot of its own kind, then an untouched one, and then any" {
  var shelf = Shelf.new()
  shelf.add_untouched(0)
  for slot in 1..=4 {
    shelf.put(u32(slot), if slot % 2 == 1 { :sparse } else { :full })
  }

  expect List.filled_by(5, _ => shelf.pick(:sparse)) == [3, 1, 0, 4, 2]
}
