test "the oldest released transfers are forgotten, and never an unfinished one" {
  manifest = Manifest { checksum: [0; 32], size: 1, piece_size: 1, rows: 1, columns: 1, name: "a" }
  var state = State {}
  phases: List<(Text, Phase)> = [
    ("e", :receiving),
    ("d", :checking),
    ("c", :released),
    ("b", :released),
    ("a", :released),
  ]
  for second, (id, phase) in phases {
    began = Moment.from_seconds(second)
    state.transfers.put(id, Transfer { manifest, spool_name: id, began, phase })
  }

  state.keep_newest_released(3)
  expect state.transfers.size() == 5
  state.keep_newest_released(2)
  expect state.transfers.all().keys() == ["a", "b", "d", "e"]
  expect state.forget("d") == :busy
}
