import system { FakeLog, FakeStdout }

test "no tree stands in the lake or in a clearing" {
  trees = plant(1)[houses.size..].map(tree => tree.position)
  expect trees.size > 1000 and trees.all(tree => is_land(tree))
  for house in houses {
    expect trees.all(tree => (tree[0] - house[0]).hypot(tree[1] - house[1]) >= house_clearing)
  }
}

test "the picture has every house" {
  var stdout = FakeStdout.new()
  code = with Console = edit stdout, Log = FakeLog.new() { main() }
  picture = stdout.out.utf8_lossy()
  expect code == 0 and picture.count("<path") == houses.size and picture.ends_with("</svg>\n")
}
