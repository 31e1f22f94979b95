test "comments, blank lines, spaces and repeats" {
  list = "# obsolete\r\n  ./logs/run 1 \n\n./#odd\nold\r\nlogs/run 1\n  # old2\n..a/b.."
  expect parse(list).keys() == ["logs/run 1", "#odd", "old", "..a/b.."]
  expect parse("").is_empty()
}

test "a file has one spelling, which a folder's path never has" {
  expect parse("a/b\na//b\n././a/./b").keys() == ["a/b"]
  expect parse("a/\na/.\n.\n./").keys() == ["a/", "./"]
}

test "a name that could leave the target is refused" {
  name = each("/etc/passwd", ".//etc", "/", "..", "../a", "a/../b", "./a/..")
  problem = {
    _ = parse("fine\n {name}")
    ""
  } catch e {
    e.message
  }

  expect problem.starts_with("{name} can't be listed")
}
