const names: List<Text> = ["a", "b", "etc/my app.conf", "#d"]

// Each file's name, with the names of those that it follows.
fn arranged(text: Str) -> List<Text> {
  items = arrange(names, text)
  items.map(item => "{item.name}<{item.after.map(first => items[first].name).join(",")}")
}

test "with no orderings the files keep their order" {
  expect arranged("") == ["a<", "b<", "etc/my app.conf<", "#d<"]
}

test "chains, comments, repeats and spaces" {
  text = "# First things first.\r\n\n./#d -> etc/my app.conf->b\n  b -> a \n./#d -> a\nb -> a"
  expect arranged(text) == ["#d<", "etc/my app.conf<#d", "b<etc/my app.conf", "a<b,#d"]
}

test "mistakes are refused" {
  expect arrange(names, "a -> b\na b") fails :no_arrow(2)
  expect arrange(names, "a -> x") fails :unknown_file(1, "x")
  expect arrange(names, "a ->") fails :unknown_file(1, "")
  expect arrange(names, "a -> a") fails :cycle(["a"])
  expect arrange(names, "a -> b\nb -> a") fails :cycle([_, _])
}

type Name = p | q | r | s

test "every ordering that's written is kept, or a real circle is named" (
  pairs: List<(Name, Name)>,
) {
  lines = pairs.map(((first, second)) => "{first.name} -> {second.name}")
  items = arrange(["p", "q", "r", "s"], lines.join("\n")) catch problem {
    :cycle(circle) = problem else panic("the lines are well formed")
    for at, name in circle {
      expect lines.has("{name} -> {circle[(at + 1) % circle.size]}")
    }

    return
  }

  var kept = Set<Text>()
  for position, item in items {
    expect item.after.all(first => first < position)
    for first in item.after { kept.add("{items[first].name} -> {item.name}") }
  }

  expect items.size == 4 and kept == Set.of(lines)
}
