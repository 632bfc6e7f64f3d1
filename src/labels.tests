test "packed labels behave like a list" (start: List<Label>, changes: List<(u8, Label)>) {
  var list = start + [Label.stable]
  var labels = Labels.of(list)
  for (place, label) in changes {
    at = Int(place) % list.size
    list[at] = label
    labels.set(at, label)
  }

  expect List.filled_by(labels.size, at => labels.get(at)) == list
  expect labels == Labels.of(list)
  for label in Label.all {
    expect labels.count(label) == list.count(each => each == label)
  }
}

expect Labels(5).count(:unclear) == 5
