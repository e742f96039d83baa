fn all_at(width: Size, names: [Str]) -> List<Text> {
  labels = Labels(names.map(name => "{name}"))
  names.map(name => labels.fit(name, width))
}

test "a name that fits is whole, and one that's told by its start is cut at the end" {
  expect all_at(14, ["Press operator", "Hydraulic press operator"])
    == ["Press operator", "Hydraulic pre…"]
  expect all_at(9, ["Hydraulic press"]) == ["Hydrauli…"]
}

test "the words that tell names apart are kept, wherever they are" {
  expect all_at(9, ["Punch press north", "Punch press south"]) == ["Pun…north", "Pun…south"]
  expect all_at(9, ["Extractor fan 1 upstairs", "Extractor fan 2 upstairs"])
    == ["Extrac…1…", "Extrac…2…"]
  expect all_at(14, ["Machinist cell A early", "Machinist cell A late", "Machinist cell B early"])
    == ["Machin…A early", "Machini…A late", "Machin…B early"]
}

test "names that differ in two places keep both" {
  names = [
    "Welder in bay 1 on the early shift",
    "Welder in bay 2 on the early shift",
    "Welder in bay 1 on the late shift",
  ]
  expect all_at(14, names) == ["Welde…1…early…", "Welder in b…2…", "Welder i…late…"]
}

test "a word that tells is kept whole, even where its first letter would do" {
  expect all_at(17, ["Press operator days", "Press operator nights"])
    == ["Press operat…days", "Press oper…nights"]
}

test "where there's no room for the words, the letters that differ are kept" {
  expect all_at(14, ["冲压机操作员白班工人", "冲压机操作员夜班工人"])
    == ["冲压机操作…白…", "冲压机操作…夜…"]
  names = ["Extractor 1 east mezzanine", "Extractor 1 west mezzanine", "Extractor 2 east mezzanine"]
  expect all_at(7, names) == ["Ex…1 e…", "E…west…", "Extr…2…"]
}

test "a label can't be taken for a name that starts or ends the same way" {
  expect all_at(9, ["CNC machine 1", "CNC machine 11", "CNC machine 12"])
    == ["CNC ma… 1", "CNC ma…11", "CNC ma…12"]
  expect all_at(15, ["Press operator", "Press operator nights"])
    == ["Press operator", "Press op…nights"]
  expect all_at(9, ["Punch pr…", "Punch press"]) == ["Punch pr…", "Pun…press"]
}

test "what can't be seen isn't what tells two labels apart" {
  expect all_at(14, ["Café machine\u{200b} room north", "Cafe\u{301} machine room south "])
    == ["Café mac…north", "Cafe\u{301} mac…south"]
}

test "names that no shortening tells apart end in their places on the sheet" {
  (long, longer) = ("a".repeat(20), "a".repeat(21))
  expect all_at(9, ["Saw", long, longer]) == ["Saw", "aaaaa…[2]", "aaaaa…[3]"]
  expect all_at(9, ["aaaaa…[2]", long, longer]) == ["aaaaa…[2]", "aaaaa…[5]", "aaaaa…[3]"]
  expect all_at(3, ["Saw", long, longer]) == ["Saw", "", ""]
}

test "any names fit their room, and no label stands for two of them at any two widths" (
  stem: Text,
  endings: [Text; 4],
) {
  names = Set.of(endings.map(ending => "{stem}{ending}").list()).keys()
  labels = Labels(names)
  var owners = Map<Text, Int>()
  for at, name in names {
    for width in 0..=16 {
      label = labels.fit(name, width)
      expect tui.display_width(label) <= width
      if not label.is_empty() { expect owners.get_or_insert(label, at) == at }
    }
  }
}
