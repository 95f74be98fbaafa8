import ./model

fn first_groups(scale: Size, count: Int) -> List<Group> {
  var groups = List<Group>(), position: Size = 0
  for _ in 0..count {
    group = group_at(scale, position)
    groups.push(group)
    position = group.end
  }

  groups
}

fn spell(groups: [Group]) -> Text { groups.map(group => group.tile.letter).join("") }

expect spell(first_groups(0, 13)) == "LSLLSLSLLSLLS"
expect group_at(2, 4) == Group { tile: :short, start: 3, end: 5 }
expect (group_size(:long, 9), group_size(:short, 9)) == (89, 55)

test "every scale spells the same path" {
  letters = model.path_letters()
  expect spell(first_groups(each(0..20), letters.size)) == letters
}

test "a group covers the tiles that its letter turns into" {
  scale: Size = each(0..10)
  letters = model.path_letters()
  var covered = 0
  while covered < letters.size {
    group = group_at(scale, covered)
    expect group.start == covered
    expect letters[group.start..group.end] == model.replace_letters(group.tile.letter, scale)
    for position in group.start..group.end { expect group_at(scale, position) == group }
    covered = group.end
  }
}

test "groups still meet far along the path" (offset: u32) {
  scale: Size = each(0, 1, 9, 40)
  group = group_at(scale, 1_000_000_000_000_000 + Int(offset))
  expect group.end - group.start == group_size(group.tile, scale)
  expect group_at(scale, group.end).start == group.end
}
