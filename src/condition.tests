expect is_balanced([2, 2, 3, 2, 3, 2, 2, 2, 2])
expect not is_balanced([2, 2, 3, 2, 1, 2, 2, 2, 2])

test "any of the conditions that are behind may be next, and no other" {
  var rng = random.new(1), drawn = Set<Condition>()
  for _ in 0..50 { drawn.add(assign([0, 1, 1, 1, 0, 1, 1, 1, 0], edit rng)) }

  expect drawn == Set.of([Condition.rotated_full, :mirrored_full, :mirrored_raw_all])
}

test "every rotation and every mirror is used" {
  condition = each(Condition.all)
  var rng = random.new(1), drawn = Set<View>()
  for _ in 0..50 { drawn.add(condition.draw_twist(edit rng)) }

  expect drawn.size == if condition.is_mirrored { 4 } else { 3 }
}

test "a condition's name says what it does" {
  condition = each(Condition.all)
  twist = if condition.is_mirrored { "mirrored" } else { "rotated" }
  translation = match condition.left_alone {
    [] => "full"
    [kind] => "raw_{kind.name}"
    else => "raw_all"
  }

  expect condition.name == "{twist}_{translation}"
}
