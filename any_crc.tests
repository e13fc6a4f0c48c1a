const narrow = Model {
  width: 5,
  polynomial: 0x1f,
  initial: 0x1f,
  reflect_input: false,
  reflect_output: false,
  final_mask: 0x1f,
}

test "a model is refused if its width is out of range" {
  width = each(Int.min_value(), -1, 0, 65, 82, Int.max_value())
  expect Model { ..narrow, width }.validate() fails :width_out_of_range
}

test "a model is refused if one of its numbers is too wide" {
  expect narrow.validate() succeeds
  expect Model { ..narrow, polynomial: 0x20 }.validate() fails :polynomial_too_wide
  expect Model { ..narrow, initial: 0x20 }.validate() fails :initial_too_wide
  expect Model { ..narrow, final_mask: 0x20 }.validate() fails :final_mask_too_wide
}
