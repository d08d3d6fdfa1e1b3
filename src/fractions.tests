test "whole numbers that are exact as floats divide as floats do" (top: i32, bottom: i32) {
  if bottom != 0 { expect rounded_once(top, bottom) == F64(top) / F64(bottom) }
}

// The answers are Python's.
test "larger ones are rounded only once" {
  expect rounded_once(9007199254740993, 3) == 3002399751580331.0
  expect rounded_once(9007199254740993, 1) == 9007199254740992.0
  expect rounded_once(-9007199254740995, 1) == -9007199254740996.0
  expect rounded_once(1, Int.max_value()) == 1.0842021724855044e-19
  expect rounded_once(Int.max_value(), -1) == -9.223372036854776e18
  expect rounded_once(Int.min_value(), Int.min_value()) == 1.0
  expect rounded_once(8655808914197340073, 635011456993396293) == 13.63094920394067
  expect rounded_once(4758913641385587932, 774810790085113033) == 6.142033258032998
}
