// Makes the small tables that bytes are looked up in. An array's size is part of its type, so a
// lookup needs no check, and a short one fits in a vector.

pub fn filled_by<T: Copy, n>(item: fn(Int) -> T) -> [T; n] {
  var items = [item(0); n]
  for i in 1..n { items[i] = item(i) }
  items
}
