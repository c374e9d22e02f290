// `partners` has one for each item that `has_partner`, in the same order. This returns a list as
// long as `items`, with each partner in its item's place, and none in the others.
pub fn line_up<T, P: Copy>(items: [T], has_partner: fn(T) -> Bool, partners: [P]) -> List<P?> {
  require items.count(has_partner) == partners.size

  var lined_up = List<P?>(), used = 0
  for item in items {
    if has_partner(item) {
      lined_up.push(partners[used])
      used += 1
    } else {
      lined_up.push(none)
    }
  }

  lined_up
}

expect line_up([0, 7, 0, 0, 8], it => it > 0, [1, 2]) == [none, some(1), none, none, some(2)]
