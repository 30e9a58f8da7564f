// Compares callers' data as `==` does, except that a NaN is the same as a NaN.
//
// Data may hold a NaN, as for a tilt that the pen didn't report. With a plain `==` its stroke could
// never be undone. It has to be compared part by part, or that NaN would hide a later edit to
// another field.
import type_parts { Array }

// Every type that has `==` meets this without a line of its own.
pub trait Same: Equal reads { is_same(self, other: Self) -> Bool uses nothing }

// Takes all values that hold a NaN to be the same, which is only exact if they hold nothing else.
pub fn is_same_whole<T: Equal>(a: T, b: T) -> Bool { a == b or (a != a and b != b) }

pub List<T: Same> is Same {
  fn is_same(self, other: Self) -> Bool { are_same(self, other) }
}

pub Array<T: Same, n> is Same {
  fn is_same(self, other: Self) -> Bool { are_same(self, other) }
}

pub Deque<T: Same> is Same {
  fn is_same(self, other: Self) -> Bool {
    if @size != other.size { return false }
    for index, item in self {
      if not item.is_same(other[index]) { return false }
    }

    true
  }
}

// As with `==`, the order of the entries doesn't matter.
pub Map<K: Key, V: Same> is Same {
  fn is_same(self, other: Self) -> Bool {
    @size == other.size
      and @all((key, value) => other.get(key) is some(found) and value.is_same(found))
  }
}

fn are_same<T: Same>(items: [T], others: [T]) -> Bool {
  if items.size != others.size { return false }
  for index, item in items {
    if not item.is_same(others[index]) { return false }
  }

  true
}

every record of Same is Same {
  fn is_same(self, other: Self) -> Bool {
    for part in Self {
      if not self[part].is_same(other[part]) { return false }
    }

    true
  }
}

every variant of Same is Same {
  fn is_same(self, other: Self) -> Bool {
    match self {
      for case(values) => {
        case(others) = other else return false
        for part in case {
          if not values[part].is_same(others[part]) { return false }
        }

        true
      }
    }
  }
}

every wrapper of Same is Same {
  fn is_same(self, other: Self) -> Bool {
    for part in Self {
      if not self[part].is_same(other[part]) { return false }
    }

    true
  }
}

// This covers numbers and texts, and the types whose parts are hidden from here.
every other type is Same {
  fn is_same(self, other: Self) -> Bool { is_same_whole(self, other) }
}
