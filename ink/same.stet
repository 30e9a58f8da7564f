// Compares callers' data as `==` does, except that a NaN is the same as a NaN.
//
// Data may hold a NaN, as for a tilt that the pen didn't report. With a plain `==` its stroke could
// never be undone. It has to be compared part by part, or that NaN would hide a later edit to
// another field.
import half { BF16, F16 }
import sorted { SortedMap, SortedSet }
import time { Timestamp }
import type_parts { Array }

// A type whose parts are hidden from here needs a line of its own. There's no fallback for those,
// since one that holds a NaN can't be told from another by `==`.
pub trait Same: Equal reads {
  is_same(self, other: Self) -> Bool uses nothing

  else "An undo has to compare point data. If T has private fields, write `pub T is Same \{ may read }`."
}

pub fn is_same_float(a: F64, b: F64) -> Bool { a == b or (a.is_nan() and b.is_nan()) }

pub F64 is Same {
  fn is_same(self, other: Self) -> Bool { is_same_float(self, other) }
}

pub F32 is Same {
  fn is_same(self, other: Self) -> Bool { is_same_float(self, other) }
}

pub F16 is Same {
  fn is_same(self, other: Self) -> Bool { is_same_float(@to_f32(), other.to_f32()) }
}

pub BF16 is Same {
  fn is_same(self, other: Self) -> Bool { is_same_float(@to_f32(), other.to_f32()) }
}

// These can't hold a NaN, so `==` is enough.
trait NanFree: Equal {}

pub u8 is NanFree
pub u16 is NanFree
pub u32 is NanFree
pub u64 is NanFree
pub i8 is NanFree
pub i16 is NanFree
pub i32 is NanFree
pub Int is NanFree
pub i128 is NanFree
pub Bool is NanFree
pub Char is NanFree
pub Text is NanFree
pub Str is NanFree
pub Literal is NanFree
pub Duration is NanFree
pub Moment is NanFree
pub MonotonicTime is NanFree
pub Timestamp is NanFree
pub Set<K: Key> is NanFree
pub SortedSet<K: Key + Ordered> is NanFree

every NanFree is Same {
  fn is_same(self, other: Self) -> Bool { self == other }
}

every Decimal is Same {
  fn is_same(self, other: Self) -> Bool { self == other }
}

every Index is Same {
  fn is_same(self, other: Self) -> Bool { self == other }
}

pub List<T: Same> is Same {
  fn is_same(self, other: Self) -> Bool { are_same(self, other) }
}

pub Array<T: Same, n> is Same {
  fn is_same(self, other: Self) -> Bool { are_same(self, other) }
}

pub Deque<T: Same> is Same {
  fn is_same(self, other: Self) -> Bool {
    if @size != other.size { return false }
    for index, item in self {
      if not item.is_same(other[index]) { return false }
    }

    true
  }
}

// As with `==`, the order of the entries doesn't matter.
pub Map<K: Key, V: Same> is Same {
  fn is_same(self, other: Self) -> Bool {
    @size == other.size
      and @all((key, value) => other.get(key) is some(found) and value.is_same(found))
  }
}

pub SortedMap<K: Key + Ordered, V: Same> is Same {
  fn is_same(self, other: Self) -> Bool {
    @size == other.size
      and @iter().all((key, value) => other.get(key) is some(found) and value.is_same(found))
  }
}

fn are_same<T: Same>(items: [T], others: [T]) -> Bool {
  if items.size != others.size { return false }
  for index, item in items {
    if not item.is_same(others[index]) { return false }
  }

  true
}

every record of Same is Same {
  fn is_same(self, other: Self) -> Bool {
    for part in Self {
      if not self[part].is_same(other[part]) { return false }
    }

    true
  }
}

every variant of Same is Same {
  fn is_same(self, other: Self) -> Bool {
    match self {
      for case(values) => {
        case(others) = other else return false
        for part in case {
          if not values[part].is_same(others[part]) { return false }
        }

        true
      }
    }
  }
}

every wrapper of Same is Same {
  fn is_same(self, other: Self) -> Bool {
    for part in Self {
      if not self[part].is_same(other[part]) { return false }
    }

    true
  }
}
