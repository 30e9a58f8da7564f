#!/bin/sh
# Point data that an undo can't see into mustn't compile until it says how it's compared.
set -e

# The programs are in a project of their own, as a caller's are.
package=$PWD
caller=$(mktemp -d)
trap 'rm -rf "$caller"' EXIT
cd "$caller"
stet new . tool empty > /dev/null 2>&1
stet add "$package" ink/eraser > /dev/null 2>&1

# Checks a program whose point data is the type Reading, which these declarations give.
check() {
  cat > src/main.stet <<END
import ink/eraser
import ink/eraser { PointData }

$1

Reading is PointData {
  fn blend(self, _next: Reading, _t: F64) -> Reading { self }
}

fn main() {
  page = List<eraser.Stroke<Int, Reading>>()
  Console.print("{eraser.erase(page, eraser.Eraser { mode: :cut, radius: 2.0 }, []).strokes.size}")
}
END
  stet check > output 2>&1
}

# The same program has to compile once the named type has its line, so nothing else is wrong with it.
needs_line() {
  if check "$2"; then
    echo "This compiled with no line for $1: $2"
    exit 1
  fi

  check "$2
$1 is eraser.Same { may read }" || { cat output; exit 1; }
}

needs_line Reading 'type Reading { tilt: F64, ms: Int }'
needs_line Hidden 'type Hidden { tilt: F64, ms: Int }
data Reading { hidden: Hidden }'

# It makes no difference what the private fields hold, or whether there are public ones too.
needs_line Reading 'type Reading { ms: Int }'
needs_line Reading 'type Reading { pub tilt: F64, ms: Int }'
needs_line Hidden 'type Hidden { tilt: F64, ms: Int }
type Reading = missing | known(Hidden)'

# Nor does it matter what holds them.
for holder in 'Hidden?' '(Int, Hidden)' 'List<Hidden>' '[Hidden; 2]' 'Deque<Hidden>' \
  'Map<Int, Hidden>' 'Box<Hidden>' 'Frozen<Hidden>' 'Renamed' 'List<Map<Text, Hidden?>>'
do
  needs_line Hidden "type Hidden { tilt: F64, ms: Int }
type Renamed = distinct Hidden
data Reading { value: $holder }"
done

# A line that neither lends the fields nor compares them doesn't say how.
if check 'type Reading { tilt: F64, ms: Int }
Reading is eraser.Same'; then
  echo "This compiled with an empty line for Reading"
  exit 1
fi
