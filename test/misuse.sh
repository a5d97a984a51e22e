#!/bin/sh
# Checks that a user's mistakes don't compile. A .tests file can't show that, so this writes small
# programs in a project that adds the package.
set -e

package=$(pwd)
folder=$(mktemp -d)
trap 'rm -r "$folder"' EXIT
cp package.stet "$folder"
cd "$folder"
stet add "$package" local/compactfit > report 2>&1 || { cat report; exit 1; }

# Checks a program whose main makes a heap, and then has these lines.
compiles() {
  cat > main.stet <<END
import local/compactfit { Cap, Handle, Heap, Layout, Limits, SizeClass }

type Controller { heap: Heap }

fn new_heap() -> Heap {
  layout = Layout.new(64, [SizeClass { size: 16 }, SizeClass { size: 32 }])
  Heap.new(layout, Limits { pages: 4, objects: 100, slice_size: 16 })
}

fn duplicate<T: Copy>(value: T) -> T { value }

fn main() {
  var heap = new_heap()
$(printf '  %s\n' "$@")
}
END
  stet check main.stet > report 2>&1
}

status=0

# refused ERROR MISTAKE LINE...: the lines compile, but not with the mistake after them.
refused() {
  error=$1 mistake=$2
  shift 2
  if ! compiles "$@"; then
    echo "this should compile:"
  elif compiles "$@" "$mistake"; then
    echo "this shouldn't compile:"
  elif ! grep -q "error: $error:" report; then
    echo "this should be refused as $error:"
  else
    return 0
  fi

  sed -n '/^fn main/,$p' main.stet
  cat report
  status=1
}

# A heap can't be used under two names.
refused use-after-move '_ = heap.allocate(4)' \
  'var controller = Controller { heap }' \
  'mine = controller.heap.allocate(4)' \
  'controller.heap.write(mine, 0, "mine")' \
  'Console.print(controller.heap.bytes(mine).utf8_lossy())'
refused borrow-conflict '_ = saved.has(handle)' \
  'handle = heap.allocate(4)' 'saved = heap' 'heap.free(handle)'

# Every copy, whether it's written out, automatic or made by a library, needs the trait Copy. So a
# heap mustn't have that, and nor must what holds one, while layouts and handles do.
for holder in 'heap' 'Controller { heap }' '[heap]' '(heap, 1)' 'Box.of(heap)'; do
  refused unmet-trait '_ = duplicate(holder)' \
    '_ = duplicate(heap.allocate(4))' '_ = duplicate(heap.layout)' "holder = $holder"
done

# A cap is a count, and not something that may be missing.
for cap in 'Cap.of(number)' 'Size.of(number)' 'heap.cap_of(1)' 'none'; do
  refused type-mismatch "heap.set_cap(0, $cap)" \
    'heap.set_cap(0, 3)' \
    'number = Env.args().size - 1' \
    'if Cap.of(number) is some(cap) { heap.set_cap(0, cap) }'
done

exit $status
