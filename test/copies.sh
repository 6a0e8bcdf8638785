#!/bin/sh
# Checks that a program can't copy an allocator unnoticed. Test code may copy what other code can't,
# so this writes real programs.
set -e
mkdir -p tmp/copies
status=0

# Writes a program that runs these lines between making `memory` and allocating from it.
write() {
  cat > "tmp/copies/$1.stet" <<END
import streamalloc { Allocator }

pub data Device { memory: Allocator }

pub fn use_up(take memory: Allocator) { _ = memory.allocate(0, 1024) }

fn main() {
  var memory = Allocator(1024, 2)
$2
  Console.print("{memory.allocate(0, 1024) is :ready(_)}")
}
END
}

# The error has to be the one that's named, so that a slip in a program can't pass for a refusal.
refused() {
  write "$1" "$3"
  if stet check "tmp/copies/$1.stet" > "tmp/copies/$1.txt" 2>&1; then
    echo "$1: the allocator was copied"
    status=1
  elif ! grep -q "($2): 1 error" "tmp/copies/$1.txt"; then
    cat "tmp/copies/$1.txt"
    status=1
  fi
}

refused pushed use-after-move '
  var devices = List<Allocator>()
  devices.push(memory)
  _ = devices[0].allocate(0, 1024)'
refused in_a_record use-after-move '
  var device = Device { memory }
  use_up(device.memory)'
refused assigned use-after-move '
  var other = Allocator(0, 1)
  _ = other.use(0, [])
  other = memory
  use_up(other)'
refused taken use-after-move '
  use_up(memory)'
refused named_before_an_edit borrow-conflict '
  before = memory
  _ = memory.allocate(0, 1)
  use_up(before)'
refused by_copy unmet-trait '
  use_up(copy memory)'
refused with_its_record take-needed '
  var devices = [Device { memory: Allocator(1024, 2) }]
  use_up(devices[0].memory)
  use_up(devices[0].memory)'
refused filling_a_list unmet-trait '
  for one in take List.filled(2, Allocator(1024, 2)) { use_up(one) }'
refused thawed unmet-trait '
  var shared_one = Frozen.of(Allocator(1024, 2))
  other = shared_one
  shared_one.edit_value(one => { _ = one.allocate(0, 1024) })
  Console.print("{other.allocated_bytes}")'

# It can still be moved, stored, edited in place and duplicated.
write allowed '
  var a = Allocator(1024, 2, id: 1), b = Allocator(1024, 2, id: 2)
  :ready(x) = a.allocate(0, 1024) else panic("A is empty")
  :ready(y) = b.allocate(0, 1024) else panic("B is empty")
  var devices = List<Allocator>()
  devices.push(a)
  devices.push(b)
  devices[0].free(x)
  devices[1].free(y)
  Console.print("{devices.map(device => device.allocated_bytes)}")
  use_up(memory.duplicate())'
stet run tmp/copies/allowed.stet > tmp/copies/allowed.txt
printf '[0, 0]\ntrue\n' | diff - tmp/copies/allowed.txt

exit $status
