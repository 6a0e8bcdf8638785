#!/bin/sh
# Checks that a program can't copy an allocator unnoticed. Test code may copy what other code can't,
# so this writes real programs.
set -e
mkdir -p tmp/copies
status=0

# Writes a program that runs these lines between making `memory` and allocating from it.
write() {
  cat > "tmp/copies/$1.stet" <<END
import streamalloc { Allocator }

pub data Device { memory: Allocator }

pub fn use_up(take memory: Allocator) { _ = memory.allocate(0, 1024) }

fn main() {
  var memory = Allocator(1024, 2)
$2
  Console.print("{memory.allocate(0, 1024) is :ready(_)}")
}
END
}

refused() {
  write "$1" "$2"
  if stet check "tmp/copies/$1.stet" > "tmp/copies/$1.txt" 2>&1; then
    echo "$1: the allocator was copied"
    status=1
  fi
}

refused pushed '
  var devices = List<Allocator>()
  devices.push(memory)
  _ = devices[0].allocate(0, 1024)'
refused in_a_record '
  var device = Device { memory }
  use_up(device.memory)'
refused assigned '
  var other = Allocator(0, 1)
  _ = other.use(0, [])
  other = memory
  use_up(other)'
refused taken '
  use_up(memory)'
refused named_before_an_edit '
  before = memory
  _ = memory.allocate(0, 1)
  use_up(before)'
refused by_copy '
  use_up(copy memory)'
refused with_its_record '
  var devices = [Device { memory: Allocator(1024, 2) }]
  use_up(devices[0].memory)
  use_up(devices[0].memory)'
refused filling_a_list '
  for one in take List.filled(2, Allocator(1024, 2)) { use_up(one) }'
refused thawed '
  var shared_one = Frozen.of(Allocator(1024, 2))
  other = shared_one
  shared_one.edit_value(one => { _ = one.allocate(0, 1024) })
  Console.print("{other.allocated_bytes}")'

exit $status
