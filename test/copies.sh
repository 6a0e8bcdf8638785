#!/bin/sh
# Checks that a program can't copy an allocator unnoticed. Test code may copy what other code can't,
# so this writes real programs.
set -e
mkdir -p tmp/copies

# Writes a program that runs these lines between making `memory` and allocating from it.
write() {
  cat > "tmp/copies/$1.stet" <<END
import streamalloc { Allocator }

fn main() {
  var memory = Allocator(1024, 2)
$2
  Console.print("{memory.allocate(0, 1024) is :ready(_)}")
}
END
}

refused() {
  write "$1" "$2"
  if stet check "tmp/copies/$1.stet" > "tmp/copies/$1.txt" 2>&1; then
    echo "$1: the allocator was copied"
    exit 1
  fi
}

refused pushed '
  var devices = List<Allocator>()
  devices.push(memory)
  _ = devices[0].allocate(0, 1024)'
