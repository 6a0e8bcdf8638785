#!/bin/sh
# Compares the allocator with a plain version at the packed engine's real limits.
set -e
stet build tests/full_size.stet -o tmp/full_size
timeout 300 tmp/full_size
