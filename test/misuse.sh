#!/bin/sh
# Shows that a program which misuses a share is refused before it runs.
mkdir -p tmp/misuse
trap 'rm -r tmp/misuse' EXIT

# Checks a program whose one function has these lines as its body.
check() {
  {
    echo 'import nestalloc { Allocator, Ram, Share }'
    echo 'pub fn use(allocator: Allocator, edit ram: Ram, take share: Share) {'
    printf '  %s\n' "$@"
    echo '}'
  } > tmp/misuse/program.stet
  stet check tmp/misuse/program.stet > tmp/misuse/report.txt 2>&1
}

fail() {
  cat tmp/misuse/report.txt
  echo "$1"
  exit 1
}

refuses() {
  code=$1
  shift
  check "$@" && fail "this was accepted: $*"
  grep -q "error: $code" tmp/misuse/report.txt || fail "this wasn't refused as $code: $*"
}

release='allocator.release(edit ram, 0, take share)'
check '_ = nestalloc.shared_bytes(ram, share)[0]' "$release" || fail 'a fair use was refused'

# Copying it, or making one up.
refuses unmet-trait 'allocator.release(edit ram, 0, copy share)' "$release"
refuses private-field 'allocator.release(edit ram, 0, Share { ..share })' "$release"
refuses private-field 'allocator.release(edit ram, 0, Share { address: 8, size: 8, bookkeeping: 8 })'

# Using it after it has been given up.
refuses use-after-move "$release" "$release"
refuses use-after-move "$release" '_ = nestalloc.shared_bytes(ram, share)'
refuses use-after-move '_ = allocator.take_back(edit ram, 0, take share)' "$release"

# Writing through it, or treating it as a block.
refuses immutable 'nestalloc.shared_bytes(ram, share)[0] = 1'
refuses edit-exact 'nestalloc.shared_bytes(ram, share).fill(1)'
refuses type-mismatch 'nestalloc.bytes_of(edit ram, share).fill(1)'
refuses type-mismatch 'allocator.free(edit ram, 0, take share)'

echo 'every misuse was refused'
