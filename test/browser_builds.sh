#!/bin/sh
# Tests run as native code unless they're told otherwise, and that has far more stack.
set -e
stet test --wasm tests/small_stack.tests
stet test --js tests/small_stack.tests
