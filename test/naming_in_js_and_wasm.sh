#!/bin/sh
# Runs test/naming.stet in the builds that don't share the native one's way of comparing values.
set -eu

stet run test/naming.stet --js
stet run test/naming.stet --wasm
