#!/bin/sh
# Starts $REAL_CHROME for test/play.sh, with its network service inside its main process.
# screenshots.mjs kills that process, and removes the profile at once. A separate network process
# outlives the kill and saves its state there, so on a busy machine the removal fails with ENOTEMPTY.
exec "$REAL_CHROME" --enable-features=NetworkServiceInProcess2 "$@"
