#!/bin/sh
# Starts $REAL_CHROME for test/play.sh, with its network service inside the browser's own process.
# As a separate process, the service outlives the browser and saves a file in the profile, just as
# screenshots.mjs is deleting that folder. The script then fails with ENOTEMPTY.
exec "$REAL_CHROME" --enable-features=NetworkServiceInProcess2 "$@"
