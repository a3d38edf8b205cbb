#!/bin/sh
# Times the larger warehouse too. Start it in the project's folder, on a quiet machine.
exec test/optimized.sh warehouse large
