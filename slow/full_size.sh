#!/bin/sh
# Runs the checks of test/agreement.sh, test/classify.sh and test/defaults.sh on ten million
# samples, which needs an optimised build.
# Run it in an empty folder, with the built program's path in PROGRAM.
set -e

SESSIONS=167 MINUTES=10 "$(dirname "$0")/../test/agreement.sh"
SESSIONS=167 MINUTES=10 "$(dirname "$0")/../test/classify.sh"
SESSIONS=167 "$(dirname "$0")/../test/defaults.sh"
