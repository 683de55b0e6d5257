#!/bin/sh
# Checks the answers for the large inputs in speed/large.stet. It has no time to keep to, so it runs
# as a development build, which has guards where an optimized one relies on proofs.
set -eu

stet run speed/large.stet
