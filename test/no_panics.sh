#!/bin/sh
# Releases users' programs that declare `must not panic`. A release has to prove each guard that they
# reach in this package, and can't go by our `claim never panics`.
set -eu
. test/users/project.sh
programs=$package/test/users/no_panics

cp "$programs"/merge_files.stet src/main.stet
stet needs src/main.stet --fix
stet release

cp "$programs"/suite.stet suite.stet
stet build suite.stet --dev -o tmp/suite
tmp/suite
out/main
test "$(tmp/suite total)" = "[(2, 2), (3, 2)]"

cp "$programs"/steps.stet src/steps.stet
cp "$programs"/take_steps.stet src/main.stet
stet release
out/main
