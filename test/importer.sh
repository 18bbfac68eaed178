#!/bin/sh
# Releases programs as a user would: in a project of their own, which adds this package. A release
# proves again the claims that it depends on, without proofs/ and with only the code that the program
# reaches, so a proof that passes here may fail there.
set -eu
. test/users/project.sh

# Prints README.md's block of this language.
readme_block() { sed -n "/^\`\`\`$1\$/,/^\`\`\`\$/p" "$package/README.md" | sed '1d;$d'; }

readme_block stet > src/main.stet
stet release
out/main > "$work/printed"
readme_block text | diff - "$work/printed"

for program in "$package"/test/users/*.stet; do
  echo "Releasing test/users/${program##*/}"
  sed 's|^import coverage|import local/coverage|' "$program" > src/main.stet
  stet release
  out/main
done
