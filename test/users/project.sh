# Makes a user's project, which adds this package, and goes into it. The scripts in test/ read this
# file with `.`, and the project is removed when they exit.
package=$PWD
work=$(mktemp -d)
trap 'rm -rf "$work"' EXIT

stet new "$work/user" tool empty
cd "$work/user"
stet add "$package" local/coverage
