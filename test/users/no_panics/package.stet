// This keeps the programs here out of the package's own project, where `must not panic` would cover
// all of the package's code. test/no_panics.sh copies them into a user's project.
stet 55
