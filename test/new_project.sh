# Other scripts begin with this. It moves into a new project that imports the package, and is removed
# when the script ends. $package is the package's folder. It has no #! line, so that `stet test`
# doesn't run it by itself.
package=$PWD
project=$(mktemp -d)
trap 'rm -rf "$project"' EXIT
cd "$project"
stet new . tool empty
stet add "$package" local/askrank
