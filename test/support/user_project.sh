# Makes users' projects that import this package. A script sources this from the project's top, and
# is then in a folder that's removed when it ends.
package=$PWD
work=$(mktemp -d)
trap 'rm -rf "$work"' EXIT
cd "$work"

# Runs a command that has to succeed, and shows what it printed only if it doesn't.
quietly() { "$@" > "$work/log" 2>&1 || { cat "$work/log"; exit 1; }; }

# Makes the project $1, which is a `tool` or a `package` as $2 says, and moves into it.
enter_new_project() {
  cd "$work"
  quietly stet new "$1" "$2" empty
  cd "$1"
  quietly stet add "$package" local/halogrid
}

# Lets the project take tiles out. It has to come before another package is added.
grant_random() { echo "  may use Random" >> package.stet; }
