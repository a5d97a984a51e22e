#!/bin/sh
# Checks what the README tells a controller that mustn't panic, in a project that adds the package.
# Run it from the project's top. Its first run takes over a minute, to prove the heap again.
set -e

package=$(pwd)
folder=$(mktemp -d)
trap 'rm -r "$folder"' EXIT
cp package.stet "$folder"
cd "$folder"
stet add "$package" local/compactfit

sed -n '/^must only panic explicitly$/,/^```/p' "$package/README.md" | sed '$d' > main.stet
if [ ! -s main.stet ]; then
  echo "the README has no example of a controller that mustn't panic"
  exit 1
fi

stet prove main.stet

# If the stricter line is ever accepted, the README should stop warning of it.
sed 's/^must only panic explicitly$/must not panic/' main.stet > strict.stet
stet prove strict.stet -v > report 2>&1 || true
for call in allocate free bytes write step; do
  if ! grep -q "unproved: \`$call\` may panic" report; then
    cat report
    echo "the README says that \`must not panic\` rejects \`$call\`"
    exit 1
  fi
done
