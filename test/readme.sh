#!/bin/sh
# Runs README.md's first example, which has to print what's shown there.
. test/setup.sh

# Prints the first block of README.md that's in this language.
first_block() {
  awk -v fence='```'"$1" 'found && /^```/ { exit } found { print } $0 == fence { found = 1 }' \
    "$package/README.md"
}

first_block stet > src/main.stet
first_block text > expected.txt
stet run src/main.stet > printed.txt 2> run.log || { cat run.log; exit 1; }
diff expected.txt printed.txt
