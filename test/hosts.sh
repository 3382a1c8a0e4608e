#!/bin/sh
set -e
# Builds the library, and runs the C programs that call it. It runs in the package's folder.

stet build --lib c backpack.stet -o dist/c

# compile NAME FLAGS... builds hosts/c/NAME.c as dist/NAME.
compile() {
  name=$1
  shift
  cc -Wall -Wextra -Werror "$@" -iquote dist/c "hosts/c/$name.c" dist/c/backpack_rt.c \
    dist/c/libbackpack.a -pthread -o "dist/$name"
}

# The sanitizer fails the run if anything is leaked or freed twice.
for program in test demo; do
  compile "$program" -g -fsanitize=address,undefined -fno-sanitize-recover=all
done
dist/test
dist/demo > dist/demo.txt
diff hosts/c/demo.txt dist/demo.txt

# README.md's program has to print what README.md says that it does.
block() { sed -n "/^\`\`\`$1\$/,/^\`\`\`\$/p" README.md | sed '1d;$d'; }
block c > dist/game.c
cc -O2 -Wall -Wextra -Werror -iquote dist/c dist/game.c dist/c/libbackpack.a -pthread -o dist/game
dist/game > dist/game.txt
block text | diff - dist/game.txt

compile large -O2
dist/large
