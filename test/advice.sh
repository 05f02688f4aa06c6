#!/bin/sh
# Pastes the advice for a new child into a real shell, which has to make that very folder.
set -eu

export VISUAL=true HOME="$PWD/home"
drill() { "$PROGRAM" "$@"; }

follow_advice() {
  mkdir here
  (
    cd here
    message=$(drill "--dir=$1" 2>&1) && exit 1
    (eval "${message#*there, run: }") > /dev/null || exit 1
    [ -f "./$1/facts.txt" ] && [ "$(ls -Aq | wc -l)" -eq 1 ]
  ) || { printf 'The advice for "%s" is wrong.\n' "$1"; exit 1; }
  rm -r here
}

for name in 'Mary Ann' "O'Neil" -x --help '-a b' '~' '$HOME' '$(id)' edit kids/sam 'Zoë Ann'; do
  follow_advice "$name"
done

# Each ASCII character but the slash, at both ends of a name and inside it.
for code in $(seq 46) $(seq 48 127); do
  marked=$(printf "\\$(printf %o "$code")x")
  char=${marked%x}
  follow_advice "${char}a${char}b${char}"
done

# Messages can't show these as they are: a color code, a mark of direction, and U+10FEEB, which is
# also how Stet holds a stray byte.
for escaped in 'a\033[1mb' 'a\342\200\217b' 'a\364\217\273\253b'; do
  follow_advice "$(printf "$escaped")"
done

# No edit is advised for these, and one is refused in a single line, to which the runtime adds
# nothing.
mkdir here here/sam
cd here
for name in "$(printf 'Zo\353')" "$(printf 'a\nb\353')" missing/../sam missing/../kids/sam; do
  drill --dir "$name" 2> ../out && exit 1
  grep -q "A new child can't be started there" ../out
  drill --dir "$name" edit > ../out 2>&1 && exit 1
  grep -q "^drill: can't edit a list in " ../out
  [ "$(wc -l < ../out)" -eq 1 ]
  [ "$(ls -AR)" = "$(printf '.:\nsam\n\n./sam:')" ]
done

# With its folders there, a name may turn back.
drill --dir sam/../ann edit > /dev/null
[ -f ann/facts.txt ]
