#!/bin/sh
# Starts the built program with every short path, since only it has the limits in package.stet. A
# path is refused just when the shell finds that .. follows a missing folder, and nothing is made.
# There's no terminal, so a game that accepts its path stops at that.
set -eu
mkdir -p 1/2/3/4/here/here far/away
ln -s "$PWD/far/away" 1/2/3/4/link
top=$PWD
before=$(ls -R "$top")
cd 1/2/3/4

# The arguments are the record's folder as it was given, and then the command.
check() {
  folder=$1/
  shift
  wanted="can't use the terminal"
  case $folder in
    */../*) [ -d "${folder%/../*}/.." ] || wanted="folder*is missing" ;;
  esac

  code=0
  said=$("$@" 2>&1 </dev/null) || code=$?
  case $code:$said in
    1:*$wanted*) ;;
    *) echo "$* exited with $code, and said: $said"; exit 1 ;;
  esac
}

names="here absent link .. . ..odd"
for a in here absent link ..; do
  for b in $names; do
    for c in $names; do
      for given in "$a/$b/$c" "$PWD/$a/$b/$c/../new"; do
        check "$given" "$PROGRAM" --record "$given/r"
        check "$given" env XDG_DATA_HOME="$given" "$PROGRAM"
      done
    done
  done
done

[ "$(ls -R "$top")" = "$before" ] || { echo "something was made"; exit 1; }
