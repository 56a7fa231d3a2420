#!/bin/sh
# An empty JOIN_CODES, as from a mistyped variable, mustn't start a server that anyone can join.
# A scene can't try this, since it takes "JOIN_CODES=" to mean that the variable isn't set.
said=$(JOIN_CODES= timeout 20 "$PROGRAM" 2>&1)
status=$?
echo "$said"
[ $status = 2 ] && echo "$said" | grep -q JOIN_CODES
