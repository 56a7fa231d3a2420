#!/bin/sh
# An empty setting, as from a mistyped variable, mustn't start a server that takes anyone or any map.
# A scene can't try this, since it takes "JOIN_CODES=" to mean that the variable isn't set.
for setting in JOIN_CODES APPROVED_MAPS; do
  said=$(env "$setting=" timeout 20 "$PROGRAM" 2>&1)
  status=$?
  echo "$said"
  [ $status = 2 ] && echo "$said" | grep -q $setting || exit 1
done
