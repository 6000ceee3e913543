#!/bin/sh
# Runs the README's examples with the built program.
set -e
demo="$(dirname "$0")/../demo"

code=0
"$PROGRAM" convert "$demo/templates" --policy "$demo/policy.txt" --characters "$demo/characters" \
  --out converted > report || code=$?
test "$code" = 1
diff report - <<'END'
antrag.fodt: converted with 1 local override; falls back on OpenSymbol
bescheid.fodt: blocked by Arial (U+260E), Frutiger
urkunde.fodt: blocked by Frutiger

1 converted, 0 unchanged, 2 blocked, 0 failed
Font      Blocks  Alone  Missing characters
Frutiger       2      1
Arial          1      0  U+260E
END

test "$("$PROGRAM" fonts converted)" = 'antrag.fodt: Liberation Sans, OpenSymbol'
