#!/bin/sh
# Tries the built program, $PROGRAM, on real folders and links. It runs in an empty folder.
set -eu

mkdir testes
echo 'pago {valor}' > frases
printf 'Funcionalidade: Pix\r\nCenário: um\r\nQuando pago R$ 1.234,5\r\n' > testes/a.feature
ln -s a.feature testes/atalho.feature
ln testes/a.feature testes/b.feature

"$PROGRAM" expand frases testes > out
test "$(wc -l < out)" -eq 1
grep -qF '"value":"1234.50"' out

"$PROGRAM" check frases testes testes/a.feature | grep -q '^1 scenario in 1 file'
cat testes/a.feature | "$PROGRAM" check frases /dev/stdin /dev/stdin | grep -q '^1 scenario in 1 file'

"$PROGRAM" --help | grep -q usage
"$PROGRAM" --help | grep -qF '[o|a]'
"$PROGRAM" --help | grep -qF '@rascunho'

test "$("$PROGRAM" forms frases)" = '1: pago {valor}'
if test -e /dev/full; then
  code=0
  "$PROGRAM" forms frases > /dev/full 2> complaint || code=$?
  test "$code" -eq 3
fi
