#!/bin/sh
# Tries the built program, $PROGRAM, on real folders and links. It runs in an empty folder.
set -eu

mkdir testes
echo 'pago {valor}' > frases
printf 'Funcionalidade: Pix\r\nCenário: um\r\nQuando pago R$ 1.234,5\r\n' > testes/a.feature
ln -s a.feature testes/atalho.feature

"$PROGRAM" expand frases testes > out
test "$(wc -l < out)" -eq 1
grep -qF '"value":"1234.50"' out

"$PROGRAM" --help | grep -q usage
