#!/usr/bin/env python3
"""Runs the built program, $PROGRAM, on a large suite and on a few extreme files, and times it."""
import itertools
import os
import random
import subprocess
import time
from pathlib import Path

FILES, OUTLINES, ROWS, STEPS = 2000, 10, 9, 6

SUBJECTS = ["o cliente", "a lojista", "o banco", "a adquirente", "o emissor", "a maquininha",
            "o antifraude", "a tesouraria", "o pagador", "a bandeira"]
VERBS = ["envia", "estorna", "agenda", "cancela", "aprova", "contesta", "liquida", "antecipa",
         "recusa", "concilia"]
THINGS = ["um Pix", "um boleto", "uma TED", "uma cobrança", "uma fatura", "um saque", "um depósito",
          "uma tarifa", "um débito", "uma transação"]
ENDINGS = ["de {valor} para {texto}", "de {valor} em {inteiro}x no dia {código}"]
PHRASES = [" ".join(words) for words in itertools.product(SUBJECTS, VERBS, THINGS, ENDINGS)]

WRITTEN = {"valor": "R$ 1.234,56", "texto": '"João"', "inteiro": "12", "código": "07/01/2027"}
BLANKS = {"valor": "R$ <preço>", "texto": '"<nome>"', "inteiro": "<n>", "código": "<n>/01/2027"}


def write(name, text):
    Path(name).write_text(text, encoding="utf-8")


def feature(rng):
    """Each feature has one misspelled step, and a plain scenario beside each outline."""
    typo = rng.choice(PHRASES).format(**WRITTEN).replace(" de ", f" d{rng.choice('aiou')} ")
    lines = ["Funcionalidade: Pagamentos", "  Contexto:", f"    Dado {typo}"]
    for _ in range(OUTLINES):
        for heading, values in [("Cenário", WRITTEN), ("Esquema do Cenário", BLANKS)]:
            lines.append(f"  {heading}: uma operação")
            lines += [f"    Quando {rng.choice(PHRASES).format(**values)}" for _ in range(STEPS)]
        lines += ["    Exemplos:", "      | preço | nome | n |"]
        lines += [f"      | {rng.randrange(999)},90 | Conceição | {n} |" for n in range(ROWS)]
    return "\n".join(lines)


def run(command, features, exit_code):
    """Returns the number of lines that the command printed, and the last of them."""
    start = time.monotonic()
    with open("out", "wb") as out:
        done = subprocess.run([os.environ["PROGRAM"], command, "frases", features], stdout=out, timeout=50)
    print(f"{command} {features}: {time.monotonic() - start:.2f} s")
    assert done.returncode == exit_code, done.returncode
    count, last = 0, b""
    with open("out", "rb") as out:
        for count, last in enumerate(out, 1):
            pass
    return count, last.decode()


def expect(features, scenarios, matched, unknown, drafts=0):
    _, summary = run("check", features, 1 if unknown else 0)
    assert summary.startswith(f"{scenarios:,} scenario"), summary
    ending = f" Drafts: {drafts:,}.\n" if drafts else "\n"
    assert summary.endswith(f" {matched:,} matched, {unknown:,} unknown, 0 ambiguous.{ending}"), summary
    assert run("expand", features, 0)[0] == scenarios + drafts


write("frases", "\n".join(PHRASES))
os.makedirs("suite", exist_ok=True)
seeded = random.Random(1)
for index in range(FILES):
    write(f"suite/{index}.feature", feature(seeded))
total = FILES * OUTLINES * (1 + ROWS)
expect("suite", total, total * STEPS, FILES)

START = "Funcionalidade:\nCenário:\n"
OUTLINE = START + "E o banco envia um Pix de R$ <c0> para <c1>\nExemplos:\n"
write("tall", OUTLINE + "|c0|c1|\n" + "|1,50|Ana|\n" * 500_000)
expect("tall", 500_000, 500_000, 0)

write("wide", OUTLINE + "".join(f"|c{n}" for n in range(200_000)) + "|\n" + "|1|a" * 100_000 + "|")
expect("wide", 1, 1, 0)

write("described", OUTLINE + "Exemplos:\n".join(["Um caso comum.\n|c0|c1|\n|1,50|Ana|\n"] * 100_000))
expect("described", 100_000, 100_000, 0)

# Every other table is a draft, whose row fits no phrase.
TABLES = "|c0|c1|\n|1,50|Ana|\n@rascunho\nExemplos:\n|c0|c1|\n|1.5|Ana|\n"
write("drafts", OUTLINE + "Exemplos:\n".join([TABLES] * 100_000))
expect("drafts", 100_000, 100_000, 0, drafts=100_000)

runs = ["“", " 'a", "<", "\\", "1 ", "R$ "]
write("long", START + "".join(f"E {text * 20_000}\n" for text in runs))
expect("long", 1, 0, len(runs))

# Every phrase has choices, and a hundred of them have as many forms as a phrase may.
WIDEST = " [a|b|c|d|e|f|g|h|i|]" * 3
write("frases", "\n".join(f"[que|] {phrase} [hoje|]" if index % 20 else phrase + WIDEST
                          for index, phrase in enumerate(PHRASES)))
expect("suite", total, total * STEPS, FILES)

# All of these forms have one wording.
write("frases", "o dígito é " + "[0|1|2|3|4|5|6|7|8|9]" * 3)
write("digits", START + "E o dígito é <n>\nExemplos:\n|n|\n" + "".join(f"|{n}|\n" for n in range(20_000)))
expect("digits", 20_000, 1000, 19_000)
