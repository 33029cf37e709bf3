"""Writes a company's whole suite, to time: python3 bench/make_suite.py FOLDER [FILES] [SEED]

FOLDER gets frases.txt, with 3,000 phrases, and suite/, with 10,000 features by default. Each has a
background, ten plain scenarios and ten outlines of nine rows, which makes a million scenarios of
about six steps. About one step in 50 has a typo, and one in 300 is ambiguous.
"""
import random
import sys
from pathlib import Path

PHRASES, OUTLINES, ROWS = 3000, 10, 9
TYPO_RATE, AMBIGUOUS_RATE = 1 / 50, 1 / 300

SHORT_WORDS = "o a os as um uma de do da em no na com sem por para que é não já ao à seu sua".split()
LONG_WORDS = """cliente lojista banco emissor cartão conta saldo limite Pix boleto TED fatura saque
    tarifa débito crédito taxa juros prazo chave senha loja caixa lote nota recibo extrato compra
    venda parcela estorno cobrança depósito transação análise risco fraude agência titular pedido
    envia paga agenda cancela aprova contesta liquida recusa recebe vê tem fica está abre fecha gera
    exibe confirma informa consulta novo ativo válido pago vencido diário mensal total menor maior
    hoje após antes até tela erro aviso código valor data dia mês""".split()
FIRST_NAMES = "Ana João Maria José Luís Inês Caio Bia Davi Lúcia Otávio Célia Rui Márcia Zé".split()
LAST_NAMES = "Silva Souza Lima Araújo Melo Sá Dias Brandão Reis Gonçalves Luz Simões Paz".split()

COLUMNS = {"nome": "texto", "preço": "valor", "qtd": "inteiro", "data": "código", "cpf": "código"}
SLOTS = ["{texto}", "{valor}", "{inteiro}", "{código}"]

folder = Path(sys.argv[1])
files = int(sys.argv[2]) if len(sys.argv) > 2 else 10_000
rng = random.Random(int(sys.argv[3]) if len(sys.argv) > 3 else 1)


def words(count):
    return [rng.choice(SHORT_WORDS if rng.random() < 0.5 else LONG_WORDS) for _ in range(count)]


def new_phrase(slots):
    parts = words(min(rng.randint(4, 15), rng.randint(4, 15)) - len(slots) // 2)
    for slot, at in zip(slots, sorted(rng.sample(range(1, len(parts) + 1), len(slots)), reverse=True)):
        parts.insert(at, slot)
    return parts


def cell(column):
    if column == "nome":
        return f"{rng.choice(FIRST_NAMES)} {rng.choice(LAST_NAMES)}"
    if column == "preço":
        reais = f"{rng.randrange(10 ** rng.randint(1, 5)):,}".replace(",", ".")
        return f"{reais},{rng.randrange(100):02}"
    if column == "qtd":
        return str(rng.randrange(1, 10 ** rng.randint(1, 3)))
    if column == "data":
        return f"{rng.randint(1, 28):02}/{rng.randint(1, 12):02}/{rng.randint(2020, 2030)}"
    return "{:03}.{:03}.{:03}-{:02}".format(*(rng.randrange(n) for n in (1000, 1000, 1000, 100)))


def written(slot):
    column = rng.choice([name for name, kind in COLUMNS.items() if kind == slot[1:-1]])
    return {"nome": '"{}"', "preço": "R$ {}"}.get(column, "{}").format(cell(column))


def misspelled(phrase):
    if typos and rng.random() < 0.17:
        return rng.choice(typos)
    index = rng.choice([at for at, part in enumerate(phrase) if part not in SLOTS])
    word = phrase[index]
    at = rng.randrange(len(word))
    word = word[:at] + rng.choice("bcfghjlmnpqrtvxz") + word[at + rng.randrange(2):]
    typos.append(phrase[:index] + [word] + phrase[index + 1:])
    return typos[-1]


def steps(count, blanks):
    for index in range(count):
        luck = rng.random()
        phrase = rng.choice(overlapping if luck < AMBIGUOUS_RATE else in_use)
        if luck > 1 - TYPO_RATE:
            phrase = misspelled(phrase)
        parts = [
            part if part not in SLOTS else blanks[part] if blanks and rng.random() < 0.8 else written(part)
            for part in phrase
        ]
        keyword = {0: "Dado", 2: "Quando", 4: "Então"}.get(index, "E")
        yield f"    {keyword} {' '.join(parts)}"


def outline():
    names = ["nome", "preço", "qtd", rng.choice(["data", "cpf"])]
    in_cell, in_step = rng.choice([("R$ ", ""), ("", "R$ ")])
    blanks = dict(zip(SLOTS, ['"<nome>"', in_step + "<preço>", "<qtd>", f"<{names[3]}>"]))
    rng.shuffle(names)
    rows = [names] + [[in_cell * (name == "preço") + cell(name) for name in names] for _ in range(ROWS)]
    widths = [max(map(len, column)) for column in zip(*rows)]
    yield f"\n  Esquema do Cenário: {' '.join(words(3))}{rng.choice(['', ' de <nome>'])}"
    yield from steps(rng.randint(5, 7), blanks)
    yield "\n    Exemplos:"
    for row in rows:
        yield "      | " + " | ".join(text.ljust(width) for text, width in zip(row, widths)) + " |"


def feature():
    yield f"# language: pt\nFuncionalidade: {' '.join(words(4))}\n\n  Contexto:"
    yield from steps(rng.randint(2, 3), None)
    for is_outline in rng.sample([False, True] * OUTLINES, 2 * OUTLINES):
        if is_outline:
            yield from outline()
        else:
            yield f"\n  Cenário: {' '.join(words(4))}"
            yield from steps(rng.randint(5, 7), None)


overlapping = [new_phrase(["{inteiro}"]) for _ in range(10)]
distinct = [new_phrase(rng.choices(SLOTS, k=rng.choice([0, 1, 1, 2, 3]))) for _ in range(PHRASES - 20)]
in_use, typos = distinct[:-100], []
listed = [" ".join(phrase) for phrase in distinct + overlapping]
listed += [phrase.replace("{inteiro}", "{número}") for phrase in listed[-10:]]
rng.shuffle(listed)

(folder / "suite").mkdir(parents=True, exist_ok=True)
(folder / "frases.txt").write_text("\n".join(listed) + "\n", encoding="utf-8")
for number in range(files):
    path = folder / "suite" / f"pagamentos_{number:05}.feature"
    path.write_text("\n".join(feature()) + "\n", encoding="utf-8")
