# language: pt
Funcionalidade: Pagamentos

  Contexto:
    Dado que "Ana" tem saldo de R$ 1.500,00

  Cenário: Pix para um CPF
    Quando ela envia um Pix de R$ 249,9 para o CPF 123.456.789-09
    Então o saldo e R$ 1.250,10

  Esquema do Cenário: Compra em <parcelas>x
    Quando ela parcela R$ <preço> em <parcelas>x
    Então o pagamento fica <situação>

    Exemplos:
      | preço    | parcelas | situação              |
      | 1.200,00 | 12       | aprovado              |
      | 80,00    | 1        | aprovado              |
      | 9.000    | 3        | em análise por 2 dias |
      | 10.50    | 2        | recusado              |
