# As frases que os nossos testes entendem.
que {texto} tem saldo de {valor}
ela envia um Pix de {valor} para o CPF {código}
ela parcela {valor} em {inteiro}x
ela parcela {valor} em 1x
o pagamento fica {texto}
o saldo é {valor}
o boleto vence em {código}
