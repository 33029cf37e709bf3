// These tests run the real main on a simulated machine.
import server/scenarios { CommandResult, run_command, write_file }

fn with_tool(scene: fn()) {
  files: [(Str, [u8])] = [
    ("frases", "pago \{valor}\nsaio\n"),
    ("testes/pix/a.feature", "Funcionalidade: Pix\nCenário: um\nQuando pago R$ 1.000\n"),
    ("testes/leia-me.md", "Não é um teste."),
    ("outros/leia-me.md", ""),
  ]

  scenarios.run(main, autostart: false, files: files, scene)
}

const expanded: Text = `{"file":"testes/pix/a.feature","line":2,"name":"um","steps":[{"line":3,`
  + `"keyword":"Quando","wording":"pago {valor}","verdict":"matched","phrases":[1],`
  + `"values":[{"kind":"valor","written":"R$ 1.000","value":"1000.00"}]}]}`
  + "\n"

test "expand finds a folder's features, and reads each only once" with scenarios {
  with_tool(() => {
    expect run_command("expand frases testes/ ./testes/pix/a.feature")
      == CommandResult { stdout: expanded }
  })
}

test "a file that can't be used is reported, and the others are still expanded" with scenarios {
  with_tool(() => {
    write_file("ruim", "\nFeature: Pix")
    expect run_command("expand frases ruim nada testes") == CommandResult {
      exit_code: 2,
      stdout: expanded,
      stderr: "stepmatch: ruim:2: expected Funcionalidade:\nstepmatch: nada: no such file or folder\n",
    }
  })
}

test "nothing is matched without good phrases and some features" with scenarios {
  with_tool(() => {
    expect run_command("expand frases outros")
      == CommandResult { exit_code: 2, stderr: "stepmatch: outros: it has no .feature files\n" }
    expect run_command("expand frases").exit_code == 2

    write_file("frases", concat(["saio\nn", [u8(0xE3)], "o"]))
    expect run_command("expand frases testes")
      == CommandResult { exit_code: 2, stderr: "stepmatch: frases:2: this isn't UTF-8\n" }
  })
}
