// Which files are read, in what order, and what happens to one that can't be used.
import file_details
import server/scenarios { CommandResult, main_host, run_command, write_file }
import ./helpers { good_feature, one_match, payment_phrases, with_tool }

const expanded: Text = `{"file":"testes/pix/a.feature","line":2,"name":"um","steps":[{"line":3,`
  + `"keyword":"Quando","wording":"pago {valor}","verdict":"matched","phrases":[1],`
  + `"values":[{"kind":"valor","written":"R$ 1.000","value":"1000.00"}]}]}`
  + "\n"

test "expand finds a folder's features, and reads each only once" with scenarios {
  with_tool(() => {
    expect run_command("expand frases testes/ ./testes/pix/a.feature")
      == CommandResult { stdout: expanded }
  })
}

test "a folder's A.FEATURE is checked" with scenarios {
  with_tool(() => {
    write_file("f.txt", payment_phrases)
    write_file("s/A.FEATURE", "Funcionalidade: A\n  Cenário: à vista\n    Quando pago R$ 5 em 1x\n")
    write_file("s/b.feature", good_feature)
    write_file("s/pix/c.Feature", "Funcionalidade: C\nCenário: à vista\nQuando pago R$ 7 em 1x\n")
    write_file("s/d.feature.bak", "rascunho\n")
    report = """
      Ambiguous step: pago \{valor} em \{inteiro}x
        fits f.txt:1: pago \{valor} em \{inteiro}x
        fits f.txt:2: pago \{valor} em 1x
        at s/A.FEATURE:3
        at s/pix/c.Feature:3

      3 scenarios in 3 files. Steps: 1 matched, 0 unknown, 2 ambiguous.

      """

    expect run_command("check f.txt s") == CommandResult { exit_code: 1, stdout: report }
  })
}

test "files that cores handle at once come out in order, and each only once" with scenarios {
  with_tool(() => {
    var places = "", listed = ""
    for number in 100..170 {
      name = "muitos/{number}.feature"
      write_file(name, "Funcionalidade:\nFundo:\nRegra:\nFundo:\nE voo\nRegra:\nCenário:")
      places.add("  at {name}:5\n")
      listed.add(`{"file":"` + name + `","line":7,"name":"","steps":[]}` + "\n")
    }

    expect run_command("expand frases muitos muitos") == CommandResult { stdout: listed }
    expect run_command("check frases muitos muitos").stdout.contains("saio\n{places}\n")
  })
}

test "nothing is matched without good phrases and some features" with scenarios {
  with_tool(() => {
    expect run_command("expand frases outros")
      == CommandResult { exit_code: 2, stderr: "stepmatch: outros: it has no .feature files\n" }
    expect run_command("expand frases").exit_code == 2

    write_file("frases", concat(["saio\nn", [u8(0xE3)], "o"]))
    expect run_command("expand frases testes")
      == CommandResult { exit_code: 2, stderr: "stepmatch: frases:2: this isn't UTF-8\n" }
  })
}

test "a file that can't be used is reported, and the others are still expanded" with scenarios {
  with_tool(() => {
    write_file("ruim", "\nFeature: Pix")
    expect run_command("expand frases ruim nada testes") == CommandResult {
      exit_code: 2,
      stdout: expanded,
      stderr: "stepmatch: ruim:2: expected Funcionalidade:\nstepmatch: nada: no such file or folder\n",
    }
  })
}

test "no phrase is called unused while a file goes unchecked" with scenarios {
  with_tool(() => {
    write_file("testes/b.feature", "Funcionalidade:\nCenário:\nE saio\nops")
    expect run_command("check frases testes") == CommandResult {
      exit_code: 2,
      stdout: "1 file couldn't be checked, so unused phrases aren't listed.\n{one_match}",
      stderr: "stepmatch: testes/b.feature:4: expected a step, or a heading such as Cenário:\n",
    }
  })
}

fn restrict(path: Path, mode: Int) {
  main_host().edit_disk(disk => with Fs, Disk, FileInfo, FileControl = edit disk {
    file_details.chmod(path, mode) catch _ { panic("the test has made this path") }
  })
}

test "a folder that can't be searched stops either command, and isn't passed over" with scenarios {
  with_tool(() => {
    write_file("testes/b.feature", "Funcionalidade:\nCenário:\nE saio")
    restrict("testes/pix", each(0o000, 0o300, 0o600))
    done = run_command("{each("check", "expand")} frases testes")
    expect done
      == CommandResult { exit_code: 2, stderr: "stepmatch: testes/pix: access is denied\n" }
  })
}

test "a file that may not be read is reported, and the others are still checked" with scenarios {
  with_tool(() => {
    write_file("testes/b.feature", "Funcionalidade:\nCenário:\nE saio")
    restrict("testes/b.feature", 0o200)
    expect run_command("check frases testes testes") == CommandResult {
      exit_code: 2,
      stdout: "1 file couldn't be checked, so unused phrases aren't listed.\n{one_match}",
      stderr: "stepmatch: testes/b.feature: access is denied\n",
    }

    restrict("frases", 0o200)
    expect run_command("check frases testes")
      == CommandResult { exit_code: 2, stderr: "stepmatch: frases: access is denied\n" }
  })
}

test "a repeated file keeps its first name, and an empty one is accepted" with scenarios {
  with_tool(() => {
    write_file("f.txt", "saio\n")
    write_file("s/a.feature", "Funcionalidade: F\nCenário: a\nE saiu\nE saio\n")
    write_file("s/b.feature", "Funcionalidade: F\nCenário: b\nE saiu\n")
    write_file("s/vazio.feature", "")
    report = """
      Unknown step: saiu
        nearest f.txt:1: saio
        at ./s/b.feature:3
        at s/a.feature:3

      2 scenarios in 3 files. Steps: 1 matched, 2 unknown, 0 ambiguous.

      """

    expect run_command("check f.txt ./s/b.feature s s/")
      == CommandResult { exit_code: 1, stdout: report }
  })
}
