// Keys that don't rise, and the reason that `diff` gives.
import server/scenarios { CommandResult, read_file, run_command, write_file }
import ./scenes { refusal, with_tool }

// Keys are compared as they're written, so these are in order.
table Line     | text: Str          | rank: Int | has_open_quote: Bool {
  blank        | ""                 | 0         | false
  no_key       | ",Aho"             | 0         | false
  space        | " "                | 1         | false
  just_a_quote | "\""               | 2         | true
  bare         | "1,Aho"            | 3         | false
  quoted       | "2,\"Berg, Bo\""   | 4         | false
  opens        | "3,\"Storgatan 1"  | 5         | true
  escapes      | "4,\"The \"\"Elms" | 6         | true
  closes       | "Uppsala\""        | 7         | true
}

test "keys have to rise" with scenarios {
  with_tool(() => {
    write_file("numbers", "id;name;ward\n9;Ed;North\n10;Flo;North\n")
    expect run_command("diff old numbers patch")
      == refusal(1, "numbers: line 3: the key isn't above the one before it")
    expect read_file("patch") is none
    expect run_command("diff old numbers patch --numeric").exit_code == 0
  })
}

test "a repeated key is refused" with scenarios {
  with_tool(() => {
    write_file("old", "id,name\n1,Aho\n2,Berg\n")
    write_file("new", "id,name\n1,Aho\n2,Berg\n2,Dahl\n")
    expect run_command("diff old new patch")
      == refusal(1, "new: line 4: the key isn't above the one before it")
  })
}

test "a blank line, or a newline between quotes, is given as the reason" with scenarios {
  with_tool(() => {
    (text, reason) = each(
      ("id,name\r\n1,Aho\r\n2,Berg\r\n\r\n", "line 4: the line is blank"),
      (
        "id,address\n1,\"Storgatan 1\nUppsala\"\n2,Kalmar\n",
        "line 4: the key isn't above the one before it, and a quoted field can't hold a newline",
      ),
    )

    write_file("odd", text)
    expect run_command("diff {each("odd new", "old odd")} patch") == refusal(1, "odd: {reason}")
  })
}

test "a refusal's reason is true of the line that it names" (lines: List<Line>, has_crlf: Bool)
    with scenarios {
  with_tool(() => {
    ending = if has_crlf { "\r\n" } else { "\n" }
    write_file("old", "id,name\n")
    write_file("odd", "id,name{ending}" + lines.map(line => "{line.text}{ending}").join(""))
    result = run_command("diff {each("odd old", "old odd", "odd odd --no-rules")} patch")
    for at in 1..lines.size {
      (previous, line) = (lines[at - 1], lines[at])
      if previous.rank < line.rank { continue }
      expect result.exit_code == 1 and result.stderr.starts_with("regdelta: odd: line {at + 2}: ")
      expect result.stderr.contains("blank") == (line is :blank)
      expect result.stderr.contains("the key isn't above the one before it") == (line is not :blank)
      expect result.stderr.contains("newline") == (previous.has_open_quote or line.has_open_quote)
      return
    }

    expect result.exit_code == 0
  })
}

test "sorted keys are accepted, whatever the new header is like" with scenarios {
  with_tool(() => {
    write_file("old", "id;name\n1;Ada\n10;Bo\n2;Cy\n")
    text = each("", "id\n", "\"id, old\";name\n1;Ada\n10;Bo\n", "id,name\n1,Ada\n10,Bo\n2,Cy\n")
    write_file("new", text)
    expect run_command("diff old new patch").stderr == ""
    expect run_command("apply old patch out") == CommandResult {} and read_file("out") == text
  })
}
