// These tests run the real main on a simulated machine.
import random
import server/scenarios {
  CommandResult, check_all_or_nothing, read_file, run_command, start_command, write_file,
}
import ./model { Note, Rules }
import ./samples

const simple = "id code [A-Z][0-9]\ngoods text\nvalue amount\n"

// Runs the scene on a machine where the file `columns` has this description.
fn with_tool(columns: Str, scene: fn()) {
  scenarios.run(main, autostart: false, files: [("columns", columns)], scene)
}

// What a run leaves in its three files, without the report's heading.
data Run { exit_code: Int = 0, mended: Text = "", unresolved: Text = "", entries: Text = "" }

fn mend_with(options: Str, input: Str) -> Run {
  result = run_command("-c columns -u bad -r report {options}", input: input)
  Run {
    exit_code: result.exit_code,
    mended: result.stdout,
    unresolved: read_file("bad") else panic("the unresolved lines are saved"),
    entries: (read_file("report") else panic("the report is saved")).trim_prefix(report.heading),
  }
}

test "valid rows are copied, and the others are set aside" with scenarios {
  with_tool(simple, () => {
    write_file("in", "A1,nuts,5\r\nA2,bolts,?\n\"A3\",\"a,\nb\",7")
    expect run_command("-c columns -u bad -o good in") == CommandResult {
      exit_code: 1,
      stderr: "rowmend: rows written: 2 valid, 0 repaired; "
        + "lines set aside: 0 tied, 1 with no fit, 0 too long\n",
    }

    expect read_file("good") == "A1,nuts,5\r\n\"A3\",\"a,\nb\",7"
    expect read_file("bad") == "A2,bolts,?\n"
  })
}

test "a clean run exits with 0, and empties an earlier run's unresolved rows" with scenarios {
  with_tool(simple, () => {
    input = each("", "A1\ta,b\t5\n")
    write_file("bad", "stale")
    result = run_command("-c columns -u bad -s tab", input: input)
    expect result.exit_code == 0 and result.stdout == input
    expect read_file("bad") == ""
  })
}

test "a line that's longer than the window is set aside whole" with scenarios {
  long_line = "A1,{"x".repeat(300_000)},5\n"
  with_tool(simple, () => {
    write_file("in", long_line + "A2,nuts,5\n")
    result = run_command("-c columns -u bad -w 20 in")
    expect result.stdout == "A2,nuts,5\n" and result.stderr.contains("1 too long")
    expect read_file("bad") == long_line
  })
}

test "a run that can't start exits with 2, and writes nothing" with scenarios {
  with_tool(simple, () => {
    write_file("in", "id number\n")
    (arguments, message) = each(
      ("-c columns -u bad missing", "rowmend: \"missing\": no such file or folder"),
      ("-c in -u bad", "rowmend: in: line 1: expected a name"),
      ("-c columns -u bad -s ';;'", "--separator must be"),
      ("-c columns -u bad -s 5", "--separator must be"),
      ("-c columns -u bad -s '\"'", "--separator must be"),
      ("-c columns -u bad -w 0", "--window"),
      ("-c columns -u bad --exclude TOTAL --exclude ''", "--exclude can't"),
      ("-c columns -u bad --exclude 'TOTAL\r'", "--exclude can't"),
      ("-c columns -u bad --exclude 'a\nb'", "--exclude can't"),
      ("-c columns", "--unresolved"),
    )
    result = run_command(arguments)
    expect result.exit_code == 2 and result.stderr.contains(message)
    expect read_file("bad") is none
  })
}

test "a reader that goes away ends the tool with 141" with scenarios {
  with_tool(simple, () => {
    write_file("in", "A1,nuts,5\n")
    process = start_command("-c columns -u bad in")
    process.close_output()
    expect process.wait_for_exit(1m) == 141
  })
}

test "the report gives the lines and the outcome of all that wasn't valid" with scenarios {
  long_line = "A5,\"a\nb\",{"5".repeat(300_000)}\n"
  with_tool(simple, () => {
    write_file("in", "A1,\"a\nb\",5\nA2,a,b\nc,5\nA3,a\nb,1,234\nA4,a\n\n{long_line}A6,3\",5")
    result = run_command("-c columns -u bad -r report -w 20 in")
    expect result.stdout == "A1,\"a\nb\",5\nA2,\"a,b\nc\",5\nA6,\"3\"\"\",5"
    expect read_file("bad") == "A3,a\nb,1,234\nA4,a\n\n{long_line}"
    expect result.stderr.contains(
      "1 valid, 2 repaired; lines set aside: 2 tied, 2 with no fit, 2 too"
    )
    expect read_file("report") == """
      first_line,last_line,outcome,cost
      3,4,repaired,2
      5,6,tie,2
      7,7,no_fit,
      8,8,no_fit,
      9,10,too_long,
      11,11,repaired,0

      """
  })
}

test "a byte-order mark and a header are copied" with scenarios {
  with_tool(simple, () => {
    mark = each("", "\u{feff}")
    (flag, header) = each(("", ""), ("--header", "id,\"goods\nor services\",value\r\n"))
    result = run_command("-c columns -u bad {flag}", input: "{mark}{header}A1,a,b,5\n")
    expect result.exit_code == 0 and result.stdout == "{mark}{header}A1,\"a,b\",5\n"
  })
}

test "a header is copied whole, even if its second line looks like a row" with scenarios {
  input = "\"Declaration\nnumber\",goods,value\nA1,a,5\n"
  with_tool("id code\ngoods text\nvalue amount\n", () => {
    write_file("in", input)
    result = run_command("-c columns -u bad --header in")
    expect result.stdout == input and result.exit_code == 0
  })
}

test "a header that's longer than the window is set aside" with scenarios {
  with_tool(simple, () => {
    write_file("in", "id,goods,value\nA1,a,5\n")
    expect run_command("-c columns -u bad --header -w 10 in").stdout == "A1,a,5\n"
    expect read_file("bad") == "id,goods,value\n"
  })
}

test "with --no-quotes, two stray quotes don't swallow the rows between them" with scenarios {
  with_tool(samples.readme, () => {
    input = """
      DE0001,2026-11-02,"Best nuts,5.00
      DE0002,2026-11-02,tea,6.00
      DE0003,2026-11-02,pipe 3",7.00

      """
    mended = input.replace(`"Best nuts`, `"""Best nuts"`).replace(`pipe 3"`, `"pipe 3"""`)
    expect mend_with("--no-quotes", input)
      == Run { mended, entries: "1,1,repaired,0\n3,3,repaired,0\n" }
    expect run_command("-c columns -u bad", input: input).stdout == input
  })
}

test "with --no-quotes, only a well-formed header has quoted fields" with scenarios {
  with_tool(samples.readme, () => {
    header = "declaration,accepted,\"goods,\nas declared\",value\n"
    quoted_amount = "DE0002,2026-11-02,tea,\"5.00\"\n"
    input = "{header}DE0001,2026-11-02,\"Alpha\",5.00\n{quoted_amount}"
    expect mend_with("--no-quotes --header", input) == Run {
      exit_code: 1,
      mended: "{header}DE0001,2026-11-02,\"\"\"Alpha\"\"\",5.00\n",
      unresolved: quoted_amount,
      entries: "3,3,repaired,0\n4,4,no_fit,\n",
    }

    expect mend_with("--no-quotes --header", "\"goods\npipe 3\"\n") == Run {
      exit_code: 1,
      mended: "\"goods\n",
      unresolved: "pipe 3\"\n",
      entries: "2,2,no_fit,\n",
    }
  })
}

test "with --no-quotes, a code in quotes doesn't begin a row" with scenarios {
  with_tool(samples.readme, () => {
    expect mend_with("--no-quotes", "DE0001,2026-11-02,cod\n\"DE0002\",2026-11-02,9.00\n") == Run {
      mended: "DE0001,2026-11-02,\"cod\n\"\"DE0002\"\",2026-11-02\",9.00\n",
      entries: "1,2,repaired,2\n",
    }
  })
}

test "lines that end in CR alone are set aside, and not taken for a row or the header"
    with scenarios {
  with_tool(samples.readme, () => {
    mark = each("", "\u{feff}")
    lines = "DE0001,2026-11-02,nuts,5.00\rDE0002,2026-11-02,tea,6.00" + each("", "\r")
    result = run_command("-c columns -u bad -r report {each("", "--header")}", input: mark + lines)
    expect result.exit_code == 1 and result.stdout == mark
    expect read_file("bad") == lines
    expect read_file("report") == "first_line,last_line,outcome,cost\n1,1,no_fit,\n"
  })
}

test "an input with a CR and no LF may still be a row, a header or too long" with scenarios {
  row = "A1,\"a\rb\",5"
  with_tool(simple, () => {
    write_file("in", row)
    header = "id,\"a\rb\",value"
    expect run_command("-c columns -u bad in").stdout == row
    expect run_command("-c columns -u bad --header", input: header).stdout == header
    expect run_command("-c columns -u bad -w 9 {each("", "--header")} in").stderr
      .contains("1 too long")
  })
}

test "the lines of a row that's over a limit have one entry, and are counted" with scenarios {
  joined = "DE0001,2026-11-02,cod,\nTOTAL,,,1030.00\n"
    + "DE0002,2026-11-02,cod,950.00DE0003,2026-11-02,tea,80.00\n"
  three_lines = "DE0005,2026-11-02,a\nb\nc,6.00\n"
  valid = "DE0006,2026-11-02,tea,7.00\n"
  with_tool(samples.readme.replace("text", "text lines=2 separators=2"), () => {
    write_file("in", "{joined}DE0004,2026-11-02,a, b\r\nc, d,5.00\r\n{three_lines}{valid}")
    expect run_command("-c columns -u bad -r report in") == CommandResult {
      exit_code: 1,
      stdout: "DE0004,2026-11-02,\"a, b\r\nc, d\",5.00\r\n{valid}",
      stderr: "rowmend: rows written: 1 valid, 1 repaired; "
        + "lines set aside: 1 tied, 0 with no fit, 0 too long, 5 over a limit\n",
    }

    expect read_file("bad") == joined + three_lines
    expect read_file("report") == """
      first_line,last_line,outcome,cost
      1,2,over_limit,4
      3,3,tie,3
      4,5,repaired,3
      6,8,over_limit,2

      """
  })
}

test "limits count the separator that was chosen, and leave the header alone" with scenarios {
  columns = """
    declaration code [A-Z]\{2}[0-9]\{4}
    firm optional text spaced
    goods text trimmed lines=1
    marks text separators=0 lines=1
    value amount places=2
    """
  with_tool(columns, () => {
    header = "id;firm;goods; marks ;value\n"
    first = "DE0001;\"Alpha\";\nOslo;cod,dried;salted;box 1;5.00\n"
    mended = "DE0001;\"\"\"Alpha\"\";\nOslo\";\"cod,dried;salted\";box 1;5.00\n"
    input = "{header}{first}DE0002;Acme; Ltd;tea;;6.00\n"
    expect mend_with("--no-quotes -s ';' --header", input) == Run {
      mended: "{header}{mended}DE0002;\"Acme; Ltd\";tea;;6.00\n",
      entries: "2,3,repaired,3\n4,4,repaired,1\n",
    }
  })
}

test "a limit that can't be used exits with 2, and names its line" with scenarios {
  with_tool(simple.replace("text", "text max=35 lines=0"), () => {
    write_file("in", "A1,tea,5.00\n")
    expect run_command("-c columns -u bad in") == CommandResult {
      exit_code: 2,
      stderr: "rowmend: columns: line 2: lines needs a number from 1 up, of at most nine digits\n",
    }
  })
}

const readme_export = """
  DE0001,2026-11-02,frozen cod,950.00
  DE0002,2026-11-02,bolts, nuts
  and 3" washers,120.50
  DE0003,2026-11-03,shirts,1,234.50
  DE0004,2026-11-31,tea,80.00

  """

test "README.md's first example runs as shown, and its report is a valid file" with scenarios {
  with_tool(samples.readme, () => {
    entries = "2,3,repaired,2\n4,4,tie,1\n5,5,no_fit,\n"
    expect mend_with("", readme_export) == Run {
      exit_code: 1,
      mended: "DE0001,2026-11-02,frozen cod,950.00\n"
        + "DE0002,2026-11-02,\"bolts, nuts\nand 3\"\" washers\",120.50\n",
      unresolved: "DE0003,2026-11-03,shirts,1,234.50\nDE0004,2026-11-31,tea,80.00\n",
      entries,
    }

    write_file("report-columns", "first code\nlast code\noutcome text\ncost optional code\n")
    result = run_command("-c report-columns -u left --header report")
    expect result.exit_code == 0
    expect result.stdout == "first_line,last_line,outcome,cost\n{entries}"
  })
}

test "an export may have tabs, days first, decimal commas and CR LF" with scenarios {
  columns = "accepted date DD.MM.YYYY\ngoods text\nvalue amount point=, group=space places=2\n"
  with_tool(columns, () => {
    first = "29.02.2028\t\"cod\tdried, salted\"\t1 234,50\r\n"
    unresolved = "29.02.2100\ttea\t80,00\r\n"
    last = "29.02.2000\t\"bolts\r\n\r\nnuts\"\t-5,00"
    expect mend_with("-s tab", (first + unresolved + last).replace("\"", "")) == Run {
      exit_code: 1,
      mended: first + last,
      unresolved,
      entries: "1,1,repaired,1\n2,2,no_fit,\n3,5,repaired,2\n",
    }
  })
}

test "a row may fill the window before its quotes are added, but not pass it" with scenarios {
  with_tool(samples.readme, () => {
    input = "DE0001,2026-11-02,tea\ngreen,5.00\nDE0002,2026-11-02,tea\noolong,6.00\n"
      + "DE0003,2026-11-02,green tea,7.00\nDE0004,2026-11-02,oolong tea,8.00\n"
    expect mend_with("-w 33", input) == Run {
      exit_code: 1,
      mended: "DE0001,2026-11-02,\"tea\ngreen\",5.00\nDE0003,2026-11-02,green tea,7.00\n",
      unresolved: "DE0002,2026-11-02,tea\noolong,6.00\nDE0004,2026-11-02,oolong tea,8.00\n",
      entries: "1,2,repaired,1\n3,3,no_fit,\n4,4,no_fit,\n6,6,too_long,\n",
    }
  })
}

test "an unfinished row doesn't get an excluded total as its value" with scenarios {
  with_tool(samples.readme, () => {
    unresolved = "DE0001,2026-11-02,cod,\nTOTAL,,,1030.00\n"
    mended = "DE0002,2026-11-02,tea,80.00\n"
    expect mend_with("--exclude TOTAL", unresolved + mended)
      == Run { exit_code: 1, mended, unresolved, entries: "1,1,no_fit,\n2,2,excluded,\n" }
  })
}

test "excluded lines keep their endings, and don't make the exit code 1" with scenarios {
  with_tool(samples.readme, () => {
    input = "Page 1 of 2\r\nDE0001,2026-11-02,bolts, nuts,5.00\r\n"
      + "Page 2 of 2\r\nDE0002,2026-11-02,tea,6.00\r\nTOTAL,,,11.00"
    expect mend_with("--exclude TOTAL --exclude 'Page '", input) == Run {
      mended: "DE0001,2026-11-02,\"bolts, nuts\",5.00\r\nDE0002,2026-11-02,tea,6.00\r\n",
      unresolved: "Page 1 of 2\r\nPage 2 of 2\r\nTOTAL,,,11.00",
      entries: "1,1,excluded,\n2,2,repaired,1\n3,3,excluded,\n5,5,excluded,\n",
    }
  })
}

test "a description isn't joined across a page line, which has to match exactly" with scenarios {
  with_tool(samples.readme, () => {
    unresolved = "DE0001,2026-11-02,bolts\nPage 3 of 90\nand nuts,5.00\n"
    goods = "atlas\npage size A4\n Page edges gilt, Page 1 signed\nPages uncut"
    expect mend_with("--exclude 'Page '", "{unresolved}DE0002,2026-11-02,{goods},6.00\n") == Run {
      exit_code: 1,
      mended: "DE0002,2026-11-02,\"{goods}\",6.00\n",
      unresolved,
      entries: "1,1,no_fit,\n2,2,excluded,\n3,3,no_fit,\n4,7,repaired,4\n",
    }
  })
}

test "the header is copied, and its repeats are excluded" with scenarios {
  with_tool(samples.readme, () => {
    header = "declaration,accepted,goods,value\n"
    top = "{header}DE0001,2026-11-02,cod,5.00\n"
    input = "{top}{header}DE0002,2026-11-02,tea\ngreen,6.00\n"
    expect mend_with("--header --exclude declaration,", input) == Run {
      mended: "{top}DE0002,2026-11-02,\"tea\ngreen\",6.00\n",
      unresolved: header,
      entries: "3,3,excluded,\n4,5,repaired,1\n",
    }
  })
}

test "an excluded line isn't repaired, even after a byte-order mark" with scenarios {
  with_tool("goods text\norigin code [A-Z]\{2}\nvalue amount places=2\n", () => {
    unresolved = "Übertrag, Kapitel 03,NO,950.00\n"
    expect mend_with("--exclude Übertrag", "\u{feff}{unresolved}cod, dried,NO,50.00\n") == Run {
      mended: "\u{feff}\"cod, dried\",NO,50.00\n",
      unresolved,
      entries: "1,1,excluded,\n2,2,repaired,1\n",
    }
  })
}

test "a line is only excluded if it fits in the window with its ending" with scenarios {
  with_tool(samples.readme, () => {
    mended = "DE0001,2026-11-02,cod,5.00\n"
    unresolved = "TOTAL of all declarations in November,,,5.00" + each("\n", "\r\n", "")
    expect mend_with("--exclude TOTAL -w {unresolved.size}", mended + unresolved)
      == Run { mended, unresolved, entries: "2,2,excluded,\n" }
    expect mend_with("--exclude TOTAL -w {each(32, unresolved.size - 1)}", mended + unresolved)
      == Run { exit_code: 1, mended, unresolved, entries: "2,2,too_long,\n" }
  })
}

test "lines that end in CR alone aren't excluded along with the first" with scenarios {
  with_tool(samples.readme, () => {
    unresolved = "Page 1\rDE0001,2026-11-02,cod,5.00\r"
    expect mend_with("--exclude Page {each("", "--header")}", unresolved)
      == Run { exit_code: 1, unresolved, entries: "1,1,no_fit,\n" }
  })
}

test "a last line with a lone CR is excluded if the input has an LF" with scenarios {
  with_tool(simple, () => {
    expect mend_with("--exclude Page", "A1,tea,5\nPage 1\r")
      == Run { mended: "A1,tea,5\n", unresolved: "Page 1\r", entries: "2,2,excluded,\n" }
  })
}

test "no line of a valid row or a well-formed header is excluded" with scenarios {
  with_tool(simple, () => {
    mended = "id,\"goods\nPage\",value\nT1,tea,5\nA2,\"atlas\nPage 3 torn\",6\n"
    expect mend_with("--header --exclude T --exclude Page", mended) == Run { mended }
  })
}

test "a broken row's quotes don't hide an excluded line, and its own hide nothing" with scenarios {
  with_tool(simple, () => {
    (unresolved, entries) = each(
      ("A1,\"a\nPage 3\nb\",c,5\n", "1,1,no_fit,\n2,2,excluded,\n3,3,no_fit,\n"),
      ("Page 3,\"a\nb\"\n", "1,1,excluded,\n2,2,no_fit,\n"),
    )
    expect mend_with("--exclude Page", unresolved) == Run { exit_code: 1, unresolved, entries }
  })
}

test "an exclusion may begin with a dash" with scenarios {
  with_tool(simple, () => {
    expect mend_with("--exclude ---", "-----\n")
      == Run { unresolved: "-----\n", entries: "1,1,excluded,\n" }
  })
}

test "the summary ends with the count of excluded lines, if there are any" with scenarios {
  with_tool(simple.replace("text", "text max=2"), () => {
    (input, ending) = each(
      ("", ""),
      ("Page 1\nPage 2\n", ", 2 excluded"),
      ("Page 1\nA1,a,b,5\n", ", 1 over a limit, 1 excluded"),
    )
    expect run_command("-c columns -u bad --exclude Page", input: input).stderr
      .ends_with("0 with no fit, 0 too long{ending}\n")
  })
}

test "rows that end in CR aren't made one row by an LF" with scenarios {
  with_tool(samples.readme.replace("text", each("text", "text max=20")), () => {
    (middle, entries) = each(
      ("", "1,1,tie,3\n2,2,repaired,1\n"),
      ("DE0002,2026-11-02,bolts\nnuts,5.00\r", "1,2,tie,7\n3,3,repaired,1\n"),
    )
    unresolved = "DE0001,2026-11-02,cod,950.00\r{middle}DE0003,2026-11-02,tea,80.00\n"
    mended = "DE0004,2026-11-02,\"bolts\rnuts, washers\",6.00\n"
    expect mend_with("", unresolved + mended.replace("\"", ""))
      == Run { exit_code: 1, mended, unresolved, entries }
  })
}

test "rows that end in CR aren't made one row if they begin with a description" with scenarios {
  with_tool("goods text\norigin code\nvalue amount places=2\n", () => {
    unresolved = "cod,NO,950.00\rtea,IN,80.00\n"
    expect mend_with("", "{unresolved}green\rtea,CN,7.00\r\n") == Run {
      exit_code: 1,
      mended: "\"green\rtea\",CN,7.00\r\n",
      unresolved,
      entries: "1,1,tie,2\n2,2,repaired,0\n",
    }
  })
}

test "a header that ends in CR isn't copied with the row after it" with scenarios {
  with_tool(samples.readme, () => {
    unresolved = "declaration,accepted,goods,value\rDE0001,2026-11-02,cod, frozen,950.00\n"
    expect mend_with("--header", "{unresolved}DE0002,2026-11-02,tea, green,80.00\n") == Run {
      exit_code: 1,
      mended: "DE0002,2026-11-02,\"tea, green\",80.00\n",
      unresolved,
      entries: "1,1,no_fit,\n2,2,repaired,1\n",
    }
  })
}

test "a valid row or a well-formed header is copied, whatever is around a CR in it" with scenarios {
  with_tool(samples.readme, () => {
    mended = "id,day,\"a,b\rc,d,e\",value\n"
      + "DE0001,2026-11-02,\"cod,950.00\rDE0002,2026-11-02,tea\",80.00\n"
    expect mend_with("--header", mended) == Run { mended }
  })
}

test "two rows that lost the line ending between them aren't made one" with scenarios {
  with_tool(samples.readme, () => {
    unresolved = "DE0001,2026-11-02,cod,950.00DE0002,2026-11-02,tea,80.00\n"
    goods = "returned, see DE0002, 2026-11-02, damaged"
    valid = "DE0004,2026-11-02,\"see DE0002,2026-11-02,tea\",6.00\n"
    expect mend_with("", "{unresolved}DE0003,2026-11-02,{goods},5.00\n{valid}") == Run {
      exit_code: 1,
      mended: "DE0003,2026-11-02,\"{goods}\",5.00\n{valid}",
      unresolved,
      entries: "1,1,tie,3\n2,2,repaired,3\n",
    }
  })
}

test "under limits, a row's start counts in a bare description or a quoted one" with scenarios {
  with_tool(samples.readme.replace("goods", "firm text separators=0\ngoods"), () => {
    unresolved = "DE0001,2026-11-02,Acme,cod,9.00DE0002,2026-11-02,Bolt AG,tea,5.00\n"
      + "DE0003,2026-11-02,\"see DE0002,2026-11-02,Acme\",pipe 3\",6.00\n"
    start = `DE0004,2026-11-02,"see DE0002,2026-11-02"`
    expect mend_with("", "{unresolved}{start},pipe 3\",7.00\n") == Run {
      exit_code: 1,
      mended: "{start},\"pipe 3\"\"\",7.00\n",
      unresolved,
      entries: "1,1,tie,4\n2,2,tie,0\n3,3,repaired,0\n",
    }
  })
}

test "a row with a bad date isn't swallowed if an early field has a comma" with scenarios {
  columns = """
    accepted date
    value amount places=2
    declaration code [A-Z]\{2}[0-9]\{4}
    goods text
    duty amount places=2
    """
  with_tool(columns, () => {
    start = each(`2026-11-31,"1,234.50"`, "2026-11-31,1,234.50", `"Nov 2, 2026",n/a`)
    unresolved = "2026-11-02,950.00,DE0001,cod,n/a\n{start},DE0002,tea,80.00\n"
    expect mend_with("", "{unresolved}2026-11-02,\"1,234.50\",DE0007,bolts\nnuts,5.00\n") == Run {
      exit_code: 1,
      mended: "2026-11-02,\"1,234.50\",DE0007,\"bolts\nnuts\",5.00\n",
      unresolved,
      entries: "1,1,no_fit,\n2,2,no_fit,\n3,4,repaired,1\n",
    }
  })
}

test "a row with a bad date isn't swallowed if its optional code is empty" with scenarios {
  with_tool(samples.readme.replace("code", "optional code"), () => {
    unresolved = "DE0001,2026-11-02,cod,n/a\n{each("", `""`)},2026-11-31,tea,80.00\n"
    expect mend_with("", "{unresolved}DE0003,2026-11-02,bolts\n, nuts,5.00\n") == Run {
      exit_code: 1,
      mended: "DE0003,2026-11-02,\"bolts\n, nuts\",5.00\n",
      unresolved,
      entries: "1,1,no_fit,\n2,2,no_fit,\n3,4,repaired,2\n",
    }
  })
}

test "an output can't replace an input or another output" with scenarios {
  with_tool(simple, () => {
    write_file("in", "A1,a,b,5\n")
    outputs = each("-u in", "-u bad -o ./in", "-u columns", "-u bad -o ./bad", "-u bad -r bad")
    result = run_command("-c columns {outputs} in")
    expect result.exit_code == 2 and result.stderr.contains("a file of its own")
    expect read_file("in") == "A1,a,b,5\n" and read_file("columns") == simple
    expect read_file("bad") is none
  })
}

test "whatever fails, the mended file is the old one or the whole new one" with scenarios {
  with_tool(simple, () => {
    write_file("in", "A1,a,b,5\n")
    write_file("good", "old")
    check_all_or_nothing("-c columns -u bad -o good in", ignored_files: ["bad"])
  })
}

test "the mended file isn't replaced unless the unresolved rows are saved" with scenarios {
  with_tool(simple, () => {
    write_file("in", "A1,a,b,5\nA2\n")
    write_file("good", "old")
    expect run_command("-c columns -u missing/bad -o good in").exit_code == 2
    expect read_file("good") == "old"
  })
}

fn report_lines(notes: [Note], lines_above: Int) -> Text {
  var text = ""
  for note in notes {
    text.add("{lines_above + note.first_line},{lines_above + note.last_line},{note.outcome},")
    text.add(if note.cost is some(cost) { "{cost}\n" } else { "\n" })
  }

  text
}

// The model is too slow for a large file, so this one repeats a block, whose last line is too long
// for any row to go past it.
test "the three files agree with the model over several batches" with scenarios {
  set_time_limit(120s)
  (seed, separator, option) = each((1, u8(','), ","), (2, u8('\t'), "tab"), (3, u8(' '), "' '"))
  rules = Rules { kinds: [:amount, :text, :text, :amount], window: 30, separator, group_mark: ' ' }
  var rng = random.new(seed), block = ""
  while block.size < 3000 { block += samples.damaged_rows(edit rng, rules) }
  block += "\n{"x".repeat(rules.window)}\n"

  outcome = model.mend(rules, block)
  for name in ["repaired", "tie", "no_fit", "too_long"] {
    expect outcome.report.any(note => note.outcome == name)
  }

  copies = 3 * min_batch_bytes / block.size
  header = "\u{feff}\"a\nheader\"\n"
  input = header + block.repeat(copies)
  var report = "first_line,last_line,outcome,cost\n"
  for index in 0..copies {
    report += report_lines(outcome.report, 2 + index * block.count("\n"))
  }

  with_tool(samples.columns(rules), () => {
    write_file("in", input)
    arguments = "-c columns -u bad -r report --header -w {rules.window} -s {option}"
    result = if each(true, false) {
      run_command(arguments, input: input)
    } else {
      run_command("{arguments} in")
    }

    expect result.exit_code == 1 and result.stdout == header + outcome.mended.repeat(copies)
    expect read_file("bad") == outcome.unresolved.repeat(copies)
    expect read_file("report") == report
  })
}
