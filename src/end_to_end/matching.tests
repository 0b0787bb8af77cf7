// Which names clash on a new desk.
import server/scenarios { run_command, write_file }
import ../requests { apply }
import ./tool { apply_in_turn, command, decisions, expect_notices, shell_command, with_tool }

test "a trademark sign or a stroke through a letter doesn't make a new name" with scenarios {
  with_tool(() => {
    write_file("rules", `{}`)
    signs = apply_in_turn([["Noor"], ["Noor™", "Noor℠", "Noor™Star"], ["Noor Star", "Noortm"]])
    expect decisions(signs.stdout) == ["#1=Noor", "#2=Noor™Star", "#3=Noortm"]

    strokes = apply_in_turn(
      [["Søren Łódź"], ["SOREN LODZ", "Đại Ħal"], ["Dai Hal", "Noor Star℠"]],
      first: 4,
    )
    expect decisions(strokes.stdout) == ["#4=Søren Łódź", "#5=Đại Ħal", "#6="]
  })
}

test "a name that's typed on a Persian keyboard is the same name" with scenarios {
  with_tool(() => {
    write_file("rules", `{"ignored_words":["شركة"]}`)
    ran = apply_in_turn([["الخليج"], ["شرکة الخلیج", "مصطفى"], ["مصطفی", "مصطفي"]])
    expect decisions(ran.stdout) == ["#1=الخليج", "#2=مصطفى", "#3="]
  })
}

test "a name that mixes Latin with Cyrillic or Greek is rejected" with scenarios {
  with_tool(() => {
    write_file("rules", `{}`)
    input = apply("a", ["Oasis", "Nооr"]) + apply("b", ["ΟΚ Trading"]) + apply("c", ["Ромашка™ 24"])
    ran = run_command("{command} --reviews 1", input: input + apply("a", ["Noor نور"]))
    expect ran.stdout.lines()[..2] == [
      `{"type":"rejected","line":1,"id":"a","reason":"\"Nооr\" mixes alphabets"}`,
      `{"type":"rejected","line":2,"id":"b","reason":"\"ΟΚ Trading\" mixes alphabets"}`,
    ]
    expect ran.exit_code == 0 and decisions(ran.stdout) == ["c=Ромашка™ 24", "a=Noor نور"]
  })
}

test "a spelling is matched straight after another of its group" with scenarios {
  with_tool(() => {
    write_file("rules", `{"same_spellings":[[" mohammed "," mohd "]]}`)
    expect_notices(
      [
        `{"type":"apply","id":"echo approved #1","names":["Mohammed Mohammed Trading"]}`,
        `{"type":"apply","id":"echo approved #2","names":["Mohammed Mohd Trading"]}`,
        `{"type":"apply","id":"echo approved #3","names":["Mohd-Mohd Trading"]}`,
        `{"type":"apply","id":"echo approved #4","names":["Mohd Trading"]}`,
      ],
      [
        `{"type":"waiting","id":"echo approved #1","name":"Mohammed Mohammed Trading","obstacles":["review"],"passed_over":[]}`,
        `{"type":"waiting","id":"echo approved #2","name":"Mohammed Mohd Trading","obstacles":["review","earlier_choice"],"passed_over":[]}`,
        `{"type":"waiting","id":"echo approved #3","name":"Mohd-Mohd Trading","obstacles":["review","earlier_choice"],"passed_over":[]}`,
        `{"type":"waiting","id":"echo approved #4","name":"Mohd Trading","obstacles":["review"],"passed_over":[]}`,
        `{"type":"awarded","id":"echo approved #1","name":"Mohammed Mohammed Trading","passed_over":[]}`,
        `{"type":"unsuccessful","id":"echo approved #2","passed_over":[{"name":"Mohammed Mohd Trading","why":"taken"}]}`,
        `{"type":"unsuccessful","id":"echo approved #3","passed_over":[{"name":"Mohd-Mohd Trading","why":"taken"}]}`,
        `{"type":"awarded","id":"echo approved #4","name":"Mohd Trading","passed_over":[]}`,
      ],
    )
  })
}

test "spellings that stand for a gap are left out, however many come in a row" with scenarios {
  with_tool(() => {
    write_file("rules", `{"same_spellings":[[" "," co "," ltd "]]}`)
    expect_notices(
      [
        `{"type":"apply","id":"echo approved #1","names":["Noor"]}`,
        `{"type":"apply","id":"echo approved #2","names":["Noor Co. Ltd."]}`,
        `{"type":"apply","id":"echo approved #3","names":["Co Ltd Co Noor"]}`,
        `{"type":"apply","id":"echo approved #4","names":["Noor Coltd"]}`,
        `{"type":"apply","id":"echo approved #5","names":["Co. Ltd."]}`,
      ],
      [
        `{"type":"rejected","line":5,"id":"echo approved #5","reason":"\"Co. Ltd.\" has no words that count"}`,
        `{"type":"waiting","id":"echo approved #1","name":"Noor","obstacles":["review"],"passed_over":[]}`,
        `{"type":"waiting","id":"echo approved #2","name":"Noor Co. Ltd.","obstacles":["review","earlier_choice"],"passed_over":[]}`,
        `{"type":"waiting","id":"echo approved #3","name":"Co Ltd Co Noor","obstacles":["review","earlier_choice"],"passed_over":[]}`,
        `{"type":"waiting","id":"echo approved #4","name":"Noor Coltd","obstacles":["review"],"passed_over":[]}`,
        `{"type":"awarded","id":"echo approved #1","name":"Noor","passed_over":[]}`,
        `{"type":"unsuccessful","id":"echo approved #2","passed_over":[{"name":"Noor Co. Ltd.","why":"taken"}]}`,
        `{"type":"unsuccessful","id":"echo approved #3","passed_over":[{"name":"Co Ltd Co Noor","why":"taken"}]}`,
        `{"type":"awarded","id":"echo approved #4","name":"Noor Coltd","passed_over":[]}`,
      ],
    )
  })
}

test "punctuation that only an earlier group lists is a gap" with scenarios {
  with_tool(() => {
    write_file("rules", `{"same_spellings":[["abdul","abd-al"],[" al "," el "]]}`)
    expect_notices(
      [
        `{"type":"apply","id":"echo approved #1","names":["El Noor"]}`,
        `{"type":"apply","id":"echo approved #2","names":["El-Noor"]}`,
        `{"type":"apply","id":"echo approved #3","names":["Al-Noor"]}`,
        `{"type":"apply","id":"echo approved #4","names":["Abdul Rahman"]}`,
        `{"type":"apply","id":"echo approved #5","names":["Abd-al-Rahman"]}`,
        `{"type":"apply","id":"echo approved #6","names":["Abd al Rahman"]}`,
      ],
      [
        `{"type":"waiting","id":"echo approved #1","name":"El Noor","obstacles":["review"],"passed_over":[]}`,
        `{"type":"waiting","id":"echo approved #2","name":"El-Noor","obstacles":["review","earlier_choice"],"passed_over":[]}`,
        `{"type":"waiting","id":"echo approved #3","name":"Al-Noor","obstacles":["review","earlier_choice"],"passed_over":[]}`,
        `{"type":"waiting","id":"echo approved #4","name":"Abdul Rahman","obstacles":["review"],"passed_over":[]}`,
        `{"type":"waiting","id":"echo approved #5","name":"Abd-al-Rahman","obstacles":["review","earlier_choice"],"passed_over":[]}`,
        `{"type":"waiting","id":"echo approved #6","name":"Abd al Rahman","obstacles":["review"],"passed_over":[]}`,
        `{"type":"awarded","id":"echo approved #1","name":"El Noor","passed_over":[]}`,
        `{"type":"unsuccessful","id":"echo approved #2","passed_over":[{"name":"El-Noor","why":"taken"}]}`,
        `{"type":"unsuccessful","id":"echo approved #3","passed_over":[{"name":"Al-Noor","why":"taken"}]}`,
        `{"type":"awarded","id":"echo approved #4","name":"Abdul Rahman","passed_over":[]}`,
        `{"type":"unsuccessful","id":"echo approved #5","passed_over":[{"name":"Abd-al-Rahman","why":"taken"}]}`,
        `{"type":"awarded","id":"echo approved #6","name":"Abd al Rahman","passed_over":[]}`,
      ],
    )
  })
}

test "under words_in_any_order, the same words clash, and joined ones don't" with scenarios {
  with_tool(() => {
    write_file(
      "rules",
      `{"same_words":[["international","intl"]],"ignored_words":["the","free zone"],"compare":"words_in_any_order"}`,
    )
    expect_notices(
      [
        `{"type":"apply","id":"echo approved #1","names":["Gulf Star International"]}`,
        `{"type":"apply","id":"echo approved #2","names":["The Intl. Star-Gulf Free Zone","Gulf Star Zone"]}`,
        `{"type":"apply","id":"echo approved #3","names":["Gulfstar International"]}`,
      ],
      [
        `{"type":"waiting","id":"echo approved #1","name":"Gulf Star International","obstacles":["review"],"passed_over":[]}`,
        `{"type":"waiting","id":"echo approved #2","name":"The Intl. Star-Gulf Free Zone","obstacles":["review","earlier_choice"],"passed_over":[]}`,
        `{"type":"waiting","id":"echo approved #3","name":"Gulfstar International","obstacles":["review"],"passed_over":[]}`,
        `{"type":"awarded","id":"echo approved #1","name":"Gulf Star International","passed_over":[]}`,
        `{"type":"waiting","id":"echo approved #2","name":"Gulf Star Zone","obstacles":["review"],"passed_over":[{"name":"The Intl. Star-Gulf Free Zone","why":"taken"}]}`,
        `{"type":"awarded","id":"echo approved #2","name":"Gulf Star Zone","passed_over":[{"name":"The Intl. Star-Gulf Free Zone","why":"taken"}]}`,
        `{"type":"awarded","id":"echo approved #3","name":"Gulfstar International","passed_over":[]}`,
      ],
    )
  })
}

test "under letters, gaps don't count but order does, and the desk keeps that" with scenarios {
  with_tool(() => {
    write_file("rules", `{"same_spellings":[["m","mm"]],"compare":"letters"}`)
    expect_notices(
      [
        `{"type":"apply","id":"echo approved #1","names":["Gulf Star"]}`,
        `{"type":"apply","id":"echo approved #2","names":["Gulfstar","Star Gulf"]}`,
        `{"type":"apply","id":"echo approved #3","names":["Dream Maker"]}`,
        `{"type":"apply","id":"echo approved #4","names":["Dreammaker"]}`,
      ],
      [
        `{"type":"waiting","id":"echo approved #1","name":"Gulf Star","obstacles":["review"],"passed_over":[]}`,
        `{"type":"waiting","id":"echo approved #2","name":"Gulfstar","obstacles":["review","earlier_choice"],"passed_over":[]}`,
        `{"type":"waiting","id":"echo approved #3","name":"Dream Maker","obstacles":["review"],"passed_over":[]}`,
        `{"type":"waiting","id":"echo approved #4","name":"Dreammaker","obstacles":["review"],"passed_over":[]}`,
        `{"type":"awarded","id":"echo approved #1","name":"Gulf Star","passed_over":[]}`,
        `{"type":"waiting","id":"echo approved #2","name":"Star Gulf","obstacles":["review"],"passed_over":[{"name":"Gulfstar","why":"taken"}]}`,
        `{"type":"awarded","id":"echo approved #2","name":"Star Gulf","passed_over":[{"name":"Gulfstar","why":"taken"}]}`,
        `{"type":"awarded","id":"echo approved #3","name":"Dream Maker","passed_over":[]}`,
        `{"type":"awarded","id":"echo approved #4","name":"Dreammaker","passed_over":[]}`,
      ],
    )

    write_file("rules", `{"same_spellings":[["m","mm"]],"compare":"words_in_order"}`)
    ran = run_command(shell_command, input: apply("echo approved #5", ["Oasis"]))
    expect ran.exit_code == 2 and ran.stdout == "" and ran.stderr.contains("other rules")
  })
}

test "a later group of spellings sees only the gaps that earlier ones have left" with scenarios {
  with_tool(() => {
    write_file("rules", `{"same_spellings":[[""," al "],[" "," el "],[" mohammed "," mohd "]]}`)
    expect_notices(
      [
        `{"type":"apply","id":"echo approved #1","names":["Al Mohammed"]}`,
        `{"type":"apply","id":"echo approved #2","names":["Al Mohd"]}`,
        `{"type":"apply","id":"echo approved #3","names":["Noor Al Star"]}`,
        `{"type":"apply","id":"echo approved #4","names":["Noorstar","Oasis El Mohammed"]}`,
        `{"type":"apply","id":"echo approved #5","names":["Oasis El Mohd"]}`,
      ],
      [
        `{"type":"waiting","id":"echo approved #1","name":"Al Mohammed","obstacles":["review"],"passed_over":[]}`,
        `{"type":"waiting","id":"echo approved #2","name":"Al Mohd","obstacles":["review"],"passed_over":[]}`,
        `{"type":"waiting","id":"echo approved #3","name":"Noor Al Star","obstacles":["review"],"passed_over":[]}`,
        `{"type":"waiting","id":"echo approved #4","name":"Noorstar","obstacles":["review","earlier_choice"],"passed_over":[]}`,
        `{"type":"waiting","id":"echo approved #5","name":"Oasis El Mohd","obstacles":["review","earlier_fallback"],"passed_over":[]}`,
        `{"type":"awarded","id":"echo approved #1","name":"Al Mohammed","passed_over":[]}`,
        `{"type":"awarded","id":"echo approved #2","name":"Al Mohd","passed_over":[]}`,
        `{"type":"awarded","id":"echo approved #3","name":"Noor Al Star","passed_over":[]}`,
        `{"type":"waiting","id":"echo approved #4","name":"Oasis El Mohammed","obstacles":["review"],"passed_over":[{"name":"Noorstar","why":"taken"}]}`,
        `{"type":"waiting","id":"echo approved #5","name":"Oasis El Mohd","obstacles":["review","earlier_choice"],"passed_over":[]}`,
        `{"type":"awarded","id":"echo approved #4","name":"Oasis El Mohammed","passed_over":[{"name":"Noorstar","why":"taken"}]}`,
        `{"type":"unsuccessful","id":"echo approved #5","passed_over":[{"name":"Oasis El Mohd","why":"taken"}]}`,
      ],
    )
  })
}
