// The split command, and the size limits that every command takes.
import server/scenarios { CommandResult, run_command }
import ./tool { Inputs, expect_usage_error, printed, with_tool, write_inputs }

fn expect_split(limits: Str, message: Str, lines: [Str]) {
  expect run_command("split {limits}", input: message) == printed(lines)
}

test "split shows each part, with its units" with scenarios {
  with_tool(() => {
    expect run_command("split", input: "Olá\n")
      == printed(["1 part, 4 Unicode units (old estimate: 1 part)", `1 [4] "Olá\n"`])

    expect run_command("split", input: "")
      == printed(["1 part, 0 basic units (old estimate: 1 part)", `1 [0] ""`])
  })
}

test "split packs under the limits that are supplied" with scenarios {
  with_tool(() => {
    expect run_command("split --basic-single 6 --basic-multi 4", input: "abc€def") == printed([
      "3 parts, 8 basic units (old estimate: 2 parts)",
      `1 [3] "abc"`,
      `2 [4] "€de"`,
      `3 [1] "f"`,
    ])

    expect run_command("split --unicode-single 3 --unicode-multi 2", input: "a😀b") == printed([
      "3 parts, 4 Unicode units (old estimate: 2 parts)",
      `1 [1] "a"`,
      `2 [2] "😀"`,
      `3 [1] "b"`,
    ])
  })
}

test "a two-unit character in a long word moves whole to the next part" with scenarios {
  with_tool(() => {
    expect_split("--basic-single 6 --basic-multi 5", "abcd€efgh", [
      "3 parts, 10 basic units (old estimate: 2 parts)",
      `1 [4] "abcd"`,
      `2 [5] "€efg"`,
      `3 [1] "h"`,
    ])
  })
}

test "a message that fits in a single part stays whole" with scenarios {
  with_tool(() => {
    expect_split("--basic-single 11 --basic-multi 8", "Ready today", [
      "1 part, 11 basic units (old estimate: 1 part)",
      `1 [11] "Ready today"`,
    ])
  })
}

test "a word that doesn't fit begins the next part, and spaces go in where they fall"
    with scenarios {
  with_tool(() => {
    expect_split("--basic-single 12 --basic-multi 10", "Your order is ready for pickup", [
      "3 parts, 30 basic units (old estimate: 3 parts)",
      `1 [10] "Your order"`,
      `2 [10] " is ready "`,
      `3 [10] "for pickup"`,
    ])

    expect_split("--basic-single 13 --basic-multi 11", "Pay now 25€ today please", [
      "3 parts, 25 basic units (old estimate: 3 parts)",
      `1 [8] "Pay now "`,
      `2 [11] "25€ today "`,
      `3 [6] "please"`,
    ])

    expect_split("--unicode-single 12 --unicode-multi 11", "Olá! São 25\u{a0}€ hoje\nAdeus 😀", [
      "3 parts, 27 Unicode units (old estimate: 3 parts)",
      `1 [9] "Olá! São "`,
      `2 [10] "25\u00a0€ hoje\n"`,
      `3 [8] "Adeus 😀"`,
    ])
  })
}

test "a word that's too long for a part starts where it stands" with scenarios {
  with_tool(() => {
    expect_split("--basic-single 12 --basic-multi 10", "See loja.pt/returns/now or call us", [
      "4 parts, 34 basic units (old estimate: 4 parts)",
      `1 [10] "See loja.p"`,
      `2 [10] "t/returns/"`,
      `3 [7] "now or "`,
      `4 [7] "call us"`,
    ])
  })
}

test "split keeps a reference and a link whole" with scenarios {
  with_tool(() => {
    pickup = "Olá João, já pode levantar a sua encomenda com a referência "
    expect run_command("split", input: pickup + "LX-20417 na loja do Chiado.") == printed([
      "2 parts, 87 Unicode units (old estimate: 2 parts)",
      "1 [60] \"{pickup}\"",
      `2 [27] "LX-20417 na loja do Chiado."`,
    ])

    refund = "Hello Ana Silva, we have received your parcel and your refund is on its way. "
      + "It takes three working days. You can follow its progress at "
    expect run_command("split", input: refund + "loja.pt/returns/LX-20417 at any time.")
      == printed([
        "2 parts, 174 basic units (old estimate: 2 parts)",
        "1 [137] \"{refund}\"",
        `2 [37] "loja.pt/returns/LX-20417 at any time."`,
      ])
  })
}

test "split cuts a word rather than take a part more than report counts" with scenarios {
  with_tool(() => {
    limits = "--basic-single 12 --basic-multi 10"
    expect_split(limits, "Your ref LX-20417 ok", [
      "2 parts, 20 basic units (old estimate: 2 parts)",
      `1 [10] "Your ref L"`,
      `2 [10] "X-20417 ok"`,
    ])

    write_inputs(Inputs { templates: ["ref,en,Your ref LX-20417 ok"] })
    expect run_command("report t.csv s.csv --price 1 {limits}").stdout
      .contains("ana: 2 parts, 20 basic units")
  })
}

test "split cuts a reference at the standard limits, where keeping it whole would cost a part"
    with scenarios {
  with_tool(() => {
    first = "Olá João, já pode levantar a sua encomenda com a referência LX-2041"
    second = "7 na loja do Chiado, de segunda a sexta, das nove às dezanove."
    expect run_command("split", input: first + second) == printed([
      "2 parts, 129 Unicode units (old estimate: 2 parts)",
      "1 [67] \"{first}\"",
      "2 [62] \"{second}\"",
    ])
  })
}

test "limits that make no sense are refused" with scenarios {
  with_tool(() => {
    expect_usage_error("split --basic-multi 1", "must be at least 2")
    expect_usage_error("split --basic-multi 161", "--basic-multi is above --basic-single")
    expect_usage_error("split --unicode-single 66", "--unicode-multi is above --unicode-single")
  })
}

test "a message that isn't UTF-8 is refused" with scenarios {
  with_tool(() => {
    expect run_command("split", input: concat(["Ol", [0xe1]]))
      == CommandResult { exit_code: 2, stderr: "parts: the message isn't UTF-8\n" }
  })
}
