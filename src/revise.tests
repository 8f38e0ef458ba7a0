import ./helpers { dots, standard_carrier, text_of }
import ./inputs { BadInput }

const samples = "sample,language,name\na,,Maria\nb,pt,Luisa\nc,pt,João\nd,pt,Sá\ne,fr,Zoë"

fn revised(row: Str, approved: Str) -> Revision {
  file = inputs.templates("template,language,text,monthly\n{row}")
  monthly = MonthlyColumn.find(file.headings)
  approvals = inputs.approvals("language,from,to\n{approved}")
  revise(standard_carrier(), file.entries[0], monthly, inputs.samples(samples), approvals)
}

test "an edit counts the samples that suit the template by their change in parts" {
  revision = revised("t,pt,\{name} …{dots(64)},", ",…,...")
  change = revision.change else panic("the sum is lower")
  expect change.template.source() == `{name} ...` + dots(64)
  expect (change.cheaper, change.unchanged, change.dearer) == (2, 1, 1)
  expect revision.month == Month { sent: 4, before: 6, after: 5 }
}

test "the month's count scales the parts, and makes no difference to the edit" {
  for (sent, before, after) in [(0, 0, 0), (1, 2, 1), (1000, 1500, 1250)] {
    revision = revised("t,pt,\{name} …{dots(64)},{sent}", ",…,...")
    expect revision.month == Month { sent, before, after } and revision.change is not none
  }
}

test "a substitution for another language makes no edit" {
  revision = revised("t,pt,\{name} …{dots(64)},", "fr,…,...")
  expect revision.change is none and revision.month == Month { sent: 4, before: 6, after: 6 }
}

test "a template that the samples can't fill is refused" {
  expect revised(`t,pt,Olá {nome},`, "") fails BadInput { line: 2, .. }
}

// Two of the four samples have names that need Unicode.
fn asked_for(text: Str, approved: Str) -> Text {
  plain = revised("t,pt,\{name} {text},", approved).plain_letters else return "nothing"
  (label, chars) = match plain.obstacle {
    :no_approval(to_ask) => ("", to_ask)
    :not_replaced(forcing) => ("approved ", forcing)
  }

  "{label}{text_of(chars)}: {plain.parts}"
}

test "each character that forces Unicode and has no approval is asked for once, in order" {
  expect asked_for("õ á € é ã õ " + dots(70), "") == "õáã: 6"
  expect asked_for("õ á ã não " + dots(70), "pt,á,a\nfr,õ,o\n,não,nao") == "õã: 6"
}

test "nothing is asked for if plain letters wouldn't lower the sum" {
  expect asked_for("õ", "") == "nothing"
  expect asked_for(`õ {=ã} ` + dots(70), "") == "nothing"
}

test "if all the characters have an approval, they're all listed as approved" {
  expect asked_for("õ " + dots(70), ",õ,ô") == "approved õ: 6"
}

test "what's asked for is in the wording after the edit" {
  long = "ã".repeat(70)
  expect asked_for("{long} õ " + dots(70), ",{long},ê") == "êõ: 6"
}

test "a separate accent needs no plain letter, and a two-unit character stays" {
  expect asked_for("a\u{301}" + dots(153), "") == "\u{301}: 8"
  expect asked_for("á€" + dots(152), "") == "á: 10"
}
