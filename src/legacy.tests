// These tests call the real C code, in its sandbox.
import ./limits { Sizes }

// GSM 03.38's table, in the order of its codes, without the escape.
const gsm_basic = "@£$¥èéùìòÇ\nØø\rÅåΔ_ΦΓΛΩΠΨΣΘΞÆæßÉ !\"#¤%&'()*+,-./0123456789:;<=>?"
  + "¡ABCDEFGHIJKLMNOPQRSTUVWXYZÄÖÑÜ§¿abcdefghijklmnopqrstuvwxyzäöñüà"

const gsm_extension = "\u{c}^\{}\\[~]|€"

test "every character is classified as in GSM 03.38" {
  repertoire = Legacy.repertoire()
  expect repertoire.basic.size == 127
  expect repertoire.basic == gsm_basic.char_list().sorted()
  expect repertoire.extension == gsm_extension.char_list().sorted()
}

fn estimate(message: Str) -> Int { Legacy.estimate_parts(message.char_list(), limits.standard) }

test estimate {
  ""                    => 1
  "a".repeat(160)       => 1
  "a".repeat(161)       => 2
  "a".repeat(306)       => 2
  "a".repeat(307)       => 3
  "€".repeat(80)        => 1
  "€".repeat(81)        => 2
  "ã" + "€".repeat(69)  => 1
  "\0" + "a".repeat(70) => 2
  "ã".repeat(134)       => 2
  "ã".repeat(135)       => 3
  "😀".repeat(36)       => 2
}

test "the estimate is a part short when it would have to cut a character in half" {
  expect estimate("€".repeat(153)) == 2
}

test "the largest limits don't overflow" {
  largest = Sizes { single: Int.max_value(), multi: Int.max_value() }
  expect Legacy.estimate_parts(['a'], Limits { basic: largest, unicode: largest }) == 1
}
