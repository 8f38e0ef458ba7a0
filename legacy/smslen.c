#include "smslen.h"

enum sms_class sms_classify(uint32_t code_point) {
  switch (code_point) {
  case '\f': case '[': case '\\': case ']': case '^': case '{': case '|': case '}': case '~':
  case 0x20AC: /* € */
    return SMS_EXTENSION;

  case '\n': case '\r':
  case 0xA1: case 0xA3: case 0xA4: case 0xA5: case 0xA7: case 0xBF: /* ¡ £ ¤ ¥ § ¿ */
  case 0xC4: case 0xC5: case 0xC6: case 0xC7: case 0xC9:            /* Ä Å Æ Ç É */
  case 0xD1: case 0xD6: case 0xD8: case 0xDC: case 0xDF:            /* Ñ Ö Ø Ü ß */
  case 0xE0: case 0xE4: case 0xE5: case 0xE6: case 0xE8: case 0xE9: /* à ä å æ è é */
  case 0xEC: case 0xF1: case 0xF2: case 0xF6: case 0xF8:            /* ì ñ ò ö ø */
  case 0xF9: case 0xFC:                                             /* ù ü */
  case 0x393: case 0x394: case 0x398: case 0x39B: case 0x39E:       /* Γ Δ Θ Λ Ξ */
  case 0x3A0: case 0x3A3: case 0x3A6: case 0x3A8: case 0x3A9:       /* Π Σ Φ Ψ Ω */
    return SMS_BASIC;

  case '`':
    return SMS_OUTSIDE;

  default:
    return code_point >= ' ' && code_point <= '~' ? SMS_BASIC : SMS_OUTSIDE;
  }
}

static uint64_t divide(uint64_t units, uint64_t single, uint64_t multi) {
  if (units <= single) return 1;
  return units / multi + (units % multi != 0);
}

uint64_t sms_estimate_parts(const uint32_t *code_points, size_t count,
                            const struct sms_limits *limits) {
  uint64_t basic_units = 0, unicode_units = 0;
  int needs_unicode = 0;
  size_t i;

  for (i = 0; i < count; i++) {
    enum sms_class kind = sms_classify(code_points[i]);
    if (kind == SMS_OUTSIDE) needs_unicode = 1;
    basic_units += kind == SMS_EXTENSION ? 2 : 1;
    unicode_units += code_points[i] > 0xFFFF ? 2 : 1;
  }

  if (needs_unicode) return divide(unicode_units, limits->unicode_single, limits->unicode_multi);
  return divide(basic_units, limits->basic_single, limits->basic_multi);
}
