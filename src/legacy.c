// The C side of legacy.stet.
// files: legacy
// cc: -Ilegacy legacy/smslen.c
#include "smslen.h"
#include "stet.h"

static Repertoire legacy_repertoire(void) {
  Repertoire repertoire = {0};
  for (uint32_t code_point = 0; code_point <= 0x10FFFF; code_point++) {
    switch (sms_classify(code_point)) {
    case SMS_BASIC: stet_push(&repertoire.basic, code_point); break;
    case SMS_EXTENSION: stet_push(&repertoire.extension, code_point); break;
    case SMS_OUTSIDE: break;
    }
  }
  return repertoire;
}

static int64_t legacy_estimate_parts(U32List message, Limits limits) {
  struct sms_limits sizes = {
    .basic_single = limits.basic.single,
    .basic_multi = limits.basic.multi,
    .unicode_single = limits.unicode.single,
    .unicode_multi = limits.unicode.multi,
  };
  return sms_estimate_parts(message.data, message.size, &sizes);
}
