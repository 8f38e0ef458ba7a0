/* The support center's older text message length calculation. */
#ifndef SMSLEN_H
#define SMSLEN_H

#include <stddef.h>
#include <stdint.h>

enum sms_class {
  SMS_BASIC,     /* in the GSM 03.38 default alphabet: one unit */
  SMS_EXTENSION, /* in its extension table: an escape and a code, so two units */
  SMS_OUTSIDE    /* in neither: the whole message has to be sent as UTF-16 */
};

/* The units that fit in a message of one part, and in each part of a longer one. None may be 0. */
struct sms_limits {
  uint64_t basic_single, basic_multi;
  uint64_t unicode_single, unicode_multi;
};

enum sms_class sms_classify(uint32_t code_point);

/* Divides the message's units by the size of a part. That comes out too low when two-unit
   characters fall on the boundaries, because it supposes that they can be cut in half. */
uint64_t sms_estimate_parts(const uint32_t *code_points, size_t count,
                            const struct sms_limits *limits);

#endif
