// Scales the parts that a template's samples take to the messages that are sent in a month.

// The messages of a month, and their parts before and after any edit.
pub data Month { sent: Int, before: Int, after: Int }

// The samples stand for `sent` messages, each for an equal share.
pub data Scale { sent: Int, samples: Int }

// The sums are of the samples' parts.
pub fn Scale.month(self, old_sum: Int, new_sum: Int) -> Month {
  Month { sent: @sent, before: @parts_in_month(old_sum), after: @parts_in_month(new_sum) }
}

pub fn Scale.parts_in_month(self, sum: Int) -> Int {
  claim if @sent >= 0 and sum >= 0 and @samples > 0 { is_rounded(result, @sent * sum, @samples) }

  @sent.mul_div(sum, @samples, :half_up)
    else panic("there's a sample, and no message has billions of parts")
}

// To the nearest whole, with halves going up.
pub spec fn is_rounded(whole: Int, numerator: Int, denominator: Int) -> Bool {
  (2 * whole - 1) * denominator <= 2 * numerator < (2 * whole + 1) * denominator
}
