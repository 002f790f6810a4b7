// The laws that are proved of the package, beyond the claims on its own functions. This module is
// only here for its proofs, and users can't import it. It has a part for each kind of law:
// - laws/operations.stet says what single operations give.
// - laws/queries.stet says what some longer queries mean.
// - laws/advice.stet is about the functions that README.md gives users to copy.

part laws/advice, laws/operations, laws/queries

import ./advice
import ./regions {
  Region, Regions, Span, Stretch, all_given, are_close, encloses, has_around, has_member,
  has_region_at, has_within, in_order, is_in_text, is_rising, is_widened_from, passage_end,
  passage_start,
}
