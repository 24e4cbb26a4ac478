// Reads payout partners' notices by matching them against templates.
// These are the calls that Go makes, along with the methods that reading/reader.stet exports.

import ./reading/reader { InvalidTemplate }

export fn explain_invalid_template(invalid: InvalidTemplate) -> Text { "{invalid.error}" }
