// Reads payout partners' notices by matching them against templates, and proposes new templates.
//
// Go calls Reader.new and Reader.read in reading/reader.stet, and propose in
// learning/proposal.stet. The two functions here put their failures into words.

import ./learning/proposal
import ./learning/refusal { Refusal }
import ./reading/reader { InvalidTemplate }

export fn explain_invalid_template(invalid: InvalidTemplate) -> Text { "{invalid.error}" }

export fn explain_refusal(refusal: Refusal) -> Text { "{refusal}" }
