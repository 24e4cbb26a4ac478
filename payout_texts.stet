// Reads payout partners' notices by matching them against templates.
