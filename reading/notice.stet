// What a message says about a transfer.

pub type Status = paid | pending | failed | cancelled | reversed

pub type Pesos = Decimal(2)

pub data Notice {
  status: Status,
  reference: Text,
  // This is none if the message doesn't give it, and so is the fee.
  amount: Pesos? = none,
  fee: Pesos? = none,
}
