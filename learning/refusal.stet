// Why some examples get no proposal.

pub type Field = reference | amount | fee

// Examples are given by their positions.
pub type Refusal =
  | no_examples
  | label_not_found(example: Size, field: Field)
  | unclear(example: Size)
  | looks_like_year(example: Size)
  | contradiction(example: Size, other: Size)

pub Refusal is Shown {
  fn text(self) -> Text {
    match self {
      :no_examples => "there are no examples"
      :label_not_found(example, field) => "example {example} doesn't contain its labeled {field}"
      :unclear(example) =>
        "example {example} doesn't show which number is which, so add one like it with other values"
      :looks_like_year(example) =>
        "example {example} has a labeled value that could be its date's year, so leave it out"
      :contradiction(example, other) =>
        "a template for example {example} would contradict the labels of example {other}"
    }
  }
}
