// Why a study won't do what it was asked. A call that's refused changes nothing.

pub type Refusal = | unknown_judge(Text)

Refusal is Shown {
  fn text(self) -> Text {
    match self {
      :unknown_judge(name) => "{name} isn't one of the judges"
    }
  }
}
