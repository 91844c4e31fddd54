// Why a call was refused.

pub type Error =
  // No file has this name.
  | not_found(Text)
  // The offset is beyond the end of the file.
  | past_end

Error is Shown {
  fn text(self) -> Text {
    match self {
      :not_found(name) => "there's no file named {name}"
      :past_end => "that's beyond the end of the file"
    }
  }
}
