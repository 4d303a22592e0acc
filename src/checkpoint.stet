// Why a checkpoint couldn't be opened.
pub type BadCheckpoint = damaged | unknown_version(Int)

BadCheckpoint is Shown {
  fn text(self) -> Text {
    match self {
      :damaged => "the checkpoint is damaged, or isn't one"
      :unknown_version(version) =>
        "the checkpoint is in version {version} of the format, which is unknown"
    }
  }
}
