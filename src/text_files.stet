// A sheet or a scan as it was read from disk, and a mistake at one of its lines.

pub data TextFile { name: Text, text: Text }

// A mistake that stops the check. A doubtful address or mask isn't one, since it's queried.
pub data Mistake { file: Text, line: Int, problem: Text }

Mistake is Shown {
  fn text(self) -> Text { "{@file}, line {@line}: {@problem}" }
}
