// How a file is refused.

// What's wrong with the text, in words for the person who keeps it.
pub data Invalid { message: Text }

pub Invalid is Shown {
  fn text(self) -> Text { @message }
}

internal fn invalid_at(line: Int, message: Str) -> Invalid {
  Invalid { message: "{message}, on line {line}" }
}
