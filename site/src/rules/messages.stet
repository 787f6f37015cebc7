// What a run says about one attempt at a test, or about why it skipped one.
import ./errors
import ./headlines { Outline }

// `text` is what's shown. `error_parts` has the parts of it that are compared, such as each of a
// table's cells, so that what's in one can't hide another. A block's error also has an `outline`.
pub data Message { text: Text = "", error_parts: List<Text> = [], outline: Outline? = none }

pub fn Message.of_parts(parts: [Text]) -> Message {
  error_parts = parts.filter(part => not part.is_empty())
  Message { text: error_parts.join("\n"), error_parts }
}

pub fn Message.gist(self) -> Text {
  @error_parts.map(part => errors.gist(part)).filter(part => not part.is_empty()).join(" ")
}

// Whether it says more than that a test failed.
pub fn Message.is_telling(self) -> Bool {
  claim if result {
    not @gist().is_empty()
      and @gist().lower_ascii() is not "failed" | "failure" | "error" | "test failed"
  }

  not is_bare(@gist()) and not (@outline?.sole_text() is some(text) and is_bare(text))
}

// A JUnit error that has only a type is read with a colon after it.
fn is_bare(text: Str) -> Bool {
  text.is_empty()
    or text.lower_ascii().trim_suffix(":") is "failed" | "failure" | "error" | "test failed"
}
