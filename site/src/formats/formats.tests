import ../rules/helpers { rows_of }

table Frame   | text: Str {
  named       | "at load (shop.js:4:7)"
  unnamed     | "at async file:///my app/shop.js:9:1"
  built_in    | "at Array.map (<anonymous>)"
  aliased     | "at Object.run [as start] (<anonymous>)"
  awaited     | "at async Promise.all (index 0)"
  constructor | "at new ConfigError (errors.js:2:5)"
  java        | "at shop.Cart.total(Native Method)"
  c_sharp     | "at Shop.Cart.Total(Int32 n) in C:\\Cart.cs:line 12"
  java_rest   | "... 12 more"
  node_rest   | "... 2 lines matching cause stack trace ..."
}

// The places where runners put a stack in a message.
type Shape = alone | under_error | before_fields | between_fields | traceback

fn message_of(shape: Shape, frames: [Frame]) -> Text {
  stack = frames.map(frame => "\n    {frame.text}").join("")
  match shape {
    :alone => stack
    :under_error => "Error: no config{stack}"
    :before_fields if frames.is_empty() => "[Error: no\nconfig] \{\n  code: 'ENOENT'\n}"
    :before_fields => "Error: no\nconfig{stack} \{\n  code: 'ENOENT'\n}"
    :between_fields => "cause: Error: no config\n    at f (a.js:1:2){stack},\ncode: 'ENOENT'"
    :traceback => "Traceback (most recent call last):\n  File {frames.size}\nKeyError: 'config'"
  }
}

// One failure, in each format.
fn reports_of(message: Str) -> List<Text> {
  [
    "FAIL a\n  {message.replace("\n", "\n  ")}",
    "name,status,exception,details\na,fail,ConfigError,\"{message}\"",
    "<testcase name='a'><error><![CDATA[{message}]]></error></testcase>",
    "<testcase name='a'><error type='ConfigError'><![CDATA[{message}]]></error></testcase>",
    "<testcase name='a'><error message='load'><![CDATA[{message}]]></error></testcase>",
  ]
}

test "where a stack went changes no category or group" (
  shape: Shape,
  one_way: List<Frame>,
  another: List<Frame>,
) {
  others = reports_of(message_of(shape, another))
  for at, report in reports_of(message_of(shape, one_way)) {
    (before, after) = (read(report).results, read(others[at]).results)
    expect rows_of(before, after).map(row => row.category) == [:old_failure]
    expect rows_of([], before)[0].cause == rows_of([], after)[0].cause
  }
}
