test "the gist leaves out a JavaScript or Java stack, but not what caused it" {
  message = """
    IOException: no   disk
        at Store.save(Store.java:41)
        at /app/store.js:7:12
    Caused by: ENOSPC
        ... 12 more
    """
  expect gist(message) == "IOException: no disk Caused by: ENOSPC"
  expect names_in(gist(message)) == ["IOException", "ENOSPC"]
}

test "the gist of a Python traceback is its last part" {
  message = """
    Traceback (most recent call last):
      File "cart.py", line 3, in total
        return prices[sku]
    KeyError: 'sku'
    """
  expect gist(message) == "KeyError: 'sku'"
}

expect gist("def test_a():\n>   assert a == 2\nE   assert 1 == 2\n\na.py:3") == "assert 1 == 2"
expect gist("Expected\nat least 3") == "Expected at least 3"
expect gist("at main (a.js:1:2)") == ""
expect gist("") == ""
expect gist("Traceback (…):\n      File a.py\n    KeyError: 'sku'") == "KeyError: 'sku'"
expect gist("[ERROR] got [1] \{") == "[ERROR] got [1] \{"

test "a sentence isn't taken for a stack line" {
  line = each(
    "at least 3 items (got 2)",
    "at index 3: expected 4,",
    "at $.price: expected 4 (got 5)",
    "expected Cart (id 3) \{",
  )
  expect gist(line) == line and gist("Error\n  {line}") == "Error {line}"
}

test "a changing detail doesn't change the kind, unless its mask is off" {
  (earlier, later) = ("Timed out after 5001 ms", "Timed out after 5020 ms")
  expect kind_of(earlier, masks.usual) == kind_of(later, masks.usual)
  expect kind_of(earlier, []) != kind_of(later, [])
}

test "a difference after the first line changes the kind" {
  expect kind_of(gist("toBe\nReceived: 404"), masks.usual)
    != kind_of(gist("toBe\nReceived: 500"), masks.usual)
}

test "no mask hides an error's name" {
  expect kind_of("got 'TypeError'", Mask.all) != kind_of("got 'RangeError'", Mask.all)
}

test "a sentence that starts with `at` is compared, however it ends" {
  start = each("startup:", "line 3:", "09:15:02", "least one shard", "$.price")
  end = each("refused db:5432", "stopped at 09:15", "expected 4 (got 5)", "expected 4,", "is \{")
  line = "at {start} {end}"
  expect gist("Error\n  {line}\n  at load (shop.js:4:7)") == "Error {line}"
}

test "a frame may have spaces and colons in its name" {
  frame = each(
    "at shop.CartTest.adds an item(Unknown Source)",
    "at Object.cart: adds (shop.js:4:7)",
    "at Object.run [as start] (native)",
    "at async node:internal/main/run:28:49",
    "at Shop.Cart.Total () [0x00000] in <5f2b>:0",
    "at Shop.Cart.Total (System.Int32 n)",
    "at Get-Total, cart.ps1: line 12",
  )
  expect gist("Error\n  {frame}") == "Error"
}
