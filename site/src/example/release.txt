PASS cart > adds an item
PASS cart > removes an item
PASS cart > keeps its items after sign-in
PASS cart > shows tax for EU addresses
PASS cart > shows tax for US addresses
FAIL cart > rounds discounts to the cent
  AssertionError: expected 17.99 but got 17.98
PASS checkout > pays by card
PASS checkout > pays with a saved wallet
PASS checkout > retries a declined card
PASS checkout > validates the postcode
PASS checkout > emails a receipt
FAIL checkout > stacks two gift cards
  AssertionError: expected balance 0 but got 25
PASS refunds > refunds a whole order
FAIL refunds > refunds part of an order
  AssertionError: order #48213 was refunded twice
PASS account > signs up
PASS account > signs in
PASS account > locks after five wrong passwords
PASS account > deletes personal data
FAIL account > resets a password
  AssertionError: expected 1 email but got 2
FAIL account > expires an idle session
  AssertionError: session still open at 2026-12-11T16:40:07Z
SKIP account > signs in with a passkey | needs a real device
PASS search > finds by title
PASS search > filters by price
PASS search > sorts by rating
FAIL search > ignores accents
  AssertionError: expected 3 results but got 0
FAIL search > suggests as you type
  Error: connect ECONNREFUSED 10.0.4.17:9200
PASS invoices > numbers invoices in order
PASS invoices > lists past invoices
FAIL invoices > exports a PDF
  FontError: no glyph for € while writing /tmp/run-5512/invoice.pdf
    at render (pdf.ts:88:14)
FAIL invoices > exports a credit note
  FontError: no glyph for € while writing /tmp/run-5512/credit.pdf
    at render (pdf.ts:88:14)
PASS shipping > quotes next-day delivery
PASS shipping > prints a label
PASS shipping > tracks a parcel
