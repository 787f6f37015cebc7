PASS cart > adds an item
PASS cart > removes a line item
PASS cart > keeps its items after sign-in
FAIL cart > shows tax for EU addresses
  TypeError: Cannot read properties of undefined (reading 'taxRate')
    at total (cart.ts:41:22)
FAIL cart > shows tax for US addresses
  TypeError: Cannot read properties of undefined (reading 'taxRate')
    at subtotal (cart.ts:57:9)
PASS cart > rounds discounts to the cent
FAIL checkout > pays by card
  TimeoutError: gateway silent for 5003 ms on req_7f3a91c2, sent 2027-01-08T09:15:02Z
FAIL checkout > pays with a saved wallet
  TimeoutError: gateway silent for 5011 ms on req_c04be817, sent 2027-01-08T09:15:09Z
FAIL checkout > retries a declined card
  TimeoutError: gateway silent for 5002 ms on req_19d6f0aa, sent 2027-01-08T09:15:16Z
PASS checkout > validates the postcode
PASS checkout > emails a receipt
FAIL refunds > refunds a whole order
  TimeoutError: gateway silent for 5027 ms on req_e5527b3d, sent 2027-01-08T09:15:31Z
SKIP refunds > refunds part of an order | flaky, see SHOP-412
PASS account > signs up
PASS account > signs in
PASS account > locks after five wrong passwords
PASS privacy > honors an erasure request
FAIL account > resets a password
  DatabaseError: column "reset_token" does not exist
    at query (accounts.ts:203:11)
PASS account > expires an idle session
SKIP account > signs in with a passkey | needs a real device
PASS search > finds by title
PASS search > filters by price
PASS search > sorts by rating
PASS search > ignores accents and case
FAIL search > suggests as you type
  Error: connect ECONNREFUSED 10.0.7.102:9200
PASS invoices > numbers invoices in order
PASS invoices > lists past invoices
FAIL invoices > exports a PDF file
  FontError: no glyph for € while writing /tmp/run-6040/invoice.pdf
    at render (pdf.ts:93:14)
FAIL invoices > exports a credit note
  FontError: no glyph for € while writing /tmp/run-6040/credit.pdf
    at render (pdf.ts:93:14)
PASS shipping > quotes next-day delivery
PASS shipping > prints a label
PASS tracking > tracks a parcel
PASS shipping > offers pickup points
FAIL shipping > adds import duty
  TypeError: Cannot read properties of undefined (reading 'taxRegion')
    at duty (shipping.ts:12:30)
