# Invoices and payments from an old billing system.
length 32
encoding cp037
positive C F
negative D
unsigned F

record invoice
  type    text      I
  text    customer  12
  number  date      9(8)
  amount  net       S9(7)V99
  amount  tax       S9(5)V99
  hex     flags     1
  filler  4

record payment
  type    text      P
  text    customer  12
  number  date      9(8)
  amount  paid      S9(9)V99
  filler  8
