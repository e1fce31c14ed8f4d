# The same extract with no filler, where each invoice holds its own lines.
length variable
encoding cp037
positive C F
negative D
unsigned F

record account
  type    text      AC
  number  account   9(10)
  text    name      40
  text    street    40
  text    city      25
  text    currency  3
  number  date      9(8)
  amount  limit     S9(11)V99
  amount  balance   S9(13)V99
  amount  lifetime  S9(16)V99

record invoice
  type    text      IN
  number  account   9(10)
  number  invoice   9(12)
  number  date      9(8)
  text    currency  3
  text    reference 20
  amount  gross     S9(13)V99
  number  lines     9(3)
  repeat  lines     20
  text    product   12
  amount  quantity  S9(7)V999
  number  price     S9(9)V9(4)
  amount  net       S9(13)V99
  amount  tax       S9(11)V99

record payment
  type    text      PA
  number  account   9(10)
  number  invoice   9(12)
  number  date      9(8)
  text    reference 20
  amount  paid      S9(13)V99
  amount  fee       S9(5)V99
