# A billing extract with four types of record, for timing. extract.py writes its records.
length 200
encoding cp037
positive C F
negative D
unsigned F

record account
  type    text      AC
  number  account   9(10)
  text    name      40
  text    street    40
  text    city      25
  text    currency  3
  number  date      9(8)
  amount  limit     S9(11)V99
  amount  balance   S9(13)V99
  amount  lifetime  S9(16)V99
  filler  54

record invoice
  type    text      IN
  number  account   9(10)
  number  invoice   9(12)
  number  date      9(8)
  number  due       9(8)
  number  terms     9(3)
  text    currency  3
  text    reference 20
  amount  net       S9(13)V99
  amount  tax       S9(11)V99
  amount  freight   S9(7)V99
  amount  discount  S9(9)V99
  amount  gross     S9(13)V99
  amount  paid      S9(13)V99
  amount  balance   S9(13)V99
  number  rate      9(3)V9(6)
  filler  95

record line
  type    text      LI
  number  account   9(10)
  number  invoice   9(12)
  number  line      9(3)
  text    product   12
  text    item      40
  text    unit      3
  amount  quantity  S9(7)V999
  number  price     S9(9)V9(4)
  amount  discount  S9(9)V99
  amount  net       S9(13)V99
  amount  tax       S9(11)V99
  filler  94

record payment
  type    text      PA
  number  account   9(10)
  number  invoice   9(12)
  number  date      9(8)
  text    reference 20
  amount  paid      S9(13)V99
  amount  fee       S9(5)V99
  filler  148
