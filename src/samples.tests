// What the tests share: a short way to write a layout, and records of the example layout.
import codec
import ./batches { Batch, Outcome }
import ./layout { Layout }
import ./layout_file
import ./pack { Packer }
import ./unpack { Unpacker }

// The tests put semicolons between a layout's lines.
pub fn layout_text(lines: Str) -> Text { lines.replace(";", "\n") }

pub fn layout_of(lines: Str) -> Layout { layout_file.parse(layout_text(lines)) }

// The settings that most of them use.
pub const signed_ascii = "encoding ascii;positive C;negative D"
pub const variable_ascii = "length variable;{signed_ascii};unsigned F"

pub const billing_text: Str = embed "../example/billing.layout"

pub fn billing() -> Layout { layout_file.parse(billing_text) }

pub const invoice = "C9 C1C3D4C54040404040404040 019991231F 000123450C 0024690C 80 40404040"
pub const invoice_row = "invoice,ACME,19991231,1234.50,246.90,80,"

pub const payment = "D7 D3C5C56B40D1404040404040 020000105F 00000000005D 4040404040404040"
pub const payment_row = `payment,"LEE, J",20000105,,,,-0.05`

pub fn from_hex(text: Str) -> List<u8> {
  codec.from_hex(text.replace(" ", "")) else panic("the test's hex is valid")
}

pub fn unpack_batch(unpacker: Unpacker, take batch: Batch) -> Outcome {
  var scratch = unpacker.new_scratch(), outcome = Outcome { totals: unpacker.adder.zero() }
  unpacker.convert(edit batch, edit scratch, edit outcome)
  outcome
}

pub fn pack_batch(packer: Packer, take batch: Batch) -> Outcome {
  var scratch = packer.new_scratch(), outcome = Outcome { totals: packer.adder.zero() }
  packer.convert(edit batch, edit scratch, edit outcome)
  outcome
}
