// Payments, and the instruction files that describe them.
import bytes { Bytes }
import json { Json }

pub type Money = Decimal(2)
pub type Amount = Money where it > 0, "must be more than 0"
pub type Name = Text where not it.is_blank(), "can't be blank"

// What an upstream system asks for. An id belongs to one payment at a time, and only a cancel frees
// it, for a corrected instruction.
pub data Instruction { id: Name, payee: Name, amount: Amount, reference: Text? = none }

pub Instruction is Json
pub Instruction is Bytes

// An empty reference asks for the same as none, so such an instruction can be written in two ways.
// Returns the other way, if there is one.
pub fn Instruction.respelled(self) -> Instruction? {
  match @reference {
    none => Instruction { ..self, reference: "" }
    some(text) => if text.is_empty() { Instruction { ..self, reference: none } } else { none }
  }
}

pub fn Instruction.repeats(self, earlier: Instruction) -> Bool {
  self == earlier or @respelled() == earlier
}

// A lower priority goes first, and so does a lower arrival number.
pub data Payment { instruction: Instruction, priority: Int, arrival: Int }

pub Payment is Bytes

pub fn Payment.id(self) -> Str { @instruction.id }
pub fn Payment.amount(self) -> Amount { @instruction.amount }

// An unknown or repeated field is refused, since ignoring a "currency" could pay the wrong sum.
pub fn parse(contents: [u8]) -> Instruction { json.decode_strict<Instruction>(contents) }
