// Payments, and the instruction files that describe them.
import bytes { Bytes }
import json { Json }

pub type Money = Decimal(2)
pub type Amount = Money where it > 0, "must be more than 0"
pub type Name = Text where not it.is_blank(), "can't be blank"

// What an upstream system asks for. The id is what tells one payment from another.
pub data Instruction { id: Name, payee: Name, amount: Amount, reference: Text? = none }

pub Instruction is Json
pub Instruction is Bytes

// The ways to write this same instruction. An empty reference is the same as none.
pub fn Instruction.spellings(self) -> List<Instruction> {
  if @reference is some(text) and not text.is_empty() { return [self] }
  [Instruction { ..self, reference: none }, Instruction { ..self, reference: "" }]
}

// A lower priority goes first, and so does a lower arrival number.
pub data Payment { instruction: Instruction, priority: Int, arrival: Int }

pub Payment is Bytes

pub fn Payment.id(self) -> Str { @instruction.id }
pub fn Payment.amount(self) -> Amount { @instruction.amount }

// An unknown or repeated field is refused, since ignoring a "currency" could pay the wrong sum.
pub fn parse(contents: [u8]) -> Instruction { json.decode_strict<Instruction>(contents) }
