// Dates and payments for tests to use as samples.
import time { Date }
import ./payment { Amount, Instruction, Name, Payment }

pub fn march(day: Int) -> Date { Date.of(2027, 3, day) else panic("March has no such day") }

pub fn payment_of(id: Name, amount: Amount, priority: Int = 1, arrival: Int = 1) -> Payment {
  Payment { instruction: Instruction { id, payee: "Ann", amount }, priority, arrival }
}
