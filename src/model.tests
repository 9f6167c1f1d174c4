// Compares the real main with a slow model, which is written from the spec's words alone.
import server/scenarios { day, move_clock }
import ./machine { paid, round, send, set_cap }
import ./main

// Amounts are in tens, so that payments often fit exactly. The daily cap is ten tens.
type Priority = Int where 1 <= it <= 3
type Tens = Int where 1 <= it <= 12
type CapTens = Int where 0 <= it <= 20
type Step = arrive(Priority, Tens) | run_round | next_day | change_cap(CapTens)
type Steps = List<Step> where it.size <= 40

data Waiting { id: Text, priority: Int, tens: Int }

// `waiting` is in order of arrival.
data Model { waiting: List<Waiting> = [], paid: List<Text> = [], cap: Int = 10, total: Int = 0 }

fn Model.run_round(edit self) {
  for priority in 1..=3 {
    for payment in @waiting.filter(each => each.priority == priority) {
      if @total + payment.tens > @cap { continue }
      @total += payment.tens
      @paid.push(payment.id)
      @waiting.retain(each => each.id != payment.id)
    }
  }
}

test "any run of arrivals, rounds, days and caps pays what the model does" (steps: Steps)
    with scenarios {
  set_time_limit(120s)
  scenarios.run(main.main, autostart: false, () => {
    var model = Model {}
    _ = round()
    for index, step in steps + [:run_round, :next_day, :run_round] {
      match step {
        :arrive(priority, tens) => {
          id = "p{100 - index}"  // The names sort against the order of arrival.
          send("{priority}", id, "{tens}0")
          model.waiting.push(Waiting { id, priority, tens })
        }
        :run_round => {
          _ = round()
          model.run_round()
          expect paid() == model.paid.join(" ")
        }
        :next_day => {
          move_clock(day)
          model.cap = 10
          model.total = 0
        }
        :change_cap(tens) => {
          set_cap("{tens * 10}")
          model.cap = tens
        }
      }
    }
  })
}
