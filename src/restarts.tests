import ./helpers { brewery_json }

with Restarts = Slips.new(brewery.parse(brewery_json))

test "a name that no daemon has is declined, and nothing is handed in" {
  expect submit(each("boiler", "", "Logger", "../logger")) == :no_such_daemon
  expect not Restarts.has_arrivals()
}

fn slip_for(name: Str) -> Int {
  :slip(number) = Restarts.hand_in(name) else panic("it was declined")
  number
}

test "an answer reaches just the calls for that daemon that had been taken" {
  (first, second, other) = (slip_for("logger"), slip_for("logger"), slip_for("chiller"))
  expect Restarts.take_arrivals() == ["logger", "logger", "chiller"]
  late = slip_for("logger")
  Restarts.answer("logger", true)
  expect [first, second, other, late].map(number => Restarts.collect(number))
    == [some(:restarted), some(:restarted), none, none]
  expect Restarts.take_arrivals() == ["logger"]
}

test "callers who overlap each get their own daemon's outcome" {
  outcomes = simulate(
    only: [],
    () => tasks.cancel_when(
      () => tasks.map_index(6, at => {
        _ = tasks.sleep(400ms * at)
        submit(if at % 2 == 0 { "logger" } else { "chiller" })
      }),
      () => while not tasks.is_canceled() {
        wait_for_arrival()
        names = Restarts.take_arrivals()
        _ = tasks.sleep(1s)
        for name in names { Restarts.answer(name, name == "logger") }
      },
    ),
  )

  expect outcomes == [:restarted, :failed, :restarted, :failed, :restarted, :failed]
}
