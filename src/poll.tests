import ./ballot { Objection }
import ./switch_rig { Rig, expect_all_on }

with switch_rig

test "an answer counts up to the deadline, and no longer" {
  var rig = Rig.new()
  Daemons.time_to_agree = 4900ms
  expect rig.switch_to("new") == :committed
  Daemons.time_to_agree = 5100ms
  expect rig.switch_to("newer")
    is :rolled_back(:objection(:prepare, Objection { trouble: :silent, .. }), _)
  expect_all_on("new")
}

test "an answer that met the deadline counts even if the supervisor was busy past it" {
  var rig = Rig.new()
  Daemons.time_to_agree = 3s
  Daemons.time_to_launch = 6s
  Daemons.kill("taproom")
  expect rig.switch_to("new") == :committed
  expect Daemons.calls_seen.has("start taproom")
}

test "the supervisor sleeps while it waits for answers, even with a daemon held down" {
  var rig = Rig.new()
  Daemons.conduct[("fermenter", :prepare)] = :die
  Daemons.conduct[("logger", :rollback)] = :ignore
  _ = rig.switch_to("new")
  expect Daemons.wait.calls.size < 20
}
