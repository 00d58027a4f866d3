import ./sample { blower_1, sample_site }

fn from_blower(line: Str) -> Message { parse(sample_site(), :machine(blower_1), line) }

fn from_barge(line: Str) -> Message { parse(sample_site(), :desk(:barge), line) }

expect from_blower("status 7 running speed=60")
  == :status(blower_1, Status { number: 7, is_running: true, values: [60] })

expect from_barge("set blower-1 speed 60") == :command(:barge, :set(blower_1, 0, 60))
expect from_barge("unlock blower-1") == :command(:barge, :unlock(blower_1))
expect from_barge("release blower-1") == :command(:barge, :release(blower_1))
expect from_barge("release all") == :command(:barge, :release_all)
expect from_barge("finish blower-1") == :command(:barge, :finish(blower_1))
expect from_barge("finish all") == :command(:barge, :finish_all)
expect from_barge("cleared south") == :command(:barge, :cleared(1))
expect from_barge("cleared all") fails :unknown_pipe
expect parse(sample_site(), :desk(:barge), [0xff]) fails :bad_line
expect from_barge("set blower-9 speed 60") fails :unknown_machine
expect from_barge("set blower-1 rate 60") fails :unknown_setting
expect from_barge("set blower-1 speed 6.5") == :command(:barge, :bad_set(blower_1, 0))
expect from_barge(each("set blower-1", "stop", "")) fails :bad_line

test "a status has to give just the machine's own settings" {
  line = each(
    "status 7 running",
    "status 7 running rate=60",
    "status 7 running speed=60 speed=60",
    "status 7 running speed=99999999999",
    "status 7 idling speed=60",
    "status x running speed=60",
  )
  expect from_blower(line) fails :bad_line
}

test "machines and desks can't send each other's lines" {
  expect from_blower("ping") fails :bad_line
  expect from_barge("status 7 running speed=60") fails :bad_line
}
