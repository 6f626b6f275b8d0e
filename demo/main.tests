import system { FakeLog, FakeStdout }

test "the demo's batch gets past its jam, and keeps the recipe's gaps" {
  var stdout = FakeStdout.new()
  code = with Console = edit stdout, Log = FakeLog.new() { main() }
  printed = stdout.out.utf8_lossy()
  expect code == 0
  expect printed.contains("1:00  add rennet  on time  waiting for pH 6.50\n")
  expect printed.contains("! \"cut\" failed: the cutter jammed\n> The curd is cut.\n")
  expect printed.cut_text("The batch as it was made:\n").1 == """
    0:45  add rennet  15 min early  done
    1:29  cut         11 min early  done
    1:34  stir        11 min early  done
    2:55  drain       10 min late   done
    3:10  turn        10 min late   done
    3:25  turn again  10 min late   done

    """
}
