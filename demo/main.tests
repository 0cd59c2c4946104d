import system { FakeStdout }

test "the demo prints each pipe's chances, and the reasons" {
  var stdout = FakeStdout.new()
  code = with Console = edit stdout { main() }
  expect code == 0
  expect stdout.out.utf8_lossy().trim_end() == """
    After two inspections (exact, 8 updates)
      mill   100% rusty, bridge says sound
      bridge  76% rusty, mill says rusty, market says sound
      market  59% rusty, bridge says rusty, school says sound
      school  44% rusty, market says rusty
      anode   46% rusty, market says sound
    The anode hasn't worn at all (exact, 4 updates)
      mill   100% rusty, bridge says rusty
      bridge  86% rusty, mill says rusty, market says rusty
      market  81% rusty, anode says rusty, bridge says rusty, school says sound
      school  56% rusty, market says rusty
      anode    0% rusty, market says sound
    If the school's pipe ran back to the mill (approximate, converged, 11 updates)
      mill   100% rusty, bridge says rusty, school says rusty
      bridge  86% rusty, mill says rusty, market says rusty
      market  82% rusty, bridge says rusty, school says rusty
      school  86% rusty, mill says rusty, market says rusty
      anode   34% rusty, market says sound
    """
}
