import system { FakeLog, FakeStdout }

test "the demo finds the two teams, and cy's unusual access" {
  var stdout = FakeStdout.new()
  code = with Console = edit stdout, Log = FakeLog.new() { main() }
  expect code == 0
  expect stdout.out.utf8_lossy().trim_end() == """
    39 edges as 2 links and 2 exceptions, saving 89.7%
      group 0: ada, bo, cy, di, ed, flo
      group 1: git, builds, logs, pager
      group 2: gus, hal, ivy, jo, kit
      group 3: ledger, payroll, invoices
      link: group 0 - group 1
      link: group 2 - group 3
      missing: cy - pager
      listed: cy - payroll
    cy can use builds, git, logs, payroll
    cy fits worst, with 2 exceptions
    """
}
