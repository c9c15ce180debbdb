import system { FakeLog, FakeStdout }

test "the demo tells its story" {
  var stdout = FakeStdout.new()
  code = with Console = edit stdout, Log = FakeLog.new() { main() }
  expect code == 0
  expect stdout.out.utf8_lossy().trim_end() == """
    Now:              2027-03-13T09:00-05:00[America/New_York]
    In UTC:           2027-03-13T14:00+00:00[UTC]
    Tomorrow at nine: 2027-03-14T09:00-04:00[America/New_York]
    In 24 hours:      2027-03-14T10:00-04:00[America/New_York]
    Tomorrow lasts 23 hours.
    2027-03-14T02:30 never happens, so the alarm rings at 2027-03-14T03:30-04:00[America/New_York]
    2027-11-07T01:30 happens twice, so the alarm rings at 2027-11-07T01:30-04:00[America/New_York]
    Summer time becomes permanent. Booked for 2027-12-01T09:00-05:00[America/New_York]:
      a launch is now at 2027-12-01T10:00-04:00[America/New_York]
      the dentist is at  2027-12-01T09:00-04:00[America/New_York]
    On file: 2027-07-01T09:00-04:00[America/New_York]
      is at 2027-07-01T09:00-04:00[America/New_York]
    On file: 2027-12-01T09:00-05:00[America/New_York]
      is at 2027-12-01T09:00-04:00[America/New_York]
      so warn whoever is calling in from abroad
    On file: 2027-12-01T09:00+01:00[Europe/Paris]
      can't be read back: no zone is named "Europe/Paris"
    A backup runs every night at 02:30:
      number 1 wants 2027-03-13T02:30, and runs at 2027-03-13T02:30-05:00[America/New_York]
      number 2 wants 2027-03-14T02:30, and runs at 2027-03-14T03:30-04:00[America/New_York]
      number 3 wants 2027-03-15T02:30, and runs at 2027-03-15T02:30-04:00[America/New_York]
    March 16 is cancelled, so next:
      number 5 wants 2027-03-17T02:30, and runs at 2027-03-17T02:30-04:00[America/New_York]
    """
}
