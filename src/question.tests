import ./example { example_family }

const header: Str = "child,device,activity,called,start,end\n"

// Maya's minutes of screen time on Thursday 7 January 2027, until 16:30.
fn minutes_used(log: Str) -> Int {
  family = example_family()
  standing = read_standing(family, "Maya", log, family.calendar.read("2027-01-07 16:30"))
  standing.ledger.accounts[0].drawn.total()
}

// Each cell of the second row is written in several ways, and marked if it means the same.
test "only a row with the same child, device, activity, called and start is a finish" {
  (child, is_same_child) = each(("MAYA", true), ("Leo", false))
  (device, is_same_device) = each(("phone", true), (" Phone", true), ("tv", false), ("", false))
  (activity, called, is_same_use) = each(
    ("Calls", "sam", true),
    ("calls", "Tom", false),
    ("calls", "", false),
    ("calls", "Mum", false),
    ("video", "", false),
  )
  (start, is_same_start) = each(
    ("2027-01-07 16:00", true),
    ("2027-01-07T11:00:00-05:00", true),
    ("2027-01-07 16:00:01", false),
  )
  open = "Maya,phone,calls,Sam,2027-01-07 16:00,\n"
  ended = "{child},{device},{activity},{called},{start},2027-01-07 16:10\n"
  is_finish = is_same_child and is_same_device and is_same_use and is_same_start
  for rows in [open + ended, ended + open, open + ended + open] {
    expect minutes_used(header + rows) == if is_finish { 10 } else { 30 }
  }
}

test "a finish drops no row for another activity, and none that has an end" {
  video = "Maya,tv,video,,2027-01-07 16:00,2027-01-07 16:10\n"
  expect minutes_used(header + video + "Maya,tv,games,,2027-01-07 16:00,\n") == 30
  expect minutes_used(header + video.replace("16:10", "16:20") + video) == 20
}

test "a finish can come at once" {
  open = "Maya,tv,video,,2027-01-07 16:00,"
  expect minutes_used(header + "{open}\n{open}2027-01-07 16:00\n") == 0
}

test "a log with no device column has one device" {
  open = "Maya,video,,2027-01-07 16:00,"
  expect minutes_used("child,activity,called,start,end\n{open}\n{open}2027-01-07 16:10\n") == 10
}
