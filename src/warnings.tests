import ./farms { cows_in, with_dry_offs, with_rows }
import ./samples { day }

test "each kind of event is warned of until its day comes" {
  herd = cows_in(
    with_rows(
      calvings: "7,2025-01-01",
      breedings: "7,2025-03-01,,2025-04-10,open",
      treatments: "7,pen,2025-02-01,2025-12-01,4",
    )
  )
  counts = ["2023-02-28", "2023-03-01", "2025-01-01", "2025-02-01", "2025-04-09", "2025-04-10"].map(
    today => future_warnings(herd, day(today)).size
  )
  expect counts == [4, 3, 2, 1, 1, 0]
}

test "a warning counts every cow's events, and names the latest" {
  herd = cows_in(
    with_rows(
      cows: "7,2023-03-01,\n8,2023-03-01,",
      calvings: "7,2026-01-01\n8,2062-01-01\n8,2026-01-02",
    )
  )
  expect future_warnings(herd, day("2025-12-31")) == [
    "calvings.csv has 3 events after 2025-12-31, which the lists leave out. The latest is cow 8's, on 2062-01-01",
  ]
}

test "a cow that has left is warned of too" {
  herd = cows_in(with_rows(breedings: "7,2027-05-01,,2072-06-01,open"))
  expect future_warnings(herd, day("2027-07-01")).size == 1
}

test "a dry-off is warned of until its day comes" {
  herd = cows_in(with_dry_offs("7,2026-04-01"))
  expect future_warnings(herd, day("2026-04-01")).is_empty()
  expect future_warnings(herd, day("2026-03-31")) == [
    "dryoffs.csv has 1 event after 2026-03-31, which the lists leave out. The latest is cow 7's, on 2026-04-01",
  ]
}
