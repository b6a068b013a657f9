fn named(rows: [Row]) -> Text { named_rows(Set.of(rows), 12) }

expect named([3]) == "the 3:00 row"
expect named([9, 4, 2, 3]) == "the 2:00 to 4:00 rows and the 9:00 row"
expect named([0, 1, 11]) == "the 11:00 to 1:00 rows"
expect named_rows(Set.of([Row(0), 1]), 2) == "every row"
