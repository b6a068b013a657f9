import ./assessment { assess }
import ./drawn_jobs { in_service, one_bowl, ring }

fn doubts_of(job: Job) -> List<List<Doubt>> {
  assess(job).features.map(it => it.rating?.doubts else panic("the job has both settings"))
}

// G1 is at 6:00 from 400 to 650 mm, and reaches across one column and no rows.
test "a cell that would merge is a doubt, and one that's just out of reach isn't" {
  word = each("9", "-", "10d", "-w", "-l")
  expect doubts_of(one_bowl([(14, 3, word)])) == [[:could_grow]]
  expect doubts_of(one_bowl([(15, 3, word), (10, 0, word)])) == [[]]
}

test "a cell would merge with a group through another that it joins first" {
  word = each("9", "-", "10d", "-l")
  beside = (8, 0, "9c ".repeat(12))
  expect doubts_of(one_bowl([beside])) == [[], []]
  expect doubts_of(one_bowl([beside, (21, 1, word)])) == [[:could_grow], [:could_grow]]
}

test "cells that reach a group only together are a doubt, unless they're an unread long seam" {
  (word, is_doubted) = each(("-", true), ("10d", true), ("9", true), ("-l", false))
  job = one_bowl([(14, 0, word), (15, 1, word)])
  expect doubts_of(job)[0].has(:could_grow) == is_doubted
}

test "an unread long seam cell is tried on top of the unsound cells" {
  (thin, unread) = each(((14, 0), (15, 1)), ((15, 1), (14, 0)))
  job = one_bowl([(thin.0, thin.1, Text("9")), (unread.0, unread.1, Text("-l"))])
  expect doubts_of(job) == [[:could_grow]]
}

test "a group that's clear of an unread long seam and an unread weld has no doubt" {
  expect doubts_of(one_bowl([(0, 0, "-l ".repeat(40))] + ring(30, "-w"))) == [[]]
}

test "a group touches a weld or a long seam at a corner, and across the top seam" {
  (word, doubt) = each(("10w", Doubt.at_weld), ("10l", Doubt.at_long_seam))
  expect doubts_of(in_service([(5, 0, "8c"), (6, 3, word)])) == [[doubt]]
  expect doubts_of(in_service([(5, 0, "8c"), (7, 3, word)])) == [[]]
}

test "a doubtful loss of 80% leaves a group unproven, and an unpainted one in its box fails it" {
  expect assess(one_bowl([(10, 2, "1cd")])).features[0].rating?.verdict() == :unproven
  expect assess(one_bowl([(10, 2, "1")])).features[0].rating?.failure == :too_deep
}
