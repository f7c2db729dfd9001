import ./fixtures { read_job }

test "the check on the lookup notices a missing word" {
  job = read_job("...\n.##", "1D AT", "ant;4\nbee;3\nape;2\nat;1")
  expect look_up(job) == [[0, 2], [3]]
  expect is_complete([[0, 2], [3]], job.puzzle, job.list)
  expect not is_complete([[0], [3]], job.puzzle, job.list)
    and not is_complete([[0, 2]], job.puzzle, job.list)
}
