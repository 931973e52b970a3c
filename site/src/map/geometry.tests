import ../testing/small_mine { fork, small_mine }

test "the open directions from a fork avoid its three passages" {
  angles = open_angles(small_mine(), fork, 2)
  expect angles == [0.0, 315.0]
}
