test "a slight can be committed only by its owner, and only once" {
  var conscience = Conscience(:cook)
  expect conscience.can_commit(:sock) and not conscience.can_commit(:horse)
  conscience.commit(:sock, 5)
  expect not conscience.can_commit(:sock)
}

test "amends are made for the worst slight first, and take away its points" {
  var conscience = Conscience(:innkeeper)
  conscience.commit(:drain, 5)
  conscience.commit(:horse, 9)
  conscience.commit(:your_sort, 20)
  expect conscience.guilt() == 60 and conscience.worst() == some(:horse)
  conscience.amend(:horse, 30)
  expect conscience.guilt() == 30 and conscience.worst() == some(:your_sort)
}

test "amends count once, and only for something that was done" {
  var conscience = Conscience(:maid)
  conscience.commit(:rug, 5)
  conscience.amend(:fleas, 6)
  conscience.amend(:rug, 7)
  conscience.amend(:rug, 8)
  expect conscience.misdeeds == [Misdeed { slight: :rug, at: 5, amended_at: 7 }]
  expect conscience.worst() is none
}
