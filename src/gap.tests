import ./samples { category }

test "a gap that comes only from asking for different things is adjusted away" {
  categories = [category([100; 8], [100; 2]), category([10; 2], [10; 8])]
  expect raw(categories) == Gap { welsh: 82, english: 28, difference: 54 }
  expect adjusted(categories, 2) == Gap { welsh: 55, english: 55, difference: 0 }
}

test "a gap that the plain means turn around is shown the right way" {
  categories = [category([120; 2], [100; 8]), category([15; 18], [10; 2])]
  expect raw(categories) == Gap { welsh: 26, english: 82, difference: -56 }
  expect adjusted(categories, 2) == Gap { welsh: 50, english: 40, difference: 10 }
}

test "a category is compared from exactly the minimum in each language" {
  categories = [
    category([20; 3], [10; 3], withdrawn: 1),
    category([900; 2], [10; 50]),
    category([10; 50], [900; 2], withdrawn: 2),
  ]
  expect adjusted(categories, 3)?.difference == 10
  expect count(categories, 3) == Counts {
    logged: 113,
    compared: 6,
    excluded: Excluded { total: 107, too_few_in_category: 104, withdrawn: 3 },
  }

  expect adjusted(categories, 4) is none
}

test "there's no gap without requests in both languages" {
  expect raw([]) is none and adjusted([], 2) is none
  expect raw([category([5, 5], [])]) is none
  expect count([], 2).logged == 0
}

test "a half second is rounded alike for both languages" {
  expect adjusted([category([1, 1], [0, 0]), category([0, 0], [0, 0])], 2)?.difference == 1
  expect adjusted([category([0, 0], [1, 1]), category([0, 0], [0, 0])], 2)?.difference == -1
}
